// The game that's on the page, and what the player can do to it.
import widgets/dialog
import ./land/atlas { Atlas }
import ./land/lanes
import ./rules/deal
import ./rules/stones { Color }

pub var land = Atlas(9)
pub var trip = deal.deal(@land.glacier, :trek, 9)

// The reach that the panel describes.
pub var selected = @land.glacier.foot()

pub live ice_lanes = lanes.lanes(@land)
pub live findings = @trip.findings()

pub fn select(reach: Int) { @selected = reach }

pub fn count_here() { @trip.count(@selected) }

pub fn toggle_flag(color: Color) { @trip.toggle_flag(@selected, color) }

pub action ask_to_reveal() {
  skip if running

  spare = Color.all.sum(color => @trip.flags_left(color))
  if spare > 0 {
    detail = "You still have {spare.with_noun("flag", "flags")} to plant."
    title = "Reveal the outcrops now?"
    if not await dialog.confirm(
      title,
      detail: detail,
      accept: "Reveal anyway",
      decline: "Keep looking",
    ) {
      return
    }
  }

  @trip.finish()
  @selected = @land.glacier.foot()
  Window.focus("verdict")
}
