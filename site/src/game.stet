// The game that's on the page, and what the player can do to it.
import widgets/dialog
import ./land/atlas { Atlas }
import ./land/lanes
import ./playback
import ./rules/deal
import ./rules/guide { Advice }
import ./rules/stones { Color }

pub var land = Atlas(9)

// The game as it was dealt, and as it stands now.
var opening = deal.deal(@land.glacier, :trek, 9)
pub var trip = @opening

// The reach that the panel describes.
pub var selected = @land.glacier.foot()

// What the guide has said about the notebook as it now stands, if she's been asked.
pub var advice: Advice? = none
pub var times_asked = 0

pub live ice_lanes = lanes.lanes(@land)
pub live findings = @trip.findings()
pub live guides_stops = deal.guided_stops(@opening) else panic("the guide can solve every deal")

pub fn select(reach: Int) { @selected = reach }

pub fn count_here() {
  if not @trip.can_count(@selected) { return }
  @trip.count(@selected)
  @advice = none
}

pub fn ask_guide() {
  if @advice is none {
    @advice = @trip.advice()
    @times_asked += 1
  }

  if @advice?.suggestion is some(it) and @trip.can_count(it.reach) { @selected = it.reach }
}

pub fn toggle_flag(color: Color) { @trip.toggle_flag(@selected, color) }

pub action ask_to_reveal() {
  skip if running

  spare = Color.all.sum(color => @trip.flags_left(color))
  if spare > 0 {
    detail = "You still have {spare.with_noun("flag", "flags")} to plant."
    title = "Reveal the outcrops now?"
    if not await dialog.confirm(
      title,
      detail: detail,
      accept: "Reveal anyway",
      decline: "Keep looking",
    ) {
      return
    }
  }

  @trip.finish()
  @advice = none
  @selected = @land.glacier.foot()
  playback.begin()
  Window.focus("verdict")
}
