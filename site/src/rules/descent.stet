// The centuries of stones that descend once the game is over. They're followed in *boulders*, each
// of which stands for five stones. A valley numbers its boulders in the order that they fall.
import ./stones { Color, Outcrop, Supply }

pub const stones_in_a_boulder = 5
pub const months_in_a_century = 1200
pub const last_month = 7 * months_in_a_century

// The time that the ice takes to move one step along a lane.
pub const months_a_step = 90

pub type Month = Int where 0 <= it <= last_month

// How many boulders have fallen in a valley before this month.
pub fn fallen(supply: Supply, month: Month) -> Size {
  (month * supply).ceil_div(stones_in_a_boulder * months_in_a_century)
}

// How far a boulder has come down a lane of so many steps, in months of travel. It stops at the
// end.
pub fn travelled(supply: Supply, boulder: u16, steps: u16, month: Month) -> Int {
  claim 0 <= result <= Int(steps) * months_a_step

  // It sets off in the month by which the valley has shed the boulders before it, and keeps pace
  // with the ice until the end.
  spec due = Int(boulder) * stones_in_a_boulder * months_in_a_century
  claim result == 0 or (month - result) * supply + supply > due
  claim result == Int(steps) * months_a_step or (month - result) * supply <= due

  fell = Int(boulder) * stones_in_a_boulder * months_in_a_century / supply
  (month - fell).clamp(0, Int(steps) * months_a_step)
}

// However time is wound, a boulder is never further upstream at a later month than an earlier one.
pub proof fn never_climbs(supply: Supply, boulder: u16, steps: u16, earlier: Month, later: Month) {
  require earlier <= later
  claim travelled(supply, boulder, steps, earlier) <= travelled(supply, boulder, steps, later)
  claim fallen(supply, earlier) <= fallen(supply, later)
}

// A boulder is `part` of the way from one point of its lane, `step`, to the next.
pub data Progress { step: Int, part: F64 }

pub fn progress(months: Size) -> Progress {
  claim result.step * months_a_step <= months < (result.step + 1) * months_a_step
  claim 0.0 <= result.part < 1.0

  Progress { step: months / months_a_step, part: F64(months % months_a_step) / F64(months_a_step) }
}

// Each month of travel takes a boulder further down its lane, within a step as well as between
// them.
pub proof fn never_slides_back(earlier: Size, later: Size) {
  require earlier < later

  spec (was, now) = (progress(earlier), progress(later))
  claim was.step < now.step or (was.step == now.step and was.part < now.part)
}

// An outcrop's boulders are spread evenly among the plain ones, starting with the first.
pub fn color_of(boulder: u16, outcrop: Outcrop?) -> Color? {
  claim result is none or result == outcrop?.color
  claim if boulder % 10 == 0 { result == outcrop?.color }

  source = try outcrop
  tenths = source.grade.tenths
  if Int(boulder) * tenths % 10 < tenths { source.color } else { none }
}
