// The game that's on the page, and what the player can do to it.
import ./land/atlas { Atlas }
import ./land/lanes
import ./rules/deal

pub var land = Atlas(9)
pub var trip = deal.deal(@land.glacier, :trek, 9)

// The reach that the panel describes.
pub var selected = @land.glacier.foot()

pub live ice_lanes = lanes.lanes(@land)

pub fn select(reach: Int) { @selected = reach }

pub fn count_here() { @trip.count(@selected) }
