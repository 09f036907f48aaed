// The presses of Flag and Cross off that Undo can take back.
import ./expedition { Cross, Expedition }
import ./stones { Color }

// What one press changed. It isn't a copy of the game, since counts and another tab's moves may
// come after it, and those have to stay.
data Press {
  place: Int,
  planted: Color? = none,
  lifted: Color? = none,
  crossed: List<Cross>,
  rubbed_out: List<Cross>,
}

// The latest press is last.
pub type History { presses: List<Press> }

pub fn History.new() -> History { History { presses: [] } }

pub fn History.is_empty(self) -> Bool { @presses.is_empty() }

pub fn History.toggle_flag(edit self, edit trip: Expedition, valley: Int, color: Color) {
  if not trip.can_toggle_flag(valley, color) { return }
  before = copy trip
  trip.toggle_flag(valley, color)
  press = change_of_crosses(valley, before, trip)
  @presses.push(Press { ..press, planted: trip.flags[valley], lifted: before.flags[valley] })
}

pub fn History.toggle_crosses(edit self, edit trip: Expedition, reach: Int, color: Color) {
  require trip.notebook.glacier.has(reach)

  if trip.crossable(reach, color).is_empty() { return }
  before = copy trip
  trip.toggle_crosses(reach, color)
  @presses.push(change_of_crosses(reach, before, trip))
}

fn change_of_crosses(place: Int, before: Expedition, after: Expedition) -> Press {
  Press {
    place,
    crossed: after.crosses.filter(cross => not before.crosses.has(cross)),
    rubbed_out: before.crosses.filter(cross => not after.crosses.has(cross)),
  }
}

// Takes back the latest press, and returns the place where it was made. It goes through the game's
// own moves, so a flag that's no longer spare, or a cross that has lost its arc, stays away.
pub fn History.undo(edit self, edit trip: Expedition) -> Int? {
  if trip.is_over { return none }
  press = try @presses.pop()
  place = press.place

  // Any other flag that's there now was planted by another tab.
  if press.planted is some(color) and trip.flags[place] == color { trip.toggle_flag(place, color) }
  if press.lifted is some(color) and trip.flags[place] is none { trip.toggle_flag(place, color) }

  trip.remove_crosses(press.crossed)
  trip.add_crosses(press.rubbed_out)
  place
}
