// The presses of Flag and Cross off that Undo can take back.
import ./expedition { Cross, Expedition }
import ./stones { Color }
import ./sums { Sums }

// What one press changed. It isn't a copy of the game, since counts and another tab's moves may
// come after it, and those have to stay.
data Press {
  place: Int,
  planted: Color? = none,
  lifted: Color? = none,
  crossed: List<Cross>,
  rubbed_out: List<Cross>,
}

// The latest press is last.
pub type History { presses: List<Press> }

pub fn History.new() -> History { History { presses: [] } }

pub fn History.is_empty(self) -> Bool { @presses.is_empty() }

pub fn History.toggle_flag(edit self, edit trip: Expedition, valley: Int, color: Color) {
  // It's a press to take back just when it changed something.
  claim if have_same_marks(trip, old trip) {
    @presses == old @presses
  } else {
    follows(self, old self, valley) and records(self, old trip, trip)
  }

  if not trip.can_toggle_flag(valley, color) { return }
  before = copy trip
  trip.toggle_flag(valley, color)
  press = change_of_crosses(valley, before, trip)
  @presses.push(Press { ..press, planted: trip.flags[valley], lifted: before.flags[valley] })
}

pub fn History.toggle_crosses(edit self, edit trip: Expedition, reach: Int, color: Color) {
  require trip.notebook.glacier.has(reach)
  claim if have_same_marks(trip, old trip) {
    @presses == old @presses
  } else {
    follows(self, old self, reach) and records(self, old trip, trip)
  }

  if trip.crossable(reach, color).is_empty() { return }
  before = copy trip
  trip.toggle_crosses(reach, color)
  @presses.push(change_of_crosses(reach, before, trip))
}

fn change_of_crosses(place: Int, before: Expedition, after: Expedition) -> Press {
  Press {
    place,
    crossed: after.crosses.filter(cross => not before.crosses.has(cross)),
    rubbed_out: before.crosses.filter(cross => not after.crosses.has(cross)),
  }
}

// Takes back the latest press, and returns the place where it was made. It goes through the game's
// own moves, so a flag that's no longer spare, or a cross that has lost its arc, stays away.
pub fn History.undo(edit self, edit trip: Expedition) -> Int? {
  // It takes just the latest press, unless there's none or the game is over.
  claim (result is none) == (old @presses.is_empty() or old trip.is_over)
  claim if result is some(place) {
    follows(old self, self, place)
  } else {
    identical(self, old self) and identical(trip, old trip)
  }

  // It's free, and the guide has the same notebook to go by.
  claim identical(trip.notebook, old trip.notebook)
  claim trip.stops == old trip.stops and trip.is_over == old trip.is_over

  // Whatever another tab has done since, it loses no flag or cross that the press had no part in.
  claim if (old @presses).last() is some(press) {
    every valley, flag in old trip.flags {
      if valley != press.place or (flag is not none and flag != press.planted) {
        trip.flags[valley] == flag
      }
    }
  }

  claim if (old @presses).last() is some(press) {
    every it in old trip.crosses {
      trip.crosses.has(it)
        or press.crossed.has(it)
        or (it.0 == press.place and it.1 == press.lifted)
    }
  }

  if trip.is_over { return none }
  press = try @presses.pop()
  press.take_back(edit trip)
  press.place
}

fn Press.take_back(self, edit trip: Expedition) {
  require not trip.is_over
  claim identical(trip.notebook, old trip.notebook)
  claim trip.stops == old trip.stops and not trip.is_over

  // Its flag goes, and the one that it lifted comes back if that's spare and the valley is free.
  claim every valley, flag in old trip.flags {
    trip.flags[valley]
      == if valley != @place or (flag is not none and flag != @planted) {
        flag
      } else if @lifted is some(color) and (flag == color or (old trip).flags_left(color) > 0) {
        @lifted
      } else {
        none
      }
  }

  // Its crosses go, and those that it rubbed out come back wherever the rules still allow them.
  claim every it: Cross {
    trip.crosses.has(it)
      == ((((old trip.crosses).has(it) and not @crossed.has(it)) or @rubbed_out.has(it))
        and 0 <= it.0 < trip.flags.size
        and trip.flags[it.0] != it.1
        and Sums(trip.notebook).has_arc(it.0, it.1))
  }

  // Any other flag that's there now was planted by another tab.
  if @planted is some(color) and trip.flags[@place] == color { trip.toggle_flag(@place, color) }
  if @lifted is some(color) and trip.flags[@place] is none { trip.toggle_flag(@place, color) }

  trip.remove_crosses(@crossed)
  trip.add_crosses(@rubbed_out)
}

// Whether `later` is `earlier` and one more press, which was made at this place.
spec fn follows(later: History, earlier: History, place: Int) -> Bool {
  later.presses.last() is some(press)
    and press.place == place
    and later.presses == earlier.presses + [press]
}

// Whether the latest press holds just what differs between two games.
spec fn records(history: History, before: Expedition, after: Expedition) -> Bool {
  press = history.presses.last() else return false
  flags = (before.flags.get(press.place) else none, after.flags.get(press.place) else none)
  ((press.lifted, press.planted) == if before.flags == after.flags { (none, none) } else { flags })
    and every it: Cross {
      press.crossed.has(it) == (after.crosses.has(it) and not before.crosses.has(it))
        and press.rubbed_out.has(it) == (before.crosses.has(it) and not after.crosses.has(it))
    }
}

spec fn have_same_marks(one: Expedition, other: Expedition) -> Bool {
  one.flags == other.flags and every it: Cross { one.crosses.has(it) == other.crosses.has(it) }
}

// A press followed at once by Undo leaves every flag and cross as it was before the press.
pub fn undoes_a_flag(
  take history: History,
  before: Expedition,
  valley: Int,
  color: Color,
) -> ProofOnly<Bool> {
  require before.can_toggle_flag(valley, color)
  claim result

  var trip = before
  history.toggle_flag(edit trip, valley, color)
  prove if before.flags[valley] is some(lifted) { trip.flags_left(lifted) > 0 }
  _ = history.undo(edit trip)
  prove trip.flags == before.flags
  proof_only(have_same_marks(trip, before))
}

pub fn undoes_crossing_off(
  take history: History,
  before: Expedition,
  reach: Int,
  color: Color,
) -> ProofOnly<Bool> {
  require before.notebook.glacier.has(reach) and not before.crossable(reach, color).is_empty()
  claim result

  var trip = before
  history.toggle_crosses(edit trip, reach, color)
  _ = history.undo(edit trip)
  proof_only(have_same_marks(trip, before))
}
