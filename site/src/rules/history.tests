import random
import ./samples { crossed, five_valleys, three_outcrops }

fn begin() -> Expedition { Expedition(five_valleys(), three_outcrops(), 3) }

fn marks(trip: Expedition) -> (List<Color?>, List<Int>, List<Int>) {
  (trip.flags, crossed(trip, :blue), crossed(trip, :red))
}

type Move = flag(Int, Color) | cross(Int, Color) | count(Int)

// The slow model never takes anything back. It plays the moves that are left from the start.
fn played(moves: [Move]) -> Expedition {
  var trip = begin()
  for move in moves {
    match move {
      :flag(place, color) => trip.toggle_flag(place, color)
      :cross(place, color) => trip.toggle_crosses(place, color)
      :count(place) => trip.count(place)
    }
  }

  trip
}

// Strikes out the latest press that changed something, with any idle ones after it, and returns its
// place.
fn strike_out(edit moves: List<Move>) -> Int? {
  for at in reverse 0..moves.size {
    (:flag(place, _) | :cross(place, _)) = copy moves[at] else continue
    was_idle = marks(played(moves[..at])) == marks(played(moves[..at + 1]))
    _ = moves.remove(at)
    if not was_idle { return place }
  }

  none
}

test "Undo leaves the game as if the press had never been made, whatever has been counted since" {
  var rng = random.new(each(0..100))
  var trip = begin(), history = History(), moves = List<Move>()
  for _ in 0..40 {
    (place, color) = (rng.below(9), Color.all[rng.below(2)])
    match rng.below(10) {
      0..=2 => {
        history.toggle_flag(edit trip, place, color)
        moves.push(:flag(place, color))
      }
      3..=5 => {
        history.toggle_crosses(edit trip, place, color)
        moves.push(:cross(place, color))
      }
      6 => {
        trip.count(place)
        moves.push(:count(place))
      }
      else => expect history.undo(edit trip) == strike_out(edit moves)
    }

    model = played(moves)
    expect marks(trip) == marks(model) and trip.notebook == model.notebook
  }
}

test "there's no limit to how far back it goes" {
  var trip = begin(), history = History()
  history.toggle_flag(edit trip, 0, :red)
  for _ in 0..2001 { history.toggle_flag(edit trip, 1, :blue) }
  for _ in 0..2001 { expect history.undo(edit trip) == 1 }
  expect trip.flags == [:red, none, none, none, none]
  expect history.undo(edit trip) == 0 and history.is_empty() and trip == begin()
}

test "a finished game has nothing taken back" {
  var trip = begin(), history = History()
  history.toggle_crosses(edit trip, 8, :blue)
  trip.finish()
  ended = copy trip
  expect history.undo(edit trip) is none and trip == ended
}

// In the tests below, a move that doesn't go through the history is another tab's.
test "another tab's flags and crosses stay" {
  var trip = begin(), history = History()
  history.toggle_crosses(edit trip, 5, :blue)
  history.toggle_flag(edit trip, 0, :blue)
  trip.toggle_crosses(6, :blue)
  trip.toggle_flag(0, :red)
  expect history.undo(edit trip) == 0
  expect marks(trip) == ([:red, none, none, none, none], [0, 1, 3, 4], [])
  expect history.undo(edit trip) == 5
  expect marks(trip) == ([:red, none, none, none, none], [3, 4], [])
}

test "a flag doesn't come back once another tab has used it, or flagged its valley" {
  var trip = begin(), history = History()
  for _ in 0..2 { history.toggle_flag(edit trip, 2, :red) }
  (valley, color) = each((3, Color.red), (2, Color.blue), (2, Color.red))
  trip.toggle_flag(valley, color)
  theirs = copy trip
  expect history.undo(edit trip) == 2 and trip == theirs
}

test "a flag goes even if the one that it replaced can't come back" {
  var trip = begin(), history = History()
  for color in [Color.red, Color.blue] { history.toggle_flag(edit trip, 2, color) }
  trip.toggle_flag(3, :red)
  expect history.undo(edit trip) == 2 and trip.flags == [none, none, none, :red, none]
}

test "a cross doesn't come back under another tab's flag, and a flag rubs out another tab's cross" {
  var trip = begin(), history = History()
  for _ in 0..2 { history.toggle_crosses(edit trip, 5, :blue) }
  for _ in 0..2 { history.toggle_flag(edit trip, 4, :blue) }
  trip.toggle_flag(0, :blue)
  trip.toggle_crosses(6, :blue)
  for place in [4, 4, 5] { expect history.undo(edit trip) == place }
  expect marks(trip) == ([:blue, none, none, none, none], [1, 3], [])
}
