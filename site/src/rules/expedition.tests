import ./samples { crossed, five_valleys, three_outcrops }
import ./stones { Shares }

fn begin() -> Expedition { Expedition(five_valleys(), three_outcrops(), 2) }

test "the foot is counted for free" {
  trip = begin()
  expect trip.notebook.shares_at(8) == Shares { blue: 15, red: 13, plain: 72 }
  expect trip.notebook.wanted == Wanted { blue: 2, red: 1 }
  expect trip.stops_left() == 2
}

test "each new place takes a stop, until there are none" {
  var trip = begin()
  for reach in [7, 7, 8, -1, 9] { trip.count(reach) }
  expect trip.stops_left() == 1
  expect trip.notebook.shares_at(7) == Shares { blue: 6, red: 25, plain: 69 }

  trip.count(0)
  trip.count(1)
  expect trip.notebook.samples.map(it => it.reach) == [8, 7, 0]
}

test "there's one flag for each outcrop, and only valleys take them" {
  var trip = begin()
  for valley in [5, 0, 1, 2] { trip.toggle_flag(valley, :blue) }
  expect trip.flags == [:blue, :blue, none, none, none]

  trip.toggle_flag(1, :red)
  trip.toggle_flag(0, :blue)
  expect trip.flags == [none, :red, none, none, none]
  expect (trip.flags_left(:blue), trip.flags_left(:red)) == (2, 0)
}

test "only a flag of the right color finds an outcrop" {
  var trip = begin()
  trip.toggle_flag(0, :blue)
  trip.toggle_flag(2, :blue)
  trip.toggle_flag(3, :red)
  expect trip.findings() is none
  trip.finish()
  expect trip.findings()?.found == 1
}

test "crossing off acts on the open arcs above a place, and rubs out only if all are crossed" {
  var trip = begin()
  trip.count(7)
  trip.toggle_flag(3, :blue)
  trip.toggle_flag(4, :red)

  // Valley 2 has no blue arc, and the red flag is no bar to a blue cross.
  trip.toggle_crosses(7, :blue)
  expect trip.crosses == [(4, :blue)]
  trip.toggle_crosses(8, :blue)
  expect crossed(trip, :blue) == [0, 1, 4]
  trip.toggle_crosses(5, :blue)
  expect trip.crosses == [(4, :blue)] and trip.stops_left() == 1
  expect trip.crossable(2, :blue) == [] and trip.crossable(3, :blue) == []
}

test "a cross goes with its arc or under a flag of its color, and doesn't come back" {
  var trip = begin()
  for color in Color.all { trip.toggle_crosses(8, color) }
  trip.count(7)
  expect (crossed(trip, :blue), crossed(trip, :red)) == ([0, 1, 3, 4], [2, 3, 4])
  for _ in 0..2 {
    trip.toggle_flag(4, :blue)
    expect (crossed(trip, :blue), crossed(trip, :red)) == ([0, 1, 3], [2, 3, 4])
  }
}

test "a flag that can't be planted rubs out no cross" {
  var trip = begin()
  trip.toggle_flag(0, :red)
  trip.toggle_crosses(2, :red)
  trip.toggle_flag(2, :red)
  expect trip.crosses == [(2, :red)]
}

test "nothing changes once the answer is out" {
  var trip = begin()
  trip.toggle_crosses(0, :blue)
  trip.finish()
  ended = trip
  trip.toggle_flag(0, :blue)
  trip.count(0)
  for valley in [0, 1] { trip.toggle_crosses(valley, :blue) }
  trip.add_crosses([(1, :blue)])
  trip.finish()
  expect trip == ended and trip.is_over
}
