import ../land/atlas { Atlas }
import ./stones { Color }

test "each level hides its outcrops, and following the guide finds them all" {
  set_time_limit(120s)
  (level, wanted, stops) = each(
    (Level.stroll, Wanted { blue: 1, red: 1 }, 9),
    (Level.trek, Wanted { blue: 2, red: 1 }, 10),
    (Level.survey, Wanted { blue: 3, red: 2 }, 12),
  )
  number = each(1..=6)
  var trip = deal(Atlas(number).glacier, level, number)
  expect trip.notebook.wanted == wanted and trip.stops_left() == stops

  for _ in 0..stops - 2 {
    if trip.advice().suggestion is some(next) { trip.count(next.reach) }
  }

  advice = trip.advice()
  expect advice.suggestion is none
  for color in Color.all {
    for valley in advice.hunch(color).valleys { trip.toggle_flag(valley, color) }
  }

  trip.finish()
  expect trip.findings()?.found == wanted.total()
}

test "a seed repeats its deal, and any valley may get an outcrop" {
  ice = Atlas(1).glacier
  expect deal(ice, :trek, 5) == deal(ice, :trek, 5) and deal(ice, :trek, 5) != deal(ice, :trek, 6)

  var rng = random.new(1), rocks = List<Bedrock>()
  for _ in 0..200 { rocks.push(hide(edit rng, 30, :trek)) }
  for valley in 0..30 { expect rocks.any(rock => rock[valley] is not none) }
}
