import ./rules/bedrock { Bedrock }
import ./rules/stones { Grade, Outcrop }

// Glacier 9's first game, after three counts. They leave 14 or 15 blue stones to explain, which is
// a small outcrop in Ibex (12) or a fair one in Jay (13).
fn briefed(valley: Int, grade: Grade, stops: Size) -> Briefing {
  land = Atlas(9)
  var rock: Bedrock = List.filled(30, none)
  rock[valley] = Outcrop { color: :blue, grade }
  rock[26] = Outcrop { color: :red, grade: :small }
  rock[28] = Outcrop { color: :blue, grade: :rich }
  var trip = Expedition(land.glacier, rock, stops)
  for reach in [28, 26, 40] { trip.count(reach) }
  Briefing(trip, land)
}

test "she says and shows the same, whichever suspect has the outcrop" {
  stops: Size = each(3, 4)
  shown = briefed(12, :small, stops)
  expect shown == briefed(13, :fair, stops)
  expect shown.fans.map(fan => "{fan.color.name} {fan.valley} {fan.radius}")
    == ["blue Ibex 36", "blue Jay 36", "blue Yarrow 45", "red Vole 45"]
  expect shown.is_in_doubt and (shown.beacon is none) == (stops == 3)
}
