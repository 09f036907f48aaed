import ../rules/stones { Outcrop }

fn blue_in(valley: Int) -> Bedrock {
  var rock: Bedrock = List.filled(30, none)
  rock[valley] = Outcrop { color: :blue, grade: :fair }
  rock
}

fn size(scatter: Scatter) -> Int { scatter.blue.size + scatter.red.size + scatter.plain.size }

test "every boulder that has fallen is on the ice or at the foot" {
  atlas = Atlas(9)
  centuries = each(0..=7)
  now = procession(atlas, lanes.lanes(atlas), blue_in(13), centuries * 1200)

  // Glacier 9 sheds 1,780 stones a century, of which Jay's outcrop colors 15.
  expect (size(now.on_ice) + size(now.at_foot)) * 5 == 1780 * centuries
  expect (now.on_ice.blue.size + now.at_foot.blue.size) * 5 == 15 * centuries
}

test "blue boulders are only on the ice below their outcrop" {
  atlas = Atlas(9)
  valley = each(0, 13, 28)
  below = List.filled_by(59, at => at).filter(at => atlas.glacier.reaches[at].drains(valley))
  nodes = below.flat_map(reach => atlas.courses[reach])
  blue = procession(atlas, lanes.lanes(atlas), blue_in(valley), each(500, 8400)).on_ice.blue
  expect not blue.is_empty()
  expect blue.all(point => nodes.any(node => sheet.distance(node.at, point) < 33.0))
}

test "the descent lasts long enough for every valley's stones to arrive" {
  for lane in lanes.lanes(Atlas(each(1..=20))) {
    expect trail(lane, descent.last_month) == lane.points
  }
}
