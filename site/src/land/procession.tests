import vectors { vec2 }
import ../rules/stones { Outcrop }

fn blue_in(valley: Int) -> Bedrock {
  var rock: Bedrock = List.filled(30, none)
  rock[valley] = Outcrop { color: :blue, grade: :fair }
  rock
}

fn size(scatter: Scatter) -> Int { scatter.blue.size + scatter.red.size + scatter.plain.size }

test "every boulder that has fallen is on the ice or at the foot" {
  atlas = Atlas(9)
  centuries = each(0..=7)
  now = procession(atlas, lanes.lanes(atlas), blue_in(13), centuries * 1200)

  // Glacier 9 sheds 1,780 stones a century, of which Jay's outcrop colors 15.
  expect (size(now.on_ice) + size(now.at_foot)) * 5 == 1780 * centuries
  expect (now.on_ice.blue.size + now.at_foot.blue.size) * 5 == 15 * centuries
}

test "blue boulders are only on the ice below their outcrop" {
  atlas = Atlas(9)
  valley = each(0, 13, 28)
  below = List.filled_by(59, at => at).filter(at => atlas.glacier.reaches[at].drains(valley))
  nodes = below.flat_map(reach => atlas.courses[reach])
  blue = procession(atlas, lanes.lanes(atlas), blue_in(valley), each(500, 8400)).on_ice.blue
  expect not blue.is_empty()
  expect blue.all(point => nodes.any(node => sheet.distance(node.at, point) < 33.0))
}

test "each valley's boulders take the color of its own outcrop" {
  atlas = Atlas(9)
  all_lanes = lanes.lanes(atlas)
  for valley in 0..30 {
    var rock: Bedrock = List.filled(30, none)
    rock[valley] = Outcrop { color: :red, grade: :small }

    // In the first month, each valley has dropped one boulder.
    on_ice = procession(atlas, all_lanes, rock, 1).on_ice
    expect (on_ice.blue.size, on_ice.red.size, on_ice.plain.size) == (0, 1, 29)
    expect sheet.distance(on_ice.red[0], atlas.spot(valley)) < 7.0
  }
}

test "the descent lasts long enough for every valley's stones to arrive" {
  for lane in lanes.lanes(Atlas(each(1..=20))) {
    expect trail(lane, descent.last_month) == lane.points
  }
}

// The middle of the ice from a valley's head to just past the snout. It goes by the junctions, and
// not by the lanes, so it says for itself which way is downstream.
fn way_down(atlas: Atlas, valley: Int) -> List<Point> {
  reaches = List.filled_by(59, at => at).filter(at => atlas.glacier.reaches[at].drains(valley))
  reaches.flat_map(reach => atlas.courses[reach].map(node => node.at))
    + [atlas.snout() + vec2(0.0, 20.0)]
}

// The ice moves about 20 units in 90 months. Half a unit a month leaves room for the outside of a
// bend, but not for a jump.
fn expect_a_move_downstream(way: [Point], from: Point, to: Point, months: Int) {
  nearest = List
      .filled_by(way.size - 1, at => at)
      .min_by(at => sheet.distance(way[at].mix(way[at + 1], 0.5), from))
    else panic("there's a way")

  expect (to - from).dot(way[nearest + 1] - way[nearest]) > 0.0
  expect sheet.distance(from, to) <= 0.5 * F64(months)
}

test "every lane leads downstream all the way, along both its edges" {
  set_time_limit(120s)
  atlas = Atlas(each(1, 9, 48262, 99999))
  sideways = each(-1.0, 1.0)
  for valley, lane in lanes.lanes(atlas) {
    way = way_down(atlas, valley)
    for months in 11..(lane.points.size - 1) * months_a_step by 11 {
      (from, to) = (place_on(lane, months - 11, sideways), place_on(lane, months, sideways))
      expect_a_move_downstream(way, from, to, 11)
    }
  }
}

// An outcrop's boulders are drawn in the order that they fell, so each can be followed.
fn follow_blue(valley: Int, months: [Month]) {
  atlas = Atlas(9)
  (all_lanes, way) = (lanes.lanes(atlas), way_down(atlas, valley))
  var was = procession(atlas, all_lanes, blue_in(valley), months[0])
  for at in 1..months.size {
    now = procession(atlas, all_lanes, blue_in(valley), months[at])
    passed = months[at] - months[at - 1]

    // What has reached the foot stays where it came to rest.
    expect now.at_foot.blue.starts_with(was.at_foot.blue)
    arrived = now.at_foot.blue.size - was.at_foot.blue.size
    for point in was.on_ice.blue[..arrived] { expect sheet.distance(point, atlas.snout()) < 45.0 }

    riding = was.on_ice.blue[arrived..]
    for boulder, from in riding {
      expect_a_move_downstream(way, from, now.on_ice.blue[boulder], passed)
    }

    for fresh in now.on_ice.blue[riding.size..] {
      expect sheet.distance(fresh, atlas.spot(valley)) < 6.0 + 0.5 * F64(passed)
    }

    was = now
  }
}

test "a drawn boulder goes downstream from each month to the next" {
  set_time_limit(120s)
  follow_blue(each(0, 13, 28), List.filled_by(500, month => month))
}

test "each drawn boulder starts at its outcrop, and goes only downstream until it rests" {
  set_time_limit(120s)
  follow_blue(each(0, 13, 28), List.filled_by(8400 / 28 + 1, at => at * 28))
}

test "an outcrop's trail ends level with its first boulder" {
  atlas = Atlas(9)
  all_lanes = lanes.lanes(atlas)
  month: Month = each(1, 89, 90, 1000)
  stain = trail(all_lanes[13], month)
  first = procession(atlas, all_lanes, blue_in(13), month).on_ice.blue[0]
  expect stain[0] == atlas.spot(13) and sheet.distance(stain[stain.size - 1], first) < 4.0
  for at in 1..stain.size - 1 { expect stain[at] == all_lanes[13].points[at] }
}
