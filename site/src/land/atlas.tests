fn side_of(a: Point, b: Point, point: Point) -> F64 { (b - a).cross(point - a) }

fn do_cross(one: (Point, Point), other: (Point, Point)) -> Bool {
  side_of(one.0, one.1, other.0) * side_of(one.0, one.1, other.1) < 0.0
    and side_of(other.0, other.1, one.0) * side_of(other.0, other.1, one.1) < 0.0
}

// Each step of the ice, including the one from the end of a reach to the junction below it.
fn steps(atlas: Atlas) -> List<(Point, Point)> {
  var found = List<(Point, Point)>()
  for reach, course in atlas.courses {
    var points = course.map(node => node.at)
    if atlas.glacier.below(reach) is some(next) { points.push(atlas.courses[next][0].at) }
    for at in 1..points.size { found.push((points[at - 1], points[at])) }
  }

  found
}

test "a glacier has thirty valleys, and its places have different names" {
  atlas = Atlas(1)
  expect atlas.glacier.valley_count() == 30
  expect Set.of(List.filled_by(59, reach => atlas.name(reach))).size == 59
  expect (atlas.name(0), atlas.name(29), atlas.name(58)) == ("Alder", "Zephyr", "The foot")
}

test "a number always gives the same glacier" {
  expect Atlas(7) == Atlas(7) and Atlas(7).glacier != Atlas(8).glacier
}

test "the ice on the map joins up as the rules say, and never crosses itself" {
  all = steps(Atlas(each(1..=20) * 4999))
  expect all.all(((from, to)) => sheet.distance(from, to).is_near(streams.step, 0.001))
  expect not all.any(one => all.any(other => do_cross(one, other)))
}

test "no two markers overlap" {
  atlas = Atlas(each(1..=20))
  for one in 0..59 {
    for other in 0..one {
      expect sheet.distance(atlas.spot(one), atlas.spot(other)) >= 38.0
    }
  }
}
