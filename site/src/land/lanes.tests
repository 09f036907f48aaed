import ./streams

test "a valley's lane runs from its head to the snout, and stays on the ice" {
  atlas = Atlas(each(1..=5))
  nodes = atlas.courses.flat_map(course => course)
  for valley, it in lanes(atlas) {
    expect sheet.distance(it.points[0], atlas.spot(valley)) < 0.001
    expect sheet.distance(it.points[it.points.size - 1], atlas.snout()) < 35.0
    expect it.points.all(point => nodes.any(node => sheet.distance(node.at, point) < 35.0))
  }
}

test "the lanes reach the snout in their valleys' order" {
  ends = lanes(Atlas(each(1..=5))).map(it => it.points[it.points.size - 1].x)
  for at in 1..ends.size { expect ends[at - 1] < ends[at] }
}

test "the tint of the ice above a place ends at its marker" {
  atlas = Atlas(each(1..=5))
  all = lanes(atlas)
  for reach in 30..59 {
    for valley in atlas.glacier.reaches[reach].first..atlas.glacier.reaches[reach].end {
      tinted = all[valley].above(atlas, valley, reach)

      // The last point is within half a step along the ice, and half its width across.
      limit = (streams.step / 2.0).hypot(ice_width(atlas.glacier.total(reach)) / 2.0) + 4.0
      expect sheet.distance(tinted[tinted.size - 1], atlas.spot(reach)) < limit
    }
  }
}
