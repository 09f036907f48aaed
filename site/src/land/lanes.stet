// Ice doesn't mix. Each valley's ice keeps to a lane of its own all the way to the snout, and the
// lanes lie side by side, as the stripes on a real glacier do.
import vectors { vec2 }
import ./atlas { Atlas }
import ./sheet { Point }

// A lane runs from the head of its valley to the snout, with a point for each step of the ice.
// `across` goes from each point to the lane's right edge, and `width` is that of its own valley.
pub data Lane { points: List<Point>, across: List<Point>, width: F64 }

// How wide the ice is drawn where it carries this many stones.
pub fn ice_width(stones: Int) -> F64 { 2.9 * F64(stones).pow(0.37) }

pub fn lanes(atlas: Atlas) -> List<Lane> {
  List.filled_by(atlas.glacier.valley_count(), valley => lane(atlas, valley))
}

fn lane(atlas: Atlas, valley: Int) -> Lane {
  ice = atlas.glacier
  var points = List<Point>(), across = List<Point>(), next: Int? = valley
  while next is some(reach) {
    total = ice.total(reach)
    on_left = F64(ice.supplies[ice.reaches[reach].first..valley].sum()) / F64(total)
    half = F64(ice.supplies[valley]) / F64(total) / 2.0
    for node in atlas.courses[reach] {
      bank_to_bank = sheet.toward(node.heading).perpendicular() * ice_width(total)
      points.push(node.at + bank_to_bank * (on_left + half - 0.5))
      across.push(bank_to_bank * half)
    }

    next = ice.below(reach)
  }

  // At the snout the ice spreads into a lobe, whose middle reaches furthest.
  from_middle = (points[points.size - 1] - atlas.snout()) / ice_width(ice.total(ice.foot()))
  ahead = 27.0 - 80.0 * from_middle.length_squared()
  points.push(atlas.snout() + from_middle * 62.0 + vec2(0.0, ahead))
  across.push(across[across.size - 1])
  width = ice_width(ice.supplies[valley])
  Lane { points: smoothed(smoothed(points)), across: smoothed(across), width }
}

// Rounds the corners, and leaves the ends where they are.
fn smoothed(points: [Point]) -> List<Point> {
  List.filled_by(points.size, at => {
    if at == 0 or at == points.size - 1 { return points[at] }
    points[at].mix(points[at - 1].mix(points[at + 1], 0.5), 0.45)
  })
}

// The ragged snowfield at the head of the valley, which narrows into the lane.
pub fn Lane.snowfield(self) -> List<Point> {
  [head, second, third, ..] = @points else panic("a valley is several steps long")
  uphill = (head - second).normalize_or_zero()
  side = uphill.perpendicular() * @width
  rim = List.filled_by(9, at => {
    raggedness = (head.x + head.y * F64(at)).sin() * 0.2 + (if at % 2 == 0 { 0.2 } else { -0.1 })
    turn = sheet.toward((F64(at) - 4.0) * 0.44)
    head + uphill.rotate(turn) * @width * (1.4 + raggedness)
  })

  [third - side * 0.4, second - side * 0.6] + rim + [second + side * 0.6, third + side * 0.4]
}

// The dark line of rubble between this lane and the next.
pub fn Lane.moraine(self) -> List<Point> {
  List.filled_by(@points.size, at => @points[at] + @across[at])
}

// The part of a valley's lane that's upstream of a reach's marker. The reach has to drain it.
pub fn Lane.above(self, atlas: Atlas, valley: Int, reach: Int) -> [Point] {
  var steps = 0, current = valley
  while current != reach {
    steps += atlas.courses[current].size
    current = atlas.glacier.below(current) else panic("the reach drains the valley")
  }

  course = atlas.courses[reach].size
  @points[..steps + (if reach == valley { course - 1 } else { course / 2 })]
}
