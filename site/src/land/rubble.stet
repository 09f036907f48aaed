// Stones that lie about on the map, such as the heap that the glacier leaves at its foot.
import vectors { vec2 }
import ../rules/stones { Color, Shares }
import ./sheet { Point, jitter }

const stones_for_a_percent = 9

pub data Scatter { blue: List<Point> = [], red: List<Point> = [], plain: List<Point> = [] }

pub fn Scatter.add(edit self, color: Color?, point: Point) {
  match color {
    some(:blue) => @blue.push(point)
    some(:red) => @red.push(point)
    none => @plain.push(point)
  }
}

// The rubble that starts the hunt, in the shares that were counted at the foot.
pub fn heap(snout: Point, shares: Shares) -> Scatter {
  places = List.filled_by(100 * stones_for_a_percent, at => resting_place(snout, at))
  blue_end = shares.blue * stones_for_a_percent
  red_end = blue_end + shares.red * stones_for_a_percent
  Scatter { blue: places[..blue_end], red: places[blue_end..red_end], plain: places[red_end..] }
}

// Where a stone comes to rest, in the arc of rubble round the snout. Each number has its own place.
pub fn resting_place(snout: Point, number: Int) -> Point {
  angle = (90.0 + 100.0 * (jitter(4 * number) - jitter(4 * number + 1))).to_radians()
  out = 34.0 + 33.0 * (jitter(4 * number + 2) + jitter(4 * number + 3))
  snout + sheet.toward(angle).times(vec2(1.7, 1.0)) * out
}
