// The heap of stones that the glacier leaves at its foot.
import random
import vectors { vec2 }
import ./sheet { Point }

// Where a stone comes to rest, in the arc of rubble round the snout. Each number has its own place.
pub fn resting_place(snout: Point, number: Int) -> Point {
  var rng = random.new(number)
  angle = (90.0 + 88.0 * (rng.float() + rng.float() - 1.0)).to_radians()
  out = 36.0 + 28.0 * (rng.float() + rng.float())
  snout + sheet.toward(angle).times(vec2(1.55, 1.0)) * out
}
