// The sheet that the map is drawn on, and SVG paths across it.
import vectors { Vec2, vec2 }

pub type Point = Vec2<F64>

pub const width = 1000.0
pub const height = 820.0

// The unit vector at an angle. As y points down the sheet, angles go clockwise.
pub fn toward(angle: F64) -> Point { vec2(angle.cos(), angle.sin()) }

pub fn distance(a: Point, b: Point) -> F64 { (a - b).length() }

pub fn coordinates(point: Point) -> Text { "{point.x.round_to(1)} {point.y.round_to(1)}" }

pub fn line(points: [Point]) -> Text { "M" + points.map(coordinates).join("L") }

// With round caps, a stroke along this is a dot at each point. It's far cheaper than circles.
pub fn dots(points: [Point]) -> Text { points.map(point => "M{coordinates(point)}h0").join("") }

expect line([vec2(1.0, 2.25), vec2(3.04, 4.5)]) == "M1 2.3L3 4.5"

// A smooth line that starts and ends at the first and last points, and bends toward the others.
pub fn curve(points: [Point]) -> Text {
  var path = "M{coordinates(points[0])}"
  for at in 1..points.size - 1 {
    path.add("Q{coordinates(points[at])} {coordinates(points[at].mix(points[at + 1], 0.5))}")
  }

  path + "L{coordinates(points[points.size - 1])}"
}

// A number from 0 to 1 that looks random, but is always the same for the same `seed`.
pub fn jitter(seed: Int) -> F64 { (F64(seed).sin() * 43758.5453).floor_mod(1.0) }
