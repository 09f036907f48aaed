// Blue's arc and fan go on a valley's left, and red's on its right, so neither hides the other.
import ../rules/stones { Color }

// The half of a circle round the origin that's on this color's side, as a path from top to bottom.
pub fn half_circle(color: Color, radius: F64) -> Text {
  // SVG's sweep flag is 1 to go clockwise, which from the top is to the right.
  sweep = if color == :blue { 0 } else { 1 }
  "M0 -{radius}A{radius} {radius} 0 0 {sweep} 0 {radius}"
}
