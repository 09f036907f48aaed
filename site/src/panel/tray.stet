// A count, laid out as a tray of a hundred stones with the rare ones first.
import random
import vectors { vec2 }
import ../land/sheet
import ../rules/stones { Shares }

const columns = 25
const outlines: List<Text> = List.filled_by(100, outline)

fn outline(at: Int) -> Text {
  var rng = random.new(at), corners = List<sheet.Point>()
  middle = vec2(F64(at % columns), F64(at / columns)) * 16.0 + vec2(8.0, 8.0)
  for corner in 0..6 {
    corners.push(
      middle + sheet.toward(F64(corner + at) * 1.05 + rng.float() * 0.6) * (4.3 + 2.2 * rng.float())
    )
  }

  sheet.line(corners) + "Z"
}

fn kind(shares: Shares?, at: Int) -> Literal {
  counted = shares else return "unseen"
  if at < counted.blue { "blue" } else if at < counted.blue + counted.red { "red" } else { "gray" }
}

pub view Tray(shares: Shares?) {
  <svg class="tray" viewBox="0 0 400 64" aria-hidden="true">
    for at, path in outlines key at {
      <path class={kind(shares, at)} d={path} style.transition-delay="{at * 4}ms"/>
    }
  </svg>
}
