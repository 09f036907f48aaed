// Stones on the map, of which there may be thousands.
import ../land/rubble
import ../land/sheet { Point }
import ../rules/stones { Shares }

const stones_for_a_percent = 9

pub view Boulders(blue: List<Point>, red: List<Point>, plain: List<Point>, ...g) {
  <g ...>
    <path class="plain-stones" d={sheet.dots(plain)}/>
    <path class="rims" d={sheet.dots(blue + red)}/>
    <path class="red-stones" d={sheet.dots(red)}/>
    <path class="blue-stones" d={sheet.dots(blue)}/>
  </g>
}

// The rubble that starts the hunt, in the shares that were counted at the foot.
pub view Rubble(snout: Point, shares: Shares) {
  places = List.filled_by(100 * stones_for_a_percent, at => rubble.resting_place(snout, at))
  blue_end = shares.blue * stones_for_a_percent
  red_end = blue_end + shares.red * stones_for_a_percent

  <Boulders
    class="rubble"
    blue={places[..blue_end]}
    red={places[blue_end..red_end]}
    plain={places[red_end..]}
  />
}
