// The guide's advice on the map: a fan beside each suspect, and a beacon at her suggested stop.
import ../game
import ../land/sheet
import ../rules/guide { Advice }
import ../rules/stones { Color }

pub view Hunches(advice: Advice) {
  for color in Color.all {
    for valley, chance in advice.hunch(color).odds key valley {
      if chance == 0.0 { continue }
      spot = game.land.spot(valley)
      radius = 15.0 + 30.0 * chance.sqrt()
      <path
        class="fan {color.name}"
        data-valley={game.land.name(valley)}
        transform="translate({sheet.coordinates(spot)}) scale({radius.round()})"
        d="M0 -1A1 1 0 0 {Int(color)} 0 1Z"
      />
    }
  }

  if advice.suggestion is some(it) and game.trip.can_count(it.reach) {
    spot = game.land.spot(it.reach)
    <g id="beacon" transform="translate({sheet.coordinates(spot)})">
      <circle class="beacon" r="25"/>
    </g>
  }
}
