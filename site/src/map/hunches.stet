// The guide's advice on the map: a fan beside each suspect, and a beacon at her suggested stop.
import ../briefing { Briefing }
import ../land/sheet
import ./sides

pub view Hunches(briefing: Briefing) {
  for at, fan in briefing.fans key at {
    <path
      class="fan {fan.color.name}"
      data-valley={fan.valley}
      transform="translate({sheet.coordinates(fan.spot)}) scale({fan.radius})"
      d="{sides.half_circle(fan.color, 1.0)}Z"
    />
  }

  if briefing.beacon is some(beacon) {
    <g id="beacon" transform="translate({sheet.coordinates(beacon.spot)})">
      <circle class="beacon" r="25"/>
    </g>
  }
}
