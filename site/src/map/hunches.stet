// The guide's advice on the map: a fan beside each suspect, and a beacon at her suggested stop.
import ../briefing { Briefing }
import ../land/sheet

pub view Hunches(briefing: Briefing) {
  for at, fan in briefing.fans key at {
    <path
      class="fan {fan.color.name}"
      data-valley={fan.valley}
      transform="translate({sheet.coordinates(fan.spot)}) scale({fan.radius})"
      d="M0 -1A1 1 0 0 {Int(fan.color)} 0 1Z"
    />
  }

  if briefing.beacon is some(beacon) {
    <g id="beacon" transform="translate({sheet.coordinates(beacon.spot)})">
      <circle class="beacon" r="25"/>
    </g>
  }
}
