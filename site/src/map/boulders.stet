// Stones on the map, of which there may be thousands.
import ../game
import ../land/procession
import ../land/rubble { Scatter }
import ../land/sheet
import ../playback
import ../rules/bedrock { Bedrock }

pub view Boulders(scatter: Scatter, ...g) {
  <g ...>
    <path class="plain-stones" d={sheet.dots(scatter.plain)}/>
    <path class="rims" d={sheet.dots(scatter.blue + scatter.red)}/>
    <path class="red-stones" d={sheet.dots(scatter.red)}/>
    <path class="blue-stones" d={sheet.dots(scatter.blue)}/>
  </g>
}

// The stones on their way down, over the stain that each outcrop leaves along its lane.
pub view Descent(rock: Bedrock) {
  now = playback.boulders else return

  for valley, outcrop in rock key valley {
    source = outcrop else continue
    trail = procession.trail(game.ice_lanes[valley], playback.month)
    <path class="trail {source.color.name}" d={sheet.curve(trail)}/>
  }
  <Boulders class="heap" scatter={now.at_foot}/>
  <Boulders class="riding" scatter={now.on_ice}/>
}
