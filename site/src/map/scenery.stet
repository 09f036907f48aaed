// The parts of the map that never change during a game: the mountains, the lake and the ice.
import vectors { vec2 }
import ../land/atlas { Atlas }
import ../land/lanes { Lane }
import ../land/relief
import ../land/sheet

pub view Scenery(atlas: Atlas, lanes: List<Lane>) {
  live patches = relief.patches(atlas)

  <svg
    class="scenery"
    width={2.0 * sheet.width}
    viewBox="0 0 {sheet.width} {sheet.height}"
    aria-hidden="true"
  >
    for at, patch in @patches key at {
      <path
        d={patch.path}
        fill="rgb({patch.red} {patch.green} {patch.blue})"
        stroke="rgb({patch.red} {patch.green} {patch.blue})"
      />
    }
    <Meltwater atlas={atlas}/>
    <g class="ice-edge"><Ice lanes={lanes} spread={5.0}/></g>
    <g class="ice-shade"><Ice lanes={lanes} spread={2.5}/></g>
    <g class="ice"><Ice lanes={lanes} spread={-2.0}/></g>
    <g class="moraines">
      for valley, lane in lanes[..lanes.size - 1] key valley {
        <path d={sheet.curve(lane.moraine()[3..])}/>
      }
    </g>
  </svg>
}

// Each lane is a stroke, which starts in a round snowfield. Together they make the glacier.
view Ice(lanes: List<Lane>, spread: F64) {
  for valley, lane in lanes key valley {
    <path d={sheet.curve(lane.points)} stroke-width={lane.width + spread}/>
    <path class="snowfield" d={sheet.curve(lane.snowfield())} stroke-width={2.0 + spread}/>
  }
}

view Meltwater(atlas: Atlas) {
  bends = [vec2(0.0, 0.0), vec2(-8.0, 40.0), vec2(30.0, 70.0), vec2(-10.0, 95.0), vec2(14.0, 130.0)]

  <path class="river" d={sheet.curve(bends.map(bend => atlas.snout() + bend))}/>
}
