// The map: fixed scenery, under a layer that follows the game.
import extra/zoomable { Zoom, Zoomable }
import ../game
import ../land/rubble
import ../land/sheet { Point }
import ./boulders { Boulders, Descent }
import ./hunches { Hunches }
import ./markers { Marker }
import ./scenery { Scenery }

// The room that a marker needs round its middle, with its name and its tag.
const marker_room = 48.0

pub view Chart() {
  var hovered: Int? = none
  var zoom = Zoom()
  live heap = rubble.heap(game.land.snout(), game.trip.notebook.samples[0].shares)

  fn show_selected() { @zoom = showing(@zoom, game.land.spot(game.selected)) }

  task follow_selection {
    restart on game.times_selected

    show_selected()
  }

  <Zoomable label="Map of the glacier" class="chart" zoom={edit @zoom} most={4.0}>
    // Tab comes up on the marker that it has reached. A click focuses one too, but mustn't move it.
    <div class="layers" on.keyup={if event.key == "Tab" { show_selected() }}>
      <Scenery atlas={game.land} lanes={game.ice_lanes}/>
      <svg class="play" viewBox="0 0 {sheet.width} {sheet.height}" role="group" aria-label="Places">
        if @hovered is some(reach) { <Catchment class="hovered" reach={reach}/> }
        <Catchment class="selected" reach={game.selected}/>
        if game.briefing is some(briefing) { <Hunches briefing={briefing}/> }
        if game.findings is some(findings) {
          <Descent rock={findings.bedrock}/>
        } else {
          <Boulders class="rubble" scatter={@heap}/>
        }
        for reach in 0..game.land.courses.size {
          <Marker reach={reach} on.hover={@hovered = if value { reach } else { none }}/>
        }
      </svg>
    </div>
  </Zoomable>
}

// Pans just far enough to show a marker.
fn showing(zoom: Zoom, spot: Point) -> Zoom {
  Zoom(
    scale: zoom.scale,
    x: middle_showing(zoom.x, zoom.scale, spot.x, sheet.width),
    y: middle_showing(zoom.y, zoom.scale, spot.y, sheet.height),
  )
}

// The frame's middle goes from 0 to 1 along one side of the sheet.
fn middle_showing(middle: F64, scale: F64, spot: F64, side: F64) -> F64 {
  leeway = side / scale / 2.0 - marker_room
  middle.clamp((spot - leeway) / side, (spot + leeway) / side)
}

// Tints the ice that flows to a reach. For the foot that's all of it, which would say nothing.
view Catchment(reach: Int, ...g) {
  if reach == game.land.glacier.foot() { return }
  drained = game.land.glacier.reaches[reach]
  <g ...>
    for valley in drained.first..drained.end {
      lane = game.ice_lanes[valley]
      <path d={sheet.curve(lane.above(game.land, valley, reach))} stroke-width={lane.width}/>
    }
  </g>
}
