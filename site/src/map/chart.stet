// The map: fixed scenery, under a layer that follows the game.
import extra/zoomable { Zoomable }
import ../game
import ../land/rubble
import ../land/sheet
import ./boulders { Boulders, Descent }
import ./hunches { Hunches }
import ./markers { Marker }
import ./scenery { Scenery }

pub view Chart() {
  var hovered: Int? = none
  live heap = rubble.heap(game.land.snout(), game.trip.notebook.samples[0].shares)

  <Zoomable label="Map of the glacier" class="chart" most={4.0}>
    <div class="layers">
      <Scenery atlas={game.land} lanes={game.ice_lanes}/>
      <svg class="play" viewBox="0 0 {sheet.width} {sheet.height}" role="group" aria-label="Places">
        if @hovered is some(reach) { <Catchment class="hovered" reach={reach}/> }
        <Catchment class="selected" reach={game.selected}/>
        if game.briefing is some(briefing) { <Hunches briefing={briefing}/> }
        if game.findings is some(findings) {
          <Descent rock={findings.bedrock}/>
        } else {
          <Boulders class="rubble" scatter={@heap}/>
        }
        for reach in 0..game.land.courses.size {
          <Marker reach={reach} on.hover={@hovered = if value { reach } else { none }}/>
        }
      </svg>
    </div>
  </Zoomable>
}

// Tints the ice that flows to a reach. For the foot that's all of it, which would say nothing.
view Catchment(reach: Int, ...g) {
  if reach == game.land.glacier.foot() { return }
  drained = game.land.glacier.reaches[reach]
  <g ...>
    for valley in drained.first..drained.end {
      lane = game.ice_lanes[valley]
      <path d={sheet.curve(lane.above(game.land, valley, reach))} stroke-width={lane.width}/>
    }
  </g>
}
