import ./land/atlas { Atlas }
import ./land/lanes
import ./map/scenery { Scenery }
import ./rules/deal

live land = Atlas(1)

view Page() {
  <main>
    <h1>"Where the Blue Boulders Began"</h1>
    <Scenery atlas={@land} lanes={lanes.lanes(@land)}/>
  </main>
}
