import widgets/dialog
import ./game
import ./map/chart { Chart }
import ./panel/counsel { Counsel }
import ./panel/kit { Kit }
import ./panel/log { Log }
import ./panel/place { Place }
import ./panel/timeline { Timeline }
import ./panel/verdict { Verdict }

view Page() {
  <div class="page">
    <header class="masthead">
      <hgroup>
        <h1>"Where the " <em>"Blue Boulders"</em> " Began"</h1>
        <p>"Count stones on the ice, and trace the rare ones back to their valleys."</p>
      </hgroup>
    </header>
    <main>
      <Chart/>
      <div class="panel">
        if game.findings is some(findings) {
          <Verdict findings={findings}/>
          <Timeline/>
        } else {
          <Kit/>
        }
        <Place/>
        if not game.trip.is_over { <Counsel/> }
        <Log/>
      </div>
    </main>
    <dialog.ConfirmDialog/>
  </div>
}
