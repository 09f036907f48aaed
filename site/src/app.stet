import widgets/dialog
import widgets/toasts
import ./game
import ./help { FirstStep }
import ./keys
import ./map/chart { Chart }
import ./masthead { Masthead }
import ./panel/counsel { Counsel }
import ./panel/kit { Kit }
import ./panel/log { Log }
import ./panel/place { Place }
import ./panel/timeline { Timeline }
import ./panel/verdict { Verdict }

view Page() {
  <div class="page" on.keydown={keys.hear_shortcut(event)}>
    <Masthead/>
    <main>
      <Chart key={game.puzzle}/>
      <div class="panel" class.playing={not game.trip.is_over}>
        if game.findings is some(findings) {
          <Verdict findings={findings}/>
          <Timeline/>
        } else {
          <Kit/>
        }
        <Place/>
        if not game.trip.is_over { <Counsel/> }
        <Log/>
        if game.trip.stops_left() == game.trip.stops and not game.trip.is_over { <FirstStep/> }
      </div>
    </main>
    <dialog.ConfirmDialog/>
    <toasts.ToastList/>
  </div>
}
