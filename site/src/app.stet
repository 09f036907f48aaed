import widgets/dialog
import widgets/toasts
import ./game
import ./help { FirstStep }
import ./journal { Moves }
import ./keys
import ./map/chart { Chart }
import ./masthead { BrowserCopier, Copier, Masthead }
import ./messages { Messages }
import ./panel/counsel { Counsel }
import ./panel/kit { Kit }
import ./panel/log { Log }
import ./panel/place { Place }
import ./panel/timeline { Timeline }
import ./panel/verdict { Verdict }
import ./rules/deal
import ./rules/expedition { Expedition }

// The outcrops can only be learned of by counting in a game or by finishing it, and that works as
// well on a copy. So nothing on the page does either, but for the player's own moves, the replay
// of their saved ones, and the guide's trial run before a deal and after the end.
claim never uses Expedition.finish except [game.ask_to_reveal, Moves.replay]

claim never uses Expedition.count except [
  game.count_here,
  Moves.replay,
  deal.deal,
  deal.guided_stops_once_over,
]

claim never uses Moves.replay except [game.saved_trip]

with Copier = BrowserCopier {}

view Page() {
  <div class="page" on.keydown={keys.hear_shortcut(event)}>
    <Masthead/>
    <main>
      <Messages/>
      <Chart key={game.puzzle}/>
      <div class="panel" class.playing={not game.trip.is_over}>
        if game.findings is some(findings) {
          <Verdict findings={findings}/>
          <Timeline/>
        } else {
          <Kit/>
        }
        <Place/>
        if not game.trip.is_over { <Counsel/> }
        <Log/>
        if game.trip.stops_left() == game.trip.stops and not game.trip.is_over { <FirstStep/> }
      </div>
    </main>
    <dialog.ConfirmDialog/>
    <toasts.ToastList/>
  </div>
}
