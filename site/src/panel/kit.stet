// What the collector has left to spend.
import icons { Icon }
import ../game
import ../rules/stones { Color }
import ./flags { FitLines, FlagList }

pub view Kit() {
  live is_ready = Color.all.all(color => game.trip.flags_left(color) == 0)

  <section class="card kit" aria-label="Your kit">
    <div class="stops">
      <strong>"{game.trip.stops_left().with_noun("stop", "stops")} left"</strong>
      <span class="pips" aria-hidden="true">
        for stop in 0..game.trip.stops { <i class.spent={stop >= game.trip.stops_left()}></i> }
      </span>
    </div>
    <FlagList/>
    <FitLines/>
    <button class="reveal" class.ready={@is_ready} on.click={game.ask_to_reveal()}>
      <Icon name={icons.mountain_snow}/>
      "Reveal the outcrops"
    </button>
  </section>
}
