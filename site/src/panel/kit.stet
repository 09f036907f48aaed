// What the collector has left to spend.
import ../game

pub view Kit() {
  <section class="kit" aria-label="Your kit">
    <div class="stops">
      <strong>"{game.trip.stops_left().with_noun("stop", "stops")} left"</strong>
      <span class="pips" aria-hidden="true">
        for stop in 0..game.trip.stops { <i class.spent={stop >= game.trip.stops_left()}></i> }
      </span>
    </div>
  </section>
}
