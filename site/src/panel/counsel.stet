// What the guide has to say.
import icons { Icon }
import ../game
import ../rules/guide { Advice }
import ../rules/stones { Color }
import ./words

pub view Counsel() {
  <section class="card counsel" aria-label="The guide">
    <div class="asking">
      <button id="ask" on.click={game.ask_guide()}>
        <Icon name={icons.compass}/>"Ask the guide"
      </button>
      <small>"She sees only your notebook."</small>
    </div>
    <div role="status">
      if game.advice is some(advice) {
        <p class="saying">{saying(advice)}</p>
        if advice.suggestion is not none {
          <p class="key"><small>"The wider a valley’s fan, the more she suspects it."</small></p>
        }
      }
    </div>
  </section>
}

fn saying(advice: Advice) -> Text {
  suggestion = advice.suggestion else return "Only one answer fits your counts: {answer(advice)}."
  if game.trip.stops_left() == 0 { return "With no stops left, I’d guess {answer(advice)}." }

  blue = words.forecast(suggestion.blue_chance)
  red = words.forecast(suggestion.red_chance)
  "{game.land.name(suggestion.reach)} should tell us the most. Blue is {blue} there, and red is {red}."
}

fn answer(advice: Advice) -> Text {
  Color.all
    .map(color => {
      names = advice.hunch(color).valleys.map(valley => game.land.name(valley))
      "{color.name} in {words.listed(names)}"
    })
    .join("; ")
}
