// What the guide has to say.
import icons { Icon }
import ../game

pub view Counsel() {
  <section class="card counsel" aria-label="The guide">
    <div class="asking">
      <button id="ask" on.click={game.ask_guide()}>
        <Icon name={icons.compass}/>"Ask the guide"
      </button>
      <small>"She sees only your notebook."</small>
    </div>
    <div role="status">
      if game.briefing is some(briefing) {
        <p class="saying">{briefing.saying}</p>
        if briefing.is_in_doubt {
          <p class="key"><small>"The wider a valley’s fan, the more she suspects it."</small></p>
        }
      }
    </div>
  </section>
}
