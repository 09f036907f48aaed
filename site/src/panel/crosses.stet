// Crossing off the valleys at or above a place, and rubbing the crosses out.
import icons { Icon }
import ../game
import ../rules/stones { Color }

pub view CrossButtons(reach: Int) {
  <div class="color-buttons cross-buttons">
    for color in Color.all {
      chosen = game.trip.crossable(reach, color)
      <button
        class={color.name}
        aria-pressed={not chosen.is_empty() and game.trip.has_crosses(chosen)}
        disabled={chosen.is_empty()}
        on.click={game.toggle_crosses(color)}
      >
        <Icon name={icons.pencil}/>
        "Cross off {color.name}"
      </button>
    }
  </div>
}
