// Planting flags, and taking them back.
import icons { Icon }
import ../game
import ../rules/stones { Color }
import ./words

// A chip for each flag, which says where it stands.
pub view FlagList() {
  <ul class="flags" aria-label="Your flags">
    for color in Color.all {
      for valley, flag in game.trip.flags key valley {
        if flag != color { continue }
        name = game.land.name(valley)
        <li class="planted {color.name}">
          <button
            class="plain"
            aria-label="{color.title} flag in {name}"
            on.click={game.select(valley)}
          >
            <Icon name={icons.flag}/>
            {name}
          </button>
        </li>
      }
      for _ in 0..game.trip.flags_left(color) {
        <li class="spare {color.name}"><Icon name={icons.flag}/>"{color.title}?"</li>
      }
    }
  </ul>
}

// Each status is there while it's empty too, so that a screen reader announces its first line.
pub view FitLines() {
  <div class="fits">
    for color in Color.all {
      <div role="status">
        if game.trip.fit(color) is some(fit) {
          <p class="fit {color.name}">
            <Icon name={if fit == :fits { icons.check } else { icons.triangle_alert }}/>
            {words.fit_line(color, fit, game.land)}
          </p>
        }
      </div>
    }
    if Color.all.all(color => game.trip.flags_left(color) > 0) {
      <small>"Plant all of a color’s flags, and they’re checked against your counts."</small>
    }
  </div>
}

pub view FlagButtons(valley: Int) {
  live stuck = Color.all.filter(color => not game.trip.can_toggle_flag(valley, color))

  <div class="color-buttons">
    for color in Color.all {
      <button
        class={color.name}
        aria-pressed={game.trip.flags[valley] == color}
        disabled={@stuck.has(color)}
        on.click={game.toggle_flag(color)}
      >
        <Icon name={icons.flag}/>
        "Flag {color.name}"
      </button>
    }
  </div>
  if not @stuck.is_empty() {
    colors = @stuck.map(color => color.name).join(" or ")
    <small class="stuck">
      "No {colors} flags left. To move one, take it back from its valley."
    </small>
  }
}
