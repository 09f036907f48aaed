// The controls of the descent, and a tally of what has reached the foot.
import icons { Icon }
import ../land/sheet { Point }
import ../playback
import ../rules/descent { last_month, stones_in_a_boulder }

pub view Timeline() {
  live year = playback.month / 12

  <section class="card timeline" aria-label="The descent">
    <div class="controls">
      <button class="icon" aria-label={button_label()} on.click={playback.play_or_pause()}>
        if playback.is_playing {
          <Icon name={icons.pause}/>
        } else {
          <Icon name={if playback.month == last_month { icons.rotate_ccw } else { icons.play }}/>
        }
      </button>
      <input
        type="range"
        aria-label="Year"
        min="0"
        max={last_month / 12}
        value={@year}
        on.input={playback.go_to(value)}
      />
      <strong class="year">"Year {@year}"</strong>
    </div>
    if playback.boulders is some(now) {
      <p class="tally">
        "At the foot: "
        <b class="blue">"{stone_count(now.at_foot.blue)} blue"</b>
        ", "
        <b class="red">"{stone_count(now.at_foot.red)} red"</b>
        ", {stone_count(now.at_foot.plain)} plain"
      </p>
    }
    <small>"Each dot on the map is {stones_in_a_boulder} stones."</small>
  </section>
}

fn button_label() -> Text {
  if playback.is_playing { return "Pause" }
  if playback.month == last_month { "Replay" } else { "Play" }
}

fn stone_count(boulders: [Point]) -> Text { (boulders.size * stones_in_a_boulder).with_commas() }
