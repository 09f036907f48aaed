// The clock of the descent, which runs once the game is over.
import ./game
import ./land/procession
import ./rules/descent { Month, last_month }

const months_a_second = 360.0

// A finished game that's opened again shows the last year.
var elapsed = F64(last_month)
pub var is_playing = false

pub live month: Month = @elapsed.to_int_clamped(0, last_month)

pub live boulders = game.findings.map(it => {
  procession.procession(game.land, game.ice_lanes, it.bedrock, @month)
})

// Someone who has asked for less motion gets the last year, and can play it if they choose.
pub fn begin() {
  skip_to_end()
  if not Window.matches_media("(prefers-reduced-motion: reduce)") { play_or_pause() }
}

pub fn skip_to_end() { go_to(last_month / 12) }

pub fn play_or_pause() {
  if @month == last_month { @elapsed = 0.0 }
  @is_playing = not @is_playing
}

pub fn go_to(year: Int) {
  @is_playing = false
  @elapsed = F64(year * 12)
}

task advance {
  run while @is_playing

  var last_frame = await Window.next_frame()
  while @month < last_month {
    now = await Window.next_frame()

    // A hidden tab gets no frames, and shouldn't skip ahead when it's shown again.
    @elapsed += min(now - last_frame, 250.0) / 1000.0 * months_a_second
    last_frame = now
  }

  @is_playing = false
}
