// How the game came out.
import icons { Icon }
import ../game
import ../rules/expedition { Findings }
import ../rules/stones { Color, Outcrop }
import ./words

pub view Verdict(findings: Findings) {
  live wanted = game.trip.notebook.wanted.total()
  live used = game.trip.stops - game.trip.stops_left()

  <section class="card verdict" aria-labelledby="verdict">
    <hgroup>
      <h2 id="verdict" tabindex="-1">{headline(findings.found, @wanted)}</h2>
      <p class="effort">{effort(@used)}</p>
    </hgroup>
    <ul class="sources">
      for valley, outcrop in findings.bedrock key valley {
        if outcrop is some(it) { <Source valley={valley} outcrop={it}/> }
      }
    </ul>
    for color in Color.all {
      if why_missed(findings, color) is some(line) { <p class="fit {color.name}">{line}</p> }
    }
    <button class="primary" on.click={game.go_to_next()}>
      "Next glacier"<Icon name={icons.arrow_right}/>
    </button>
  </section>
}

fn headline(found: Int, wanted: Int) -> Text {
  if found == wanted { return "You found every outcrop!" }
  if found == 0 { "The outcrops got away" } else { "You found {found} of {wanted} outcrops" }
}

fn effort(stops: Int) -> Text {
  help = match game.questions.times {
    0 => "with no help"
    1 => "and asked the guide once"
    times => "and asked the guide {times} times"
  }

  guide = if game.questions.times == 0 { "The guide would" } else { "Alone, she’d" }
  hers = game.guides_stops else panic("the game is over, and the guide can solve every deal")
  "You made {stops.with_noun("stop", "stops")}, {help}. {guide} have made {hers}."
}

// It's none unless all of a color's flags were planted, and one of them missed.
fn why_missed(findings: Findings, color: Color) -> Text? {
  fit = try game.trip.fit(color)
  for valley, flag in game.trip.flags {
    if flag != color or findings.bedrock[valley]?.color == color { continue }
    if fit == :fits {
      return "{color.title} fitted every count, but so did the truth."
    }

    return words.fit_line(color, fit, game.land)
  }

  none
}

view Source(valley: Int, outcrop: Outcrop) {
  is_found = game.trip.flags[valley] == outcrop.color
  amount = outcrop.grade.stones(game.land.glacier.supplies[valley])

  <li class={outcrop.color.name}>
    <button class="link" on.click={game.select(valley)}>{game.land.name(valley)}</button>
    <small>"{outcrop.grade.name} {outcrop.color.name}, {amount} a century"</small>
    <span class="badge" class.success={is_found}>
      <Icon name={if is_found { icons.check } else { icons.x }}/>
      if is_found { "Found" } else { "Missed" }
    </span>
  </li>
}
