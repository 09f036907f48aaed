// The places where a player can stop, and the counts that have been made there.
import ../game
import ../keys
import ../land/sheet
import ../rules/stones { Color, Outcrop, Shares }
import ./sides

pub view Marker(reach: Int, on.hover: Bool) {
  live spot = game.land.spot(reach)
  live name = game.land.name(reach)
  live is_valley = game.land.glacier.is_valley(reach)

  <g
    id="place-{reach}"
    class="marker"
    transform="translate({sheet.coordinates(@spot)})"
    role="button"
    aria-label={@name}
    aria-description={if @is_valley { arcs_in_words(reach) } else { none }}
    aria-pressed={game.selected == reach}
    tabindex={if game.selected == reach { 0 } else { -1 }}
    on.click={game.select(reach)}
    on.keydown.enter={game.select(reach)}
    on.keydown={keys.hear_arrow(event)}
    on.pointerenter={on.hover(not event.touch)}
    on.pointerleave={on.hover(false)}
  >
    <g class="body">
      <circle class="target" r={if @is_valley { 24 } else { 18 }}/>
      <circle class="ring" r={if @is_valley { 18 } else { 12 }}/>
      if @is_valley {
        <ValleyHead valley={reach}/>
      } else {
        <circle class="cairn" class.faint={game.trip.is_over} r="6"/>
      }
      if game.trip.notebook.shares_at(reach) is some(shares) {
        if @is_valley { <ValleyTag shares={shares}/> } else { <Tag shares={shares}/> }
      }
    </g>
  </g>
}

// A valley shows the stones that it sheds, between an arc for each color that it may yet hide.
view ValleyHead(valley: Int) {
  live suspected = Color.all.filter(color => may_hide(valley, color))
  live outcrop = if game.findings is some(it) { it.bedrock[valley] } else { none }

  <g class="head" class.cleared={@suspected.is_empty() and @outcrop is none}>
    <circle class="disc" r="12.5"/>
    for color in @suspected {
      <Arc color={color} is_crossed={is_crossed(valley, color)}/>
    }
    <text class="supply" y="4.5">"{game.land.glacier.total(valley)}"</text>
    if @outcrop is some(it) { <Crag outcrop={it}/> }
    if game.trip.flags[valley] is some(color) {
      <Pennant color={color} is_wrong={game.trip.is_over and @outcrop?.color != color}/>
    }
    <text class="name" y="-21">{game.land.name(valley)}</text>
  </g>
}

fn may_hide(valley: Int, color: Color) -> Bool {
  not game.trip.is_over and game.sums.has_arc(valley, color)
}

fn is_crossed(valley: Int, color: Color) -> Bool { game.trip.crosses.has((valley, color)) }

// What a screen reader says after a valley's name.
fn arcs_in_words(valley: Int) -> Text? {
  if game.trip.is_over { return none }
  Color.all
    .map(color => {
      if not may_hide(valley, color) { return "{color.title} is ruled out." }
      "{color.title} is {if is_crossed(valley, color) { "crossed off" } else { "open" }}."
    })
    .join(" ")
}

// Blue is on the left, and red on the right.
view Arc(color: Color, is_crossed: Bool) {
  <path class="arc {color.name}" class.crossed={is_crossed} d={sides.half_circle(color, 12.5)}/>
  if is_crossed {
    <path
      class="cross {color.name}"
      transform="translate({if color == :blue { -14.5 } else { 14.5 }} 0) rotate(45)"
      d="M-1.4 -7h2.8v5.6h5.6v2.8h-5.6v5.6h-2.8v-5.6h-5.6v-2.8h5.6Z"
    />
  }
}

// A richer outcrop is drawn larger.
view Crag(outcrop: Outcrop) {
  <g
    class="outcrop {outcrop.color.name}"
    transform="scale({0.8 + 0.04 * F64(outcrop.grade.tenths)})"
  >
    <path d="M-16 4L-11 -10L1 -16L13 -9L16 5L8 15L-8 15Z"/>
    <path class="facets" d="M-11 -10L-3 -1L13 -9M-3 -1L-8 15M-3 -1L16 5"/>
  </g>
}

// A flag that turns out to be wrong falls over.
view Pennant(color: Color, is_wrong: Bool) {
  <g transform="translate(16 7) rotate(20)">
    <path class="pennant {color.name}" class.wrong={is_wrong} d="M0 0V-36L25 -26L0 -16"/>
  </g>
}

view Tag(shares: Shares) {
  <g class="tag">
    <rect class="backing" x="-18" y="-19" width="36" height="38" rx="6"/>
    <Share class="blue" share={shares.blue} top={-16.5}/>
    <Share class="red" share={shares.red} top={0.5}/>
  </g>
}

// A valley has at most one color, so its tag is small enough to hang below it.
view ValleyTag(shares: Shares) {
  <g class="tag">
    <rect class="backing" x="-18" y="12" width="36" height="21" rx="6"/>
    <Share
      class.blue={shares.blue > 0}
      class.red={shares.red > 0}
      share={shares.blue + shares.red}
      top={14.5}
    />
  </g>
}

view Share(share: Int, top: F64, ...g) {
  <g class="share" class.absent={share == 0} ...>
    <rect x="-15.5" y={top} width="31" height="16" rx="4"/>
    <text y={top + 12.3}>"{share}%"</text>
  </g>
}
