// The selected place: what's known of it, and what can be done there.
import icons { Icon }
import ../game
import ../rules/glacier { Glacier }
import ../rules/stones { Color, Grade, Shares }
import ./crosses { CrossButtons }
import ./flags { FlagButtons }
import ./ranges { Ranges }
import ./tray { Tray }
import ./true_load { TrueLoad }
import ./words

pub view Place() {
  live ice = game.land.glacier
  live reach = game.selected
  live shares = game.trip.notebook.shares_at(@reach)

  <section class="card place" aria-labelledby="place-name" tabindex="-1">
    <hgroup>
      <h2 id="place-name">{game.land.name(@reach)}</h2>
      <p class="about">{describe(@ice, @reach)}</p>
    </hgroup>
    if game.findings is some(findings) {
      <Tray shares={findings.loads[@reach].shares()}/>
      <TrueLoad loads={findings.loads} reach={@reach}/>
    } else {
      <UndoButton/>
      <Tray shares={@shares}/>
      <div class="outcome" aria-live="polite">
        if @shares is some(shares) {
          <Reading shares={shares} total={@ice.total(@reach)}/>
        } else {
          <CountButton/>
        }
      </div>
      <Ranges reach={@reach}/>
      <CrossButtons reach={@reach}/>
      if @ice.is_valley(@reach) { <FlagButtons valley={@reach}/> }
    }
  </section>
}

fn describe(ice: Glacier, reach: Int) -> Text {
  total = ice.total(reach)
  if ice.is_valley(reach) {
    yields = Grade.all.map(grade => grade.stones(ice.supplies[reach]))
    choices = "{yields[0]}, {yields[1]} or {yields[2]}"
    return "Sheds {total} stones a century. An outcrop would color {choices} of them."
  }

  valleys = ice.reaches[reach].end - ice.reaches[reach].first
  "Carries {total.with_commas()} stones a century, from {valleys} valleys."
}

view UndoButton() {
  <button class="undo small" disabled={not game.can_undo} on.click={game.undo()}>
    <Icon name={icons.undo_2}/>"Undo"
  </button>
}

view CountButton() {
  <button
    class="primary"
    disabled={not game.trip.can_count(game.selected)}
    on.click={game.count_here()}
  >
    <Icon name={icons.pickaxe}/>
    if game.trip.stops_left() > 0 { "Count stones here" } else { "No stops left" }
  </button>
}

// Each share, and the number of stones that it stands for.
view Reading(shares: Shares, total: Int) {
  <dl class="reading">
    for color in Color.all {
      <div class={color.name}>
        <dt>{color.title}</dt>
        <dd class="share">"{shares.of(color)}%"</dd>
        <dd class="amount">{amount(shares.of(color), total)}</dd>
      </div>
    }
    <div><dt>"Plain"</dt><dd class="share">"{shares.plain}%"</dd></div>
  </dl>
}

fn amount(share: Int, total: Int) -> Text {
  if share == 0 { "none upstream" } else { "{words.stone_range(share, total)} stones" }
}
