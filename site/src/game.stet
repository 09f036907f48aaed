// The game that's on the page, and what the player can do to it.
import router
import storage
import widgets/dialog
import ./briefing { Briefing }
import ./journal { Moves, Puzzle }
import ./land/atlas { Atlas, GlacierNumber }
import ./land/lanes
import ./link { Link }
import ./merging
import ./playback
import ./rules/deal { Level }
import ./rules/stones { Color }
import ./rules/expedition { Expedition }
import ./rules/history { History }
import ./rules/sums { Sums }
import ./saves

// A newcomer gets a glacier that has plenty of blue at its foot.
const first_puzzle = Puzzle { number: 9, level: :trek }

live other_tabs = storage.watch(saves.key, on.outside_change: catch_up())

pub var puzzle = opening_link().puzzle else (saves.latest.games.last()?.puzzle else first_puzzle)
pub live land = Atlas(@puzzle.number)
pub live ice_lanes = lanes.lanes(@land)

// The game as it was dealt, and as it stands now.
live opening = deal.deal(@land.glacier, @puzzle.level, @puzzle.number)
pub var trip = saved_trip()
pub live sums = Sums(@trip.notebook)
pub live findings = @trip.findings()
pub live guides_stops = deal.guided_stops_once_over(@opening, @trip)

// This tab's presses since it opened the puzzle. They aren't saved.
var history = History()
pub live can_undo = not @history.is_empty()

// The reach that the panel describes. The map goes to it each time that it's selected, so that's
// only ever done by `select`.
pub var selected = @land.glacier.foot()
pub var times_selected = 0

// What the guide has said about the notebook as it now stands, if she's been asked.
pub var briefing: Briefing? = none
pub var questions = saved_moves().questions()

// What she shows is never out of date, and is never about any game but this one.
tested claim if @briefing is some(shown) { shown == Briefing(@trip, @land) }

// Whether the page was opened by a broken link, until the player has dismissed that.
pub var is_link_broken = opening_link().is_broken

// The address names the puzzle, even after Back or Forward, so that it can be shared.
task follow_puzzle {
  restart on @puzzle, router.url

  router.replace("?glacier={@puzzle.number}&level={@puzzle.level.name}")
}

fn opening_link() -> Link { Link(router.query("glacier"), router.query("level")) }

pub fn dismiss_broken_link() { @is_link_broken = false }

fn saved_moves() -> Moves { saves.latest.moves_in(@puzzle) }

fn saved_trip() -> Expedition { saved_moves().replay(@opening) }

fn moves_made() -> Moves { Moves.of(@puzzle, @trip, @questions) }

fn save() { saves.keep(moves_made()) }

fn resume() {
  @trip = saved_trip()
  @questions = saved_moves().questions()
  @briefing = none
  playback.skip_to_end()
}

// Takes up the moves that another tab has made in this game, unless it has ended here. Every move
// begins with this, since a tab that was frozen may have missed some, and mustn't save over them.
fn catch_up() {
  saves.read_again()

  // `latest` includes what's waiting for room, so the game was there before just as it's shown.
  shown = moves_made()
  if merging.has_vanished(shown, shown, saves.latest) { return }

  // Browsers don't lock their storage, so that tab's save may have crossed one of ours.
  if saved_moves().is_behind(shown) { save() }
  is_news = Moves.of(@puzzle, saved_trip(), saved_moves().questions()) != shown
  if is_news and not @trip.is_over { resume() }
}

// A number that isn't in the journal, so that its game is a new one.
pub fn unvisited_number() -> GlacierNumber {
  loop {
    number = 1 + Random.below(atlas.last_number)
    is_visited = saves.latest.games.any(moves => moves.puzzle.number == number)
    if not is_visited and number != @puzzle.number { return number }
  }
}

pub fn set_out(next: Puzzle) {
  if next != @puzzle {
    saves.dismiss_loss()
    dismiss_broken_link()
    @history = History()
  }

  catch_up()
  @puzzle = next
  select(@land.glacier.foot())
  resume()
  save()
}

pub fn go_to_next() { set_out(Puzzle { ..@puzzle, number: unvisited_number() }) }

pub fn select(reach: Int) {
  @selected = reach
  @times_selected += 1
}

pub fn count_here() {
  catch_up()
  if not @trip.can_count(@selected) { return }
  @trip.count(@selected)
  @briefing = none
  save()
}

pub fn toggle_flag(color: Color) {
  catch_up()
  @history.toggle_flag(edit @trip, @selected, color)
  save()
}

pub fn toggle_crosses(color: Color) {
  catch_up()
  @history.toggle_crosses(edit @trip, @selected, color)
  save()
}

pub fn undo() {
  if not @can_undo { return }
  catch_up()
  place = @history.undo(edit @trip) else return
  select(place)
  save()
}

pub fn ask_guide() {
  catch_up()
  if @trip.is_over { return }
  if @briefing is none { @briefing = Briefing(@trip, @land) }
  @questions = @questions.after_asking(@trip)
  save()
  if @briefing?.beacon is some(it) { select(it.reach) }
}

pub action ask_to_reveal() {
  skip if running

  catch_up()
  spare = Color.all.sum(color => @trip.flags_left(color))
  if spare > 0 and not @trip.is_over and not await confirm_early_reveal(spare) { return }

  // The tab may have been frozen while it was asking, too.
  catch_up()
  @trip.finish()
  @briefing = none
  select(@land.glacier.foot())
  save()
  playback.begin()
  Window.focus("verdict")
}

fn confirm_early_reveal(spare_flags: Int) -> Bool {
  await dialog.confirm(
    "Reveal the outcrops now?",
    detail: "You still have {spare_flags.with_noun("flag", "flags")} to plant.",
    accept: "Reveal anyway",
    decline: "Keep looking",
  )
}
