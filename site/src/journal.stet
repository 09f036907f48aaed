// What's saved of the latest games. It's only the player's moves, since a puzzle can be dealt
// again.
import json { Json }
import ./land/atlas { GlacierNumber }
import ./rules/deal { Level }
import ./rules/expedition { Cross, Expedition }
import ./rules/questions { Questions }
import ./rules/stones { Color }

const games_kept = 20

pub data Puzzle { number: GlacierNumber, level: Level }

// reading.stet finds a game's end by its braces, so no field but `puzzle` may hold a record.
pub data Moves {
  puzzle: Puzzle,
  stops: List<Int> = [],
  flags: List<Color?> = [],
  crosses: List<Cross> = [],
  times_asked: Size = 0,
  counts_when_asked: Size = 0,
  is_over: Bool = false,
}

// The latest game is last.
pub data Journal { games: List<Moves> = [] }

pub Puzzle is Json
pub Moves is Json
pub Journal is Json

pub fn Journal.moves_in(self, puzzle: Puzzle) -> Moves {
  claim result.puzzle == puzzle
  claim if @games.any(moves => moves.puzzle == puzzle) {
    @games.has(result)
  } else {
    result == Moves { puzzle }
  }

  @games.last_where(moves => moves.puzzle == puzzle) else Moves { puzzle }
}

// Makes this game the latest. One that has ended stays as it ended, whatever a tab sends later.
pub fn Journal.keep(edit self, moves: Moves) {
  spec earlier = (old self).moves_in(moves.puzzle)
  claim @moves_in(moves.puzzle)
    == if earlier.is_over { earlier } else { earlier.followed_by(moves) }

  // One save is enough, so a tab doesn't go on saving the same moves.
  claim not @moves_in(moves.puzzle).is_behind(moves)

  // However little the tab knew, its save rubs out no count, and no question to the guide.
  claim @moves_in(moves.puzzle).stops.starts_with(earlier.stops)
  claim @moves_in(moves.puzzle).times_asked >= earlier.times_asked
  claim @moves_in(moves.puzzle).counts_when_asked >= earlier.counts_when_asked

  // A game that's been begun is only forgotten in favor of twenty others that have.
  claim @games.count(game => game.is_begun()) >= 20 or every game in old @games {
    if game.is_begun() and game.puzzle != moves.puzzle { @games.has(game) }
  }

  // No other game is changed, and it's the oldest that are dropped.
  spec others = (old @games).filter(other => other.puzzle != moves.puzzle and other.is_begun())
  claim if @moves_in(moves.puzzle).is_begun() {
    @games == others[max(others.size - 19, 0)..] + [@moves_in(moves.puzzle)]
  } else {
    @games == others[max(others.size - 20, 0)..] + [@moves_in(moves.puzzle)]
  }

  saved = @moves_in(moves.puzzle)
  latest = if saved.is_over { saved } else { saved.followed_by(moves) }

  // A game with no moves only marks which puzzle to open, so it takes no other's place.
  room = if latest.is_begun() { games_kept - 1 } else { games_kept }
  @games.retain(other => other.puzzle != moves.puzzle and other.is_begun())
  if @games.size > room { @games.remove_range(0, @games.size - room) }
  @games.push(latest)
}

// A count can't be unseen, so both tabs' are kept. Flags and crosses can be taken back, so the
// later ones stand.
pub fn Moves.followed_by(self, later: Moves) -> Moves {
  claim result.puzzle == later.puzzle and result.flags == later.flags
  claim result.crosses == later.crosses and result.is_over == later.is_over
  claim result.times_asked == @times_asked or result.times_asked == later.times_asked
  claim result.counts_when_asked == @counts_when_asked
    or result.counts_when_asked == later.counts_when_asked
  claim every reach: Int {
    result.stops.has(reach) == (@stops.has(reach) or later.stops.has(reach))
  }

  stops = @stops + later.stops.filter(reach => not @stops.has(reach))
  Moves {
    ..later,
    stops,
    times_asked: max(@times_asked, later.times_asked),
    counts_when_asked: max(@counts_when_asked, later.counts_when_asked),
  }
}

// A count, a question and the game's end are *lasting* moves, which can't be taken back.
pub fn Moves.has_lasting_move(self) -> Bool {
  @is_over or @times_asked > 0 or @counts_when_asked > 0 or not @stops.is_empty()
}

// Flags and crosses are *marks*, which can.
fn Moves.has_mark(self) -> Bool {
  @flags.any(flag => flag is not none) or not @crosses.is_empty()
}

fn Moves.is_begun(self) -> Bool { @has_lasting_move() or @has_mark() }

// Whether this copy of a game lacks a lasting move of another's.
pub fn Moves.is_behind(self, other: Moves) -> Bool {
  lacks_a_count = other.stops.any(reach => not @stops.has(reach))
  lacks_a_question =
    @times_asked < other.times_asked or @counts_when_asked < other.counts_when_asked
  not @is_over and (other.is_over or lacks_a_count or lacks_a_question)
}

// Each flag, with its valley. Two lists of flags may differ just in how many `none`s they end with.
pub fn Moves.planted(self) -> List<(Int, Color)> {
  var found = List<(Int, Color)>()
  for valley, flag in @flags {
    if flag is some(color) { found.push((valley, color)) }
  }

  found
}

// The counts in its notebook: one for each stop, and the foot's, which is free and isn't saved.
pub fn Moves.counts(self) -> Int { 1 + @stops.size }

pub fn Moves.questions(self) -> Questions {
  Questions { times: @times_asked, counts_when_asked: @counts_when_asked }
}

pub fn Moves.of(puzzle: Puzzle, trip: Expedition, asked: Questions) -> Moves {
  // Every move is written down, but for the count at the foot, which comes with the deal.
  claim result.stops.size == trip.stops - trip.stops_left()
  claim every at, reach in result.stops { reach == trip.notebook.samples[at + 1].reach }
  claim result.flags == trip.flags
    and result.crosses == trip.crosses
    and result.is_over == trip.is_over
  claim result.puzzle == puzzle and result.questions() == asked

  stops = trip.notebook.samples[1..].map(sample => sample.reach)
  Moves {
    puzzle,
    stops,
    flags: trip.flags,
    crosses: trip.crosses,
    times_asked: asked.times,
    counts_when_asked: asked.counts_when_asked,
    is_over: trip.is_over,
  }
}

// The moves go through the game's own rules, so a journal that's been edited can't break them.
pub fn Moves.replay(self, take trip: Expedition) -> Expedition {
  // A finished game opens finished, and any other opens with its answer still hidden.
  claim result.is_over == (@is_over or trip.is_over)

  for reach in @stops { trip.count(reach) }
  for valley, flag in @flags {
    if flag is some(color) { trip.toggle_flag(valley, color) }
  }

  trip.add_crosses(@crosses)
  if @is_over { trip.finish() }
  trip
}
