// What's saved of the latest games. It's only the player's moves, since a puzzle can be dealt
// again.
import json { Json }
import ./land/atlas { GlacierNumber }
import ./rules/deal { Level }
import ./rules/expedition { Expedition }
import ./rules/stones { Color }

const games_kept = 20

pub data Puzzle { number: GlacierNumber, level: Level }

pub data Moves {
  puzzle: Puzzle,
  stops: List<Int> = [],
  flags: List<Color?> = [],
  times_asked: Size = 0,
  is_over: Bool = false,
}

// The latest game is last.
pub data Journal { games: List<Moves> = [] }

pub Puzzle is Json
pub Moves is Json
pub Journal is Json

pub fn Journal.moves_in(self, puzzle: Puzzle) -> Moves {
  @games.last_where(moves => moves.puzzle == puzzle) else Moves { puzzle }
}

pub fn Journal.keep(edit self, moves: Moves) {
  @games.retain(other => other.puzzle != moves.puzzle)
  @games.push(moves)
  if @games.size > games_kept { @games.remove_range(0, @games.size - games_kept) }
}

pub fn Moves.of(puzzle: Puzzle, trip: Expedition, times_asked: Size) -> Moves {
  stops = trip.notebook.samples[1..].map(sample => sample.reach)
  Moves { puzzle, stops, flags: trip.flags, times_asked, is_over: trip.is_over }
}

// The moves go through the game's own rules, so a journal that's been edited can't break them.
pub fn Moves.replay(self, take trip: Expedition) -> Expedition {
  for reach in @stops { trip.count(reach) }
  for valley, flag in @flags {
    if flag is some(color) { trip.toggle_flag(valley, color) }
  }

  if @is_over { trip.finish() }
  trip
}
