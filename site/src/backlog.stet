// The journal as one tab knows it: what the browser holds, and the games that the tab has played
// since it last managed to save.
import ./journal { Journal, Moves }
import ./merging

// The latest of the unsaved games is last.
pub type Backlog { stored: Journal, unsaved: List<Moves> }

pub fn Backlog.new(stored: Journal) -> Backlog { Backlog { stored, unsaved: [] } }

// What the browser would hold if every save went through now.
pub fn Backlog.journal(self) -> Journal {
  var merged = @stored
  for moves in @unsaved { merged.keep(moves) }
  merged
}

pub fn Backlog.add(edit self, moves: Moves) {
  claim @stored == old @stored and @unsaved.last() == moves
  claim every other in old @unsaved { other.puzzle == moves.puzzle or @unsaved.has(other) }

  @unsaved.retain(other => other.puzzle != moves.puzzle)
  @unsaved.push(moves)
}

// Takes in what the browser now holds, which other tabs may have changed.
pub fn Backlog.hear(edit self, stored: Journal) {
  claim @stored == stored and @unsaved.size == old @unsaved.size

  // Whatever they saved, an unsaved game loses no count, question or end.
  claim every at, earlier in old @unsaved {
    @unsaved[at].puzzle == earlier.puzzle and not @unsaved[at].is_behind(earlier)
  }

  // Nor does it lose a flag's move, or a new cross that no flag has rubbed out.
  claim every at, earlier in old @unsaved {
    keeps_new_marks(@unsaved[at], earlier, (old @stored).moves_in(earlier.puzzle))
  }

  // It follows what they've taken back, even if that left its game out of the journal.
  claim every at, earlier in old @unsaved {
    stands_whole(earlier, (old @stored).moves_in(earlier.puzzle), stored)
      or revives_no_mark(@unsaved[at], earlier, (old @stored).moves_in(earlier.puzzle), stored)
  }

  for edit ours in @unsaved {
    merging.take_up(edit ours, @stored.moves_in(ours.puzzle), stored)
  }

  @stored = stored
}

// The claims' own words for the rules in merging.stet. Keep them apart from that code, which they
// check. `saved` is the copy that the tab had last read, and `earlier` is what it made of that.
spec fn keeps_new_marks(later: Moves, earlier: Moves, saved: Moves) -> Bool {
  (earlier.planted() == saved.planted() or later.flags == earlier.flags)
    and every cross in earlier.crosses {
      saved.crosses.has(cross) or later.crosses.has(cross) or later.planted().has(cross)
    }
}

spec fn revives_no_mark(later: Moves, earlier: Moves, saved: Moves, stored: Journal) -> Bool {
  theirs = stored.moves_in(earlier.puzzle)
  (earlier.planted() != saved.planted() or later.planted() == theirs.planted())
    and every cross in saved.crosses { theirs.crosses.has(cross) or not later.crosses.has(cross) }
}

// A game stays as it is if it has ended, or if it has gone in a way that no taking back explains.
spec fn stands_whole(earlier: Moves, saved: Moves, stored: Journal) -> Bool {
  is_gone = not stored.games.any(game => game.puzzle == earlier.puzzle)
  earlier.is_over
    or (is_gone and not has_only_marks(saved))
    or (stored.games.is_empty() and not has_only_marks(earlier))
}

spec fn has_only_marks(moves: Moves) -> Bool {
  moves == Moves { puzzle: moves.puzzle, flags: moves.flags, crosses: moves.crosses }
}
