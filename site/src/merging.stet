// How a tab's copy of a game comes together with what other tabs have saved. `ours` is the tab's
// copy, `before` is the saved one as the tab last read it, and `theirs` is the saved one now.
import ./journal { Journal, Moves }

// A game that's missing from the journal has either been taken back or has vanished. A save leaves
// a game out once its last mark is taken back, so that's what the absence of a game of only marks
// means. Any other has vanished: it was cleared, damaged or dropped as the oldest. No tab chose
// that, so there's nothing to follow, and a tab keeps its own copy whole.
pub fn has_vanished(ours: Moves, before: Moves, journal: Journal) -> Bool {
  if journal.games.any(game => game.puzzle == ours.puzzle) { return false }

  // No save leaves the journal empty, so then even a move that was never saved keeps the game.
  was_cleared = journal.games.is_empty()
  before.has_lasting_move() or (was_cleared and ours.has_lasting_move())
}
