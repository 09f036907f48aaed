// How a tab's copy of a game comes together with what other tabs have saved. `ours` is the tab's
// copy, `before` is the saved one as the tab last read it, and `theirs` is the saved one now.
import ./journal { Journal, Moves }
import ./rules/expedition { Cross }

// Brings an unsaved game up to date with the journal. The two copies' lasting moves aren't joined
// here, but by `Journal.keep`, as ours is saved over theirs.
pub fn take_up(edit ours: Moves, before: Moves, journal: Journal) {
  if ours.is_over or has_vanished(ours, before, journal) { return }

  theirs = journal.moves_in(ours.puzzle)
  take_up_flags(edit ours, before, theirs)
  take_up_crosses(edit ours, before, theirs)
  take_up_question(edit ours, theirs)
}

// A game that's missing from the journal has either been taken back or has vanished. A save leaves
// a game out once its last mark is taken back, so that's what the absence of a game of only marks
// means. Any other has vanished: it was cleared, damaged or dropped as the oldest. No tab chose
// that, so there's nothing to follow, and a tab keeps its own copy whole.
pub fn has_vanished(ours: Moves, before: Moves, journal: Journal) -> Bool {
  if journal.games.any(game => game.puzzle == ours.puzzle) { return false }

  // No save leaves the journal empty, so then even a move that was never saved keeps the game.
  was_cleared = journal.games.is_empty()
  before.has_lasting_move() or (was_cleared and ours.has_lasting_move())
}

// Our flags will all be saved over theirs, which is only right if we've moved one.
fn take_up_flags(edit ours: Moves, before: Moves, theirs: Moves) {
  claim identical(ours, Moves { ..old ours, flags: ours.flags })
  claim if (old ours).planted() == before.planted() {
    ours.planted() == theirs.planted()
  } else {
    ours.flags == old ours.flags
  }

  have_they_moved = theirs.planted() != before.planted()
  if have_they_moved and ours.planted() == before.planted() { ours.flags = theirs.flags }
}

// Each cross is as the tab that changed it left it.
fn take_up_crosses(edit ours: Moves, before: Moves, theirs: Moves) {
  claim identical(ours, Moves { ..old ours, crosses: ours.crosses })
  claim every it: Cross {
    have_we_changed = (old ours).crosses.has(it) != before.crosses.has(it)
    is_made = if have_we_changed { (old ours).crosses.has(it) } else { theirs.crosses.has(it) }
    ours.crosses.has(it) == (is_made and not ours.planted().has(it))
  }

  kept = ours.crosses.filter(it => theirs.crosses.has(it) or not before.crosses.has(it))
  added = theirs.crosses.filter(it => not ours.crosses.has(it) and not before.crosses.has(it))

  // Either tab's flag rubs out the other's cross, which mustn't come back when the flag goes.
  flags = ours.planted()
  ours.crosses = (kept + added).filter(it => not flags.has(it))
}

// A question that's news to us came after all of our stops, though its tab couldn't see them. So
// unless they've counted since, it was asked about both tabs' counts, and asking again is free.
fn take_up_question(edit ours: Moves, theirs: Moves) {
  is_news = theirs.times_asked > ours.times_asked
  have_they_counted_since = theirs.counts() > theirs.counts_when_asked
  if not is_news or have_they_counted_since { return }

  ours.times_asked = theirs.times_asked
  ours.counts_when_asked = max(ours.counts_when_asked, theirs.followed_by(ours).counts())
}
