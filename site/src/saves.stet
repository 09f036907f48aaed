// Keeps the journal in the browser, and holds on to the moves that there's no room for yet.
import json
import storage
import ./backlog { Backlog }
import ./journal { Journal, Moves }

pub const key = "journal"

// A slot stops reading once a save has failed. So this one only writes, and says when it can't.
live slot = storage.slot(key, Journal {})

var known = Backlog(stored() else Journal {})
pub live latest = @known.journal()

// It's none if what's stored can't be read.
fn stored() -> Journal? {
  text = Storage.get(:local, key) else return Journal {}
  json.try_decode<Journal>(text)
}

pub fn read_again() {
  if stored() is some(found) { @known.hear(found) }
}

// Saves this game, and any others that are waiting.
pub fn keep(moves: Moves) {
  read_again()
  @known.add(moves)

  // The slot skips a value that it thinks is stored already, so it has to be up to date too.
  @slot.read_again()
  @slot.set(@latest)
  if not @slot.has_failed { @known = Backlog(@latest) }
}
