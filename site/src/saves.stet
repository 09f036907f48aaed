// Keeps the journal in the browser, and holds on to the moves that there's no room for yet.
import storage
import ./backlog { Backlog }
import ./journal { Journal, Moves }
import ./reading { Reading, loss_in, read_journal }

pub const key = "journal"

// A slot stops reading once a save has failed. So this one only writes, and says when it can't.
live slot = storage.slot(key, Journal {})

var last_text = Storage.get(:local, key)
var known = Backlog(reading_of(@last_text)?.journal else Journal {})
pub live latest = @known.journal()

// What couldn't be read, until the player has dismissed it.
pub var loss = loss_in(reading_of(@last_text))

fn reading_of(text: Text?) -> Reading? {
  read_journal(text else return Reading { journal: Journal {} })
}

pub fn read_again() {
  text = Storage.get(:local, key)
  found = reading_of(text)
  if found is some(it) { @known.hear(it.journal) }

  // The same damage is read before each move, but is only news once.
  if text != @last_text and loss_in(found) is some(words) { @loss = words }
  @last_text = text
}

pub fn dismiss_loss() { @loss = none }

// Saves this game, and any others that are waiting.
pub fn keep(moves: Moves) {
  read_again()
  @known.add(moves)

  // The slot skips a value that it thinks is stored already, so it has to be up to date too.
  @slot.read_again()
  @slot.set(@latest)
  if not @slot.has_failed { @known = Backlog(@latest) }
}
