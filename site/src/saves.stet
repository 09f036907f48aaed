// Keeps the journal in the browser, and holds on to the moves that there's no room for yet.
import json
import storage
import ./backlog { Backlog }
import ./journal { Journal, Moves }
import ./reading { Decoded, loss_in, read_journal }

pub const key = "journal"

// A slot stops reading once a save has failed. So this one only writes, and says when it can't.
live slot = storage.slot(key, Journal {}, from_text: text => seen_by_slot(text))

var last_text = Storage.get(:local, key)
var known = Backlog(decode(@last_text)?.journal else Journal {})
pub live latest = @known.journal()

// What couldn't be read, until the player has dismissed it.
pub var loss = loss_in(decode(@last_text))

fn decode(text: Text?) -> Decoded? {
  read_journal(text else return Decoded { journal: Journal {} })
}

// The slot won't write over a text that it can't read until it has room to copy it, and skips a
// value that it thinks is there. A partly damaged journal has to be written over all the same.
fn seen_by_slot(text: Str) -> Journal? {
  found = try read_journal(text)
  if found.games_lost == 0 and json.try_decode<Journal>(text) is some(whole) { return whole }
  Journal {}
}

pub fn read_again() {
  text = Storage.get(:local, key)
  found = decode(text)
  if found is some(it) { @known.hear(it.journal) }

  // The same damage is read before each move, but is only news once.
  if text != @last_text and loss_in(found) is some(words) { @loss = words }
  @last_text = text
}

pub fn dismiss_loss() { @loss = none }

// Saves this game, and any others that are waiting.
pub fn keep(moves: Moves) {
  read_again()
  @known.add(moves)

  // A slot that had missed another tab's save might take this value to be there already.
  @slot.read_again()
  @slot.set(@latest)
  if not @slot.has_failed { @known = Backlog(@latest) }
}
