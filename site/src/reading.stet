// Reads a stored journal a game at a time, so that a damaged one takes no other with it.
import json { Json, RawJson }
import ./journal { Journal, Moves }

pub data Reading { journal: Journal, games_lost: Size = 0 }

data Entries is Json { games: List<RawJson> = [] }

// How the page begins each game that it writes.
const game_start = `{"puzzle"`

// It's none if nothing at all can be made out.
pub fn read_journal(text: Str) -> Reading? {
  // No game that can be read is lost or changed, whatever the others hold.
  claim if json.try_decode<Entries>(text) is some(listed) {
    result is some(found) and every entry in listed.games {
      if json.try_decode<Moves>(entry.json()) is some(game) { found.journal.games.has(game) }
    }
  }

  entries = json.try_decode<Entries>(text) else return salvage(text)
  read_games(entries.games.map(entry => entry.json()))
}

fn read_games(entries: [Text]) -> Reading {
  claim result.journal.games == entries.filter_map(entry => json.try_decode<Moves>(entry))
  claim result.journal.games.size + result.games_lost == entries.size

  games = entries.filter_map(entry => json.try_decode<Moves>(entry))
  Reading { journal: Journal { games }, games_lost: entries.size - games.size }
}

// One game's damage may leave the whole text no longer JSON. A sound game ends at its second `}`.
fn salvage(text: Str) -> Reading? {
  entries = text.split_text(game_start)[1..].map(rest => {
    [puzzle, moves, _, ..] = rest.split('}').list() else return ""
    "{game_start}{puzzle}\}{moves}\}"
  })

  found = read_games(entries)
  if found.journal.games.is_empty() { return none }

  // The damage may have been to a game's very start, which leaves nothing to count it by.
  Reading { ..found, games_lost: max(found.games_lost, 1) }
}

// What to tell the player, if anything.
pub fn loss_in(reading: Reading?) -> Text? {
  match reading?.games_lost {
    none => "Your saved games couldn’t be read."
    some(0) => none
    some(1) => "A saved game couldn’t be read."
    some(count) => "{count} saved games couldn’t be read."
  }
}
