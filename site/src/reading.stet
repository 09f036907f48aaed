// Reads a stored journal a game at a time, so that a damaged one takes no other with it.
import json { Json, RawJson }
import ./journal { Journal, Moves, Puzzle }

// The games that could be read, and how many were lost because they couldn't.
pub data Decoded { journal: Journal, games_lost: Size = 0 }

data Entries is Json { games: List<RawJson> = [] }

// How the page begins each game that it writes.
const game_start = `{"puzzle"`

const game_keys =
  members_of(json.encode(Moves { puzzle: Puzzle { number: 1, level: :trek } })).keys()

// It's none if nothing at all can be made out.
pub fn read_journal(text: Str) -> Decoded? {
  // No game that can be read is lost or changed, whatever the others hold. Any other is a loss.
  claim if json.try_decode<Entries>(text) is some(listed) {
    every entry in listed.games {
      result is some(found)
        and if read_game(entry.json()) is some(game) {
          found.journal.games.has(game)
        } else {
          found.games_lost > 0
        }
    }
  }

  // A sound journal with no games is read, and has lost none. It says `"games"`, or nothing at all.
  claim if json.try_decode<Entries>(text) is some(listed) and listed.games.is_empty() {
    keys = members_of(text).keys()
    if keys.has("games") or keys.is_empty() { result == Decoded { journal: Journal {} } }
  }

  entries = entries_in(text) else return salvage(text)
  read_games(entries.map(entry => entry.json()))
}

// If "games" is misspelled, the journal's one list is still its games.
fn entries_in(text: Str) -> List<RawJson>? {
  listed = try json.try_decode<Entries>(text)
  if not listed.games.is_empty() or not is_misspelled(text, ["games"]) { return listed.games }
  lists = members_of(text).values().filter_map(value => json.try_decode<List<RawJson>>(value))
  if lists is [games] { games } else { none }
}

fn read_games(entries: [Text]) -> Decoded {
  claim result.journal.games == entries.filter_map(entry => read_game(entry))
  claim result.journal.games.size + result.games_lost == entries.size

  games = entries.filter_map(entry => read_game(entry))
  Decoded { journal: Journal { games }, games_lost: entries.size - games.size }
}

fn read_game(entry: Str) -> Moves? {
  claim result is none or result == json.try_decode<Moves>(entry)

  game = try json.try_decode<Moves>(entry)
  if is_misspelled(entry, game_keys) { none } else { game }
}

// An older version's save only lacks keys, and a newer one's only has more. One that does both is
// damaged, though JSON's reader would skip the one key and give the other its default.
fn is_misspelled(object: Str, known: [Text]) -> Bool {
  keys = members_of(object).keys()
  known.any(key => not keys.has(key)) and keys.any(key => not known.has(key))
}

// Each key of a sound JSON object, with its value as it's written.
fn members_of(object: Str) -> Map<Text, Text> {
  var parts = json.Parts.of(object), members = Map<Text, Text>()
  while parts.next_member() is some((key, value)) { members[key] = value }
  members
}

// One game's damage may leave the whole text no longer JSON. A sound game ends at its second `}`.
fn salvage(text: Str) -> Decoded? {
  entries = text.split_text(game_start)[1..].map(rest => {
    [puzzle, moves, _, ..] = rest.split('}').list() else return ""
    "{game_start}{puzzle}\}{moves}\}"
  })

  found = read_games(entries)
  if found.journal.games.is_empty() { return none }

  // The damage may have been to a game's very start, which leaves nothing to count it by.
  Decoded { ..found, games_lost: max(found.games_lost, 1) }
}

// What to tell the player, if anything.
pub fn loss_in(decoded: Decoded?) -> Text? {
  match decoded?.games_lost {
    none => "Your saved games couldn’t be read."
    some(0) => none
    some(1) => "A saved game couldn’t be read."
    some(count) => "{count} saved games couldn’t be read."
  }
}
