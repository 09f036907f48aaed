test "any journal that the page could save is read back whole" (saved: Journal) {
  expect read_journal(json.encode(saved)) == Reading { journal: saved }
}

test "whichever byte of one game is spoiled, the others are read as they were" (
  before: Moves,
  spoiled: Moves,
  after: Moves,
  at: Size,
  byte: u8,
) {
  var bytes = json.encode(spoiled).into_bytes()
  bytes[at % bytes.size] = byte
  games = [json.encode(before), bytes.utf8_lossy(), json.encode(after)].join(",")
  found = read_journal(`{"games":[` + games + "]}") else panic("two games are whole")
  expect found.journal.games.first() == before and found.journal.games.last() == after
  expect found.journal.games.size + found.games_lost >= 3
}

test "a journal that's cut short keeps the games that are whole, and no part of another" (
  first: Moves,
  second: Moves,
) {
  text = json.encode(Journal { games: [first, second] })
  first_end = `{"games":[`.size + json.encode(first).size
  for size in 0..text.size - 2 {
    kept = Reading { journal: Journal { games: [first] }, games_lost: 1 }
    expect read_journal(text[..size]) == if size < first_end { none } else { kept }
  }
}

test "JSON that isn't a journal can't be made out, but an empty journal has lost nothing" {
  for text in ["", "null", "[]", "7", `{"games": 7}`] { expect read_journal(text) is none }
  for text in [`{}`, `{"games": []}`] { expect loss_in(read_journal(text)) is none }
}
