test "any journal that the page could save is read back whole" (saved: Journal) {
  expect read_journal(json.encode(saved)) == Decoded { journal: saved }
}

test "whichever byte of one game is spoiled, the others are read as they were" (
  before: Moves,
  spoiled: Moves,
  after: Moves,
  at: Size,
  byte: u8,
) {
  var bytes = json.encode(spoiled).into_bytes()
  bytes[at % bytes.size] = byte
  games = [json.encode(before), bytes.utf8_lossy(), json.encode(after)].join(",")
  found = read_journal(`{"games":[` + games + "]}") else panic("two games are whole")
  expect found.journal.games.first() == before and found.journal.games.last() == after
  expect found.journal.games.size + found.games_lost >= 3
}

test "a journal that's cut short keeps the games that are whole, and no part of another" (
  first: Moves,
  second: Moves,
) {
  text = json.encode(Journal { games: [first, second] })
  first_end = `{"games":[`.size + json.encode(first).size
  for size in 0..text.size - 2 {
    kept = Decoded { journal: Journal { games: [first] }, games_lost: 1 }
    expect read_journal(text[..size]) == if size < first_end { none } else { kept }
  }
}

test "JSON that isn't a journal can't be made out, but an empty journal has lost nothing" {
  for text in ["", "null", "[]", "7", `{"games": 7}`, `{"gamez": 7}`] {
    expect read_journal(text) is none
  }

  for text in [`{}`, `{"games": []}`, `{"gamez": []}`, `{"games": [], "notes": [7]}`] {
    expect loss_in(read_journal(text)) is none
  }
}

test "whichever letter of a journal is wrong, each game is read as it was or is said to be lost" (
  first: Moves,
  second: Moves,
  byte: u8,
) {
  saved: List<Moves> = [first, second]
  text = json.encode(Journal { games: saved })
  for at, letter in text.bytes {
    if letter is not ('a'..='z' | '_') { continue }
    var bytes = text.into_bytes()
    bytes[at] = byte
    found = read_journal(bytes.utf8_lossy()) else panic("one game is whole")
    games = found.journal.games
    expect games == saved or (games == [first] or games == [second]) and found.games_lost == 1
  }
}

test "a game can't be read just if it both lacks a key and has an unknown one" {
  members: List<Str> = [
    `"stops":[13]`,
    `"flags":["red"]`,
    `"crosses":[[1,"blue"]]`,
    `"times_asked":1`,
    `"counts_when_asked":2`,
    `"is_over":true`,
  ]
  kept = members.filter(_ => each(true, false))
  extras = each("", `,"note":1`, `,"note":null,"note":[]`)
  game = `{"puzzle":{"number":9,"level":"trek"}` + kept.map(member => ",{member}").join("")
  found = read_journal(`{"games":[` + game + extras + "}]}")
  if kept.size < members.size and extras != "" {
    expect found == Decoded { journal: Journal {}, games_lost: 1 }
  } else {
    expect found == Decoded { journal: Journal { games: [json.decode<Moves>(game + "}")] } }
  }
}

test "misspelled keys are found however the text is spaced, and beside other damage" {
  whole = Moves { puzzle: Puzzle { number: 9, level: :trek }, stops: [13] }
  games = [json.encode(whole).replace("stops", "stopz"), json.encode(whole)].join(",")
  text = each(
    ` ` + json.pretty(`{"gamez":[` + games + "]}") + "\n",
    `{"note":1,"gamez":[` + games + "]}",
    `{"notes":[],"gamez":[` + games + "]}",
    `{"games":[` + games,
  )
  expect read_journal(text) == Decoded { journal: Journal { games: [whole] }, games_lost: 1 }
}
