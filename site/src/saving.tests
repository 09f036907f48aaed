// What's saved of a game, and how it opens again, when one tab plays and nothing goes wrong.
import test_tabs { open_tab }
import ./playing { count_at, cross_off, flag, messages, notebook, texts, valleys_with, win }
import ./staging { journal_of, open_with }

with test_tabs

test "a game is still there after a reload" {
  tab = open_tab("/")
  count_at(tab, "Jay")
  flag(tab, "Jay", "blue")
  tab.click("Ask the guide")
  tab.reload()
  expect notebook(tab) == ["9 stops left", "The foot", "Jay"]
  expect texts(tab, ".flags li") == ["Jay", "Blue?", "Red?"]

  flag(tab, "Jay", "blue")
  win(tab)
  tab.reload()
  expect texts(tab, "#verdict, .year") == ["You found every outcrop!", "Year 700"]
  expect texts(tab, ".effort")[0].starts_with("You made 1 stop, and asked the guide once.")
}

test "a game that the first version saved opens as it was left" {
  journal =
    `{"games": [{"puzzle": {"number": 9, "level": "stroll"}, "stops": [11, 40], "times_asked": 2,`
      + `"flags": [null, null, null, null, null, null, null, "red"], "is_over": false}]}`
  tab = open_with(saved: journal)
  expect notebook(tab) == ["7 stops left", "The foot", "Hare", "Ibex to Kite"]
  expect texts(tab, ".log .blue strong") == ["1%", "20%", "0%"]
  expect texts(tab, ".flags li") == ["Blue?", "Echo"]

  flag(tab, "Hare", "blue")
  tab.click("Reveal the outcrops")
  expect texts(tab, "#verdict") == ["You found every outcrop!"]
  expect texts(tab, ".effort")
    == ["You made 2 stops, and asked the guide 2 times. Alone, she’d have made 3."]
}

test "a game is saved as just its moves, in the text that it always was" {
  tab = open_tab("/")
  count_at(tab, "Jay")
  flag(tab, "Aster", "red")
  cross_off(tab, "Elk", "blue")
  tab.click("Ask the guide")
  expect tab.stored(:local, "journal")
    == `{"games":[{"puzzle":{"number":9,"level":"trek"},"stops":[13],"flags":[null,"red"`
      + ",null".repeat(28)
      + `],"crosses":[[8,"blue"]],"times_asked":1,"counts_when_asked":2,"is_over":false}]}`
}

test "saved moves that the rules refuse are passed over without a word" {
  journal = `{"games":[{"puzzle":{"number":9,"level":"trek"},"stops":[13,13,58,99,-1,19],`
    + `"flags":["blue","blue","blue"],"crosses":[[0,"blue"],[4,"red"],[8,"blue"],[30,"blue"]]}]}`
  tab = open_with(saved: journal)
  expect notebook(tab) == ["8 stops left", "The foot", "Jay", "Owl"] and messages(tab) == []
  expect valleys_with(tab, ".pennant") == ["Alder", "Aster"]
  expect valleys_with(tab, ".cross") == ["Elk"]
}

test "a twenty-first game's first move drops the oldest, even if it's undone" {
  tab = open_tab("/")
  games = List.filled_by(20, at => {
    `{"puzzle": {"number": ` + "{at + 10}" + `, "level": "trek"}, "stops": [13]}`
  })

  tab.store(:local, "journal", journal_of(games))
  cross_off(tab, "The foot", "blue")
  tab.click("Undo")
  for (glacier, left) in [(10, "10 stops left"), (11, "9 stops left")] {
    tab.visit("/?glacier={glacier}&level=trek")
    expect texts(tab, ".stops strong") == [left]
  }
}
