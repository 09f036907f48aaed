import test_tabs { open_tab, wait }
import ./playing {
  count_at, cross_off, flag, how_many, messages, notebook, pick, plant_all, reveal_early, set_out,
  texts, valleys_with, win,
}
import ./staging { behind_its_back, journal_of, miss_save, open_with }

with test_tabs

test "a game is still there after a reload" {
  tab = open_tab("/")
  count_at(tab, "Jay")
  flag(tab, "Jay", "blue")
  tab.click("Ask the guide")
  tab.reload()
  expect notebook(tab) == ["9 stops left", "The foot", "Jay"]
  expect texts(tab, ".flags li") == ["Jay", "Blue?", "Red?"]

  flag(tab, "Jay", "blue")
  win(tab)
  tab.reload()
  expect texts(tab, "#verdict, .year") == ["You found every outcrop!", "Year 700"]
  expect texts(tab, ".effort")[0].starts_with("You made 1 stop, and asked the guide once.")
}

test "two tabs on one game share its stops and flags" {
  (one, other) = (open_tab("/"), open_tab("/"))
  count_at(one, "Jay")
  count_at(other, "Owl")
  flag(one, "Elk", "red")
  wait(1s)
  for tab in [one, other] {
    expect notebook(tab) == ["8 stops left", "The foot", "Jay", "Owl"]
    expect texts(tab, ".flags .planted") == ["Elk"]
  }
}

test "a link opens its own puzzle, and leaves another game as it was" {
  tab = open_tab("/")
  count_at(tab, "Jay")
  linked = open_tab("/?glacier=12&level=stroll")
  expect texts(linked, ".flags li") == ["Blue?", "Red?"] and how_many(linked, ".tag") == 1
  count_at(linked, "Owl")
  tab.reload()
  expect notebook(tab) == ["9 stops left", "The foot", "Jay"]
  expect open_tab("/").address() == "/?glacier=12&level=stroll"
}

test "a broken link or journal gives the first game" {
  link = each("/?glacier=0", "/?glacier=ice", "/?glacier=100000", "/?glacier=9&level=sprint")
  tab = open_with(address: link, saved: journal_of([`{"puzzle": {"number": 0}}`]))
  expect tab.address() == "/?glacier=9&level=trek"
  expect texts(tab, ".stops strong") == ["10 stops left"]
}

// puzzles.tests records many more deals, but not by way of the page.
test "a link opens the outcrops that it always did" {
  set_time_limit(120s)
  (query, valleys) = each(
    ("glacier=9&level=stroll", "Echo Hare"),
    ("glacier=9&level=survey", "Crow Echo Ibex Owl Yarrow"),
    ("glacier=48262&level=trek", "Alder Crow Pika"),
    ("glacier=99999", "Cairn Elk Quartz"),
  )
  tab = open_tab("/?{query}")
  reveal_early(tab)
  expect texts(tab, ".sources .link").join(" ") == valleys
}

test "a game that the first version saved opens as it was left" {
  journal =
    `{"games": [{"puzzle": {"number": 9, "level": "stroll"}, "stops": [11, 40], "times_asked": 2,`
      + `"flags": [null, null, null, null, null, null, null, "red"], "is_over": false}]}`
  tab = open_with(saved: journal)
  expect notebook(tab) == ["7 stops left", "The foot", "Hare", "Ibex to Kite"]
  expect texts(tab, ".log .blue strong") == ["1%", "20%", "0%"]
  expect texts(tab, ".flags li") == ["Blue?", "Echo"]

  flag(tab, "Hare", "blue")
  tab.click("Reveal the outcrops")
  expect texts(tab, "#verdict") == ["You found every outcrop!"]
  expect texts(tab, ".effort")
    == ["You made 2 stops, and asked the guide 2 times. Alone, she’d have made 3."]
}

test "a tab that missed the end of a game can't reopen it" {
  set_time_limit(120s)
  tab = open_tab("/")
  pick(tab, "Jay")
  behind_its_back(tab, other => win(other))
  tab.click(each("Flag red", "Count stones here", "Ask the guide"))
  expect texts(tab, "#verdict") == ["You found every outcrop!"] and how_many(tab, ".fan") == 0
  tab.reload()
  expect texts(tab, "#verdict") == ["You found every outcrop!"]
  expect texts(tab, ".effort")[0].starts_with("You made 0 stops, with no help.")
}

test "a tab that missed the end of a game can't change its score" {
  tab = open_tab("/")
  behind_its_back(tab, other => win(other))
  tab.click("Reveal the outcrops")
  expect not tab.is_visible("Reveal anyway")
  tab.reload()
  expect texts(tab, "#verdict") == ["You found every outcrop!"]
}

test "a tab that missed a count doesn't give its stop back" {
  tab = open_tab("/")
  pick(tab, "Jay")
  behind_its_back(tab, other => count_at(other, "Owl"))
  tab.click("Count stones here")
  tab.reload()
  expect notebook(tab) == ["8 stops left", "The foot", "Owl", "Jay"]
}

test "a tab that missed another game's moves takes them up when it sets out for that game" {
  tab = open_tab("/")
  behind_its_back(tab, other => {
    other.visit("/?glacier=9&level=stroll")
    count_at(other, "Owl")
  })

  set_out(tab, "9", "Stroll")
  expect notebook(tab) == ["8 stops left", "The foot", "Owl"]
}

// Browsers don't lock their storage, so another tab's save may carry an older copy of this game.
test "a count isn't rubbed out by a save that crossed it" {
  tab = open_tab("/")
  count_at(tab, "Owl")
  older = tab.stored(:local, "journal")
  count_at(tab, "Jay")
  tab.store(:local, "journal", older)
  wait(1s)
  expect notebook(tab) == ["8 stops left", "The foot", "Owl", "Jay"]
}

test "a finished game isn't reopened by a save that crossed its end" {
  tab = open_tab("/")
  tab.set_frame_rate(1)
  count_at(tab, "Owl")
  older = tab.stored(:local, "journal")
  win(tab)
  tab.store(:local, "journal", older)
  wait(1s)
  tab.reload()
  expect texts(tab, "#verdict") == ["You found every outcrop!"]
}

test "whichever older copy of a game is saved over it, its counts, questions and end come back" {
  set_time_limit(120s)
  tab = open_tab("/")
  tab.set_frame_rate(1)
  set_out(tab, "9", "Trek")
  var copies = List<Text?>()
  for move in ["Owl", "ask", "Elk", "ask", "win"] {
    copies.push(tab.stored(:local, "journal"))
    match move {
      "ask" => tab.click("Ask the guide")
      "win" => win(tab)
      else => count_at(tab, move)
    }

    panel = ".stops strong, .log td, .saying, #verdict, .effort"
    (shown, latest) = (texts(tab, panel), tab.stored(:local, "journal"))
    for older in copies {
      tab.store(:local, "journal", older)
      wait(10ms)
      expect texts(tab, panel) == shown and tab.stored(:local, "journal") == latest
    }
  }
}

test "two tabs that count at the same moment both end up with both counts" {
  set_time_limit(120s)
  (one, other) = (open_tab("/"), open_tab("/", browser: "other"))
  count_at(one, "Owl")
  count_at(other, "Jay")

  // The other's save lands last. It then hears whatever this tab saves in answer.
  one.store(:local, "journal", other.stored(:local, "journal"))
  wait(1s)
  other.store(:local, "journal", one.stored(:local, "journal"))
  wait(1s)
  expect other.stored(:local, "journal") == one.stored(:local, "journal")
  for tab in [one, other] {
    expect notebook(tab) == ["8 stops left", "The foot", "Jay", "Owl"]
  }
}

test "a tab that missed a flag being taken back asks before it reveals" {
  tab = open_tab("/")
  plant_all(tab)
  behind_its_back(tab, other => flag(other, "Jay", "blue"))
  tab.click("Reveal the outcrops")
  expect texts(tab, "#verdict") == [] and tab.is_visible("You still have 1 flag to plant.")
}

test "each button does the same in a tab that missed some moves as in the one that made them" {
  set_time_limit(120s)
  tabs = ["frozen", "awake"].map(name => open_tab("/", browser: name))
  for tab in tabs {
    tab.set_frame_rate(1)
    plant_all(tab)
  }

  (frozen, awake) = (tabs[0], tabs[1])
  flag(awake, "Vole", "red")
  awake.click("Ask the guide")
  count_at(awake, "Owl")
  pick(awake, "Jay")
  miss_save(frozen, awake)

  button = each("Flag blue", "Count stones here", "Ask the guide", "Reveal the outcrops")
  for tab in tabs { tab.click(button) }
  expect frozen.screen() == awake.screen()
  expect frozen.stored(:local, "journal") == awake.stored(:local, "journal")
}

test "a game is saved as just its moves, in the text that it always was" {
  tab = open_tab("/")
  count_at(tab, "Jay")
  flag(tab, "Aster", "red")
  cross_off(tab, "Elk", "blue")
  tab.click("Ask the guide")
  expect tab.stored(:local, "journal")
    == `{"games":[{"puzzle":{"number":9,"level":"trek"},"stops":[13],"flags":[null,"red"`
      + ",null".repeat(28)
      + `],"crosses":[[8,"blue"]],"times_asked":1,"counts_when_asked":2,"is_over":false}]}`
}

test "saved moves that the rules refuse are passed over without a word" {
  journal = `{"games":[{"puzzle":{"number":9,"level":"trek"},"stops":[13,13,58,99,-1,19],`
    + `"flags":["blue","blue","blue"],"crosses":[[0,"blue"],[4,"red"],[8,"blue"],[30,"blue"]]}]}`
  tab = open_with(saved: journal)
  expect notebook(tab) == ["8 stops left", "The foot", "Jay", "Owl"] and messages(tab) == []
  expect valleys_with(tab, ".pennant") == ["Alder", "Aster"]
  expect valleys_with(tab, ".cross") == ["Elk"]
}
