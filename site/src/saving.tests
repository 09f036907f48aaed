import test_tabs { open_blank_tab, open_tab, wait }
import ./playing { count, count_at, flag, texts, win }

with test_tabs

test "a game is still there after a reload" {
  tab = open_tab("/")
  count_at(tab, "Jay")
  flag(tab, "Jay", "blue")
  tab.click("Ask the guide")
  tab.reload()
  expect texts(tab, ".stops strong") == ["9 stops left"]
  expect texts(tab, ".log td .link") == ["The foot", "Jay"]
  expect texts(tab, ".flags li") == ["Jay", "Blue?", "Red?"]

  flag(tab, "Jay", "blue")
  win(tab)
  tab.reload()
  expect texts(tab, "#verdict, .year") == ["You found every outcrop!", "Year 700"]
  expect texts(tab, ".effort")[0].starts_with("You made 1 stop, and asked the guide once.")
}

test "two tabs on one game share its stops and flags" {
  (one, other) = (open_tab("/"), open_tab("/"))
  count_at(one, "Jay")
  count_at(other, "Owl")
  flag(one, "Elk", "red")
  wait(1s)
  for tab in [one, other] {
    expect texts(tab, ".log td .link") == ["The foot", "Jay", "Owl"]
    expect texts(tab, ".flags .planted") == ["Elk"]
  }
}

test "a link opens its own puzzle, and leaves another game as it was" {
  tab = open_tab("/")
  count_at(tab, "Jay")
  linked = open_tab("/?glacier=12&level=stroll")
  expect texts(linked, ".flags li") == ["Blue?", "Red?"] and count(linked, ".tag") == 1
  count_at(linked, "Owl")
  tab.reload()
  expect texts(tab, ".log td .link") == ["The foot", "Jay"]
  expect open_tab("/").address() == "/?glacier=12&level=stroll"
}

test "a broken link or journal gives the first game" {
  tab = open_blank_tab()
  tab.store(:local, "journal", `{"games": [{"puzzle": {"number": 0}}]}`)
  tab.visit(each("/?glacier=0", "/?glacier=ice", "/?glacier=100000", "/?glacier=9&level=sprint"))
  expect tab.address() == "/?glacier=9&level=trek"
  expect texts(tab, ".stops strong") == ["10 stops left"]
}

// puzzles.tests records many more deals, but not by way of the page.
test "a link opens the outcrops that it always did" {
  set_time_limit(120s)
  (query, valleys) = each(
    ("glacier=9&level=stroll", "Echo Hare"),
    ("glacier=9&level=survey", "Crow Echo Ibex Owl Yarrow"),
    ("glacier=48262&level=trek", "Alder Crow Pika"),
    ("glacier=99999", "Cairn Elk Quartz"),
  )
  tab = open_tab("/?{query}")
  tab.click("Reveal the outcrops")
  tab.click("Reveal anyway")
  expect texts(tab, ".sources .link").join(" ") == valleys
}

test "a game that the first version saved opens as it was left" {
  tab = open_blank_tab()
  tab.store(
    :local,
    "journal",
    `{"games": [{"puzzle": {"number": 9, "level": "stroll"}, "stops": [11, 40], "times_asked": 2,`
      + `"flags": [null, null, null, null, null, null, null, "red"], "is_over": false}]}`,
  )
  tab.visit("/")
  expect texts(tab, ".log td .link") == ["The foot", "Hare", "Ibex to Kite"]
  expect texts(tab, ".log .blue strong") == ["1%", "20%", "0%"]
  expect texts(tab, ".stops strong, .flags li") == ["7 stops left", "Blue?", "Echo"]

  flag(tab, "Hare", "blue")
  tab.click("Reveal the outcrops")
  expect texts(tab, "#verdict") == ["You found every outcrop!"]
  expect texts(tab, ".effort")
    == ["You made 2 stops, and asked the guide 2 times. Alone, she’d have made 3."]
}
