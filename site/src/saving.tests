import test_tabs { open_blank_tab, open_tab, wait }
import ./playing { count, count_at, flag, texts, win }

with test_tabs

test "a game is still there after a reload" {
  tab = open_tab("/")
  count_at(tab, "Jay")
  flag(tab, "Jay", "blue")
  tab.click("Ask the guide")
  tab.reload()
  expect texts(tab, ".stops strong") == ["9 stops left"]
  expect texts(tab, ".log td .link") == ["The foot", "Jay"]
  expect texts(tab, ".flags li") == ["Jay", "Blue?", "Red?"]

  flag(tab, "Jay", "blue")
  win(tab)
  tab.reload()
  expect texts(tab, "#verdict, .year") == ["You found every outcrop!", "Year 700"]
  expect texts(tab, ".effort")[0].starts_with("You made 1 stop, and asked the guide once.")
}

test "two tabs on one game share its stops and flags" {
  (one, other) = (open_tab("/"), open_tab("/"))
  count_at(one, "Jay")
  count_at(other, "Owl")
  flag(one, "Elk", "red")
  wait(1s)
  for tab in [one, other] {
    expect texts(tab, ".log td .link") == ["The foot", "Jay", "Owl"]
    expect texts(tab, ".flags .planted") == ["Elk"]
  }
}

test "a link opens its own puzzle, and leaves another game as it was" {
  tab = open_tab("/")
  count_at(tab, "Jay")
  linked = open_tab("/?glacier=12&level=stroll")
  expect texts(linked, ".flags li") == ["Blue?", "Red?"] and count(linked, ".tag") == 1
  count_at(linked, "Owl")
  tab.reload()
  expect texts(tab, ".log td .link") == ["The foot", "Jay"]
  expect open_tab("/").address() == "/?glacier=12&level=stroll"
}

test "a broken link or journal gives the first game" {
  tab = open_blank_tab()
  tab.store(:local, "journal", `{"games": [{"puzzle": {"number": 0}}]}`)
  tab.visit(each("/?glacier=0", "/?glacier=ice", "/?glacier=100000", "/?glacier=9&level=sprint"))
  expect tab.address() == "/?glacier=9&level=trek"
  expect texts(tab, ".stops strong") == ["10 stops left"]
}
