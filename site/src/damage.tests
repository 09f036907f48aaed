import test_tabs { BrowserTab, open_blank_tab, open_tab }
import ./playing { count_at, messages, notebook }

with test_tabs

const jay_on_9 = `{"puzzle": {"number": 9, "level": "trek"}, "stops": [13]}`
const glacier_0 = `{"puzzle": {"number": 0, "level": "trek"}, "stops": [3]}`
const owl_on_12 = `{"puzzle": {"number": 12, "level": "stroll"}, "stops": [19]}`

fn journal_of(games: [Str]) -> Text { `{"games": [` + games.join(", ") + "]}" }

fn open_with(journal: Str) -> BrowserTab {
  tab = open_blank_tab()
  tab.store(:local, "journal", journal)
  tab.visit("/")
  tab
}

test "only the game that can't be read is lost, and the page says so until a move is made" {
  tab = open_with(journal_of([jay_on_9, glacier_0, owl_on_12]))
  expect tab.address() == "/?glacier=12&level=stroll"
  expect notebook(tab) == ["8 stops left", "The foot", "Owl"]
  expect messages(tab) == ["A saved game couldn’t be read."]

  count_at(tab, "Elk")
  tab.reload()
  expect messages(tab) == []
  tab.visit("/?glacier=9&level=trek")
  expect notebook(tab) == ["9 stops left", "The foot", "Jay"]
}

test "the page says when nothing can be made out, but not when nothing is saved" {
  expect messages(open_tab("/", browser: "new")) == []
  tab = open_with(`{{{`)
  expect tab.address() == "/?glacier=9&level=trek" and notebook(tab)[0] == "10 stops left"
  expect messages(tab) == ["Your saved games couldn’t be read."]
}
