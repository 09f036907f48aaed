// What the page does when some of the saved text can't be read.
import test_tabs { BrowserTab, css, open_tab, wait }
import ./playing { count_at, messages, notebook, reveal_early, set_out }
import ./staging { journal_of, open_with }

with test_tabs

const jay_on_9 = `{"puzzle": {"number": 9, "level": "trek"}, "stops": [13]}`
const glacier_0 = `{"puzzle": {"number": 0, "level": "trek"}, "stops": [3]}`
const owl_on_12 = `{"puzzle": {"number": 12, "level": "stroll"}, "stops": [19]}`

test "only the game that can't be read is lost, and the page says so until a move and a reload" {
  tab = open_with(saved: journal_of([jay_on_9, glacier_0, owl_on_12]))
  expect tab.address() == "/?glacier=12&level=stroll"
  expect notebook(tab) == ["8 stops left", "The foot", "Owl"]
  expect messages(tab) == ["A saved game couldn’t be read."]

  count_at(tab, "Elk")
  tab.reload()
  expect messages(tab) == []
  tab.visit("/?glacier=9&level=trek")
  expect notebook(tab) == ["9 stops left", "The foot", "Jay"]
}

test "the page says when nothing can be made out, but not when nothing is saved" {
  expect messages(open_tab("/", browser: "new")) == []
  tab = open_with(saved: `{{{`)
  expect tab.address() == "/?glacier=9&level=trek" and notebook(tab)[0] == "10 stops left"
  expect messages(tab) == ["Your saved games couldn’t be read."]
}

// This one is finished, and has every kind of move in it.
const ended_on_35 = `{"puzzle": {"number": 35, "level": "stroll"}, "stops": [4, 40],`
  + `"flags": [null, "red"], "times_asked": 2, "is_over": true}`

test "whatever is wrong with some games, and wherever they are, the rest are as if alone" {
  set_time_limit(120s)
  (place, damaged): (Int, List<Str>) = each(
    (0, [`null`, `7`, `"game"`, `[]`, `{}`]),
    (1, [`{"puzzle": {"number": 100000, "level": "trek"}}`, `{"puzzle": {"number": 5}}`]),
    (2, [`{"puzzle": {"number": 5, "level": "sprint"}}`]),
    (3, [`{"puzzle": {"number": 12, "level": "stroll"}, "stops": ["Elk"]}`]),
    (0, [`{"puzzle": {"number": 9, "level": "trek"}, "flags": ["green"]}`]),
    (1, [`{"puzzle": {"number": 5, "level": "trek"}, "times_asked": -1}`]),
    (2, [`{"puzzle": {"number": 5, "level": "trek"}, "times_asked": 1e999}`]),
    (3, [`{"puzzle": {"number": 5, "level": "trek"}, "is_over": 1, "is_over": 2}`]),
    (0, [`{"puzzle": {"number": 5x, "level": "trek"}}`]),
    (1, [`{"puzzle": {"number": 5, "lev`, glacier_0]),
    (3, [`{"puzzle": {"number": 5, "level": "trek"}, "stops": [3,`]),
  )
  good: List<Str> = [ended_on_35, jay_on_9, owl_on_12]
  alone = open_with(saved: journal_of(good), browser: "other")
  tab = open_with(saved: journal_of(good[..place] + damaged + good[place..]))
  games = if damaged.size == 1 { "A saved game" } else { "{damaged.size} saved games" }
  expect messages(tab) == ["{games} couldn’t be read."] and messages(alone) == []

  for it in [tab, alone] { count_at(it, "Elk") }
  expect notebook(tab) == notebook(alone)
  expect tab.stored(:local, "journal") == alone.stored(:local, "journal")
}

test "a lost game's message stays through play, until it's dismissed or the puzzle changes" {
  tab = open_with(saved: journal_of([glacier_0]))
  wait(10m)
  count_at(tab, "Elk")
  set_out(tab, "9", "Trek")
  expect messages(tab) == ["A saved game couldn’t be read."]
  if each(true, false) { tab.click("Dismiss") } else { set_out(tab, "9", "Stroll") }
  expect messages(tab) == []
}

test "a dismissed message doesn't come back with each move, even if those can't be saved" {
  tab = open_with(saved: journal_of([jay_on_9, glacier_0]))
  tab.set_storage_full(true)
  tab.click("Dismiss")
  expect tab.is_focused("The foot")
  count_at(tab, "Elk")
  expect not tab.is_visible("A saved game couldn’t be read.")
  tab.reload()
  expect messages(tab) == ["A saved game couldn’t be read."]
}

test "damage that's done while the page is open is told of too, and the game goes on" {
  tab = open_with(saved: journal_of([owl_on_12, jay_on_9]))
  (journal, words, backup) = each(
    (journal_of([owl_on_12, glacier_0]), "A saved game couldn’t be read.", "replaced"),
    (`{{{`, "Your saved games couldn’t be read.", "unread"),
  )
  tab.store(:local, "journal", journal)
  count_at(tab, "Elk")
  expect messages(tab) == [words] and tab.stored(:local, "journal.{backup}") == journal
  tab.reload()
  expect messages(tab) == [] and notebook(tab) == ["8 stops left", "The foot", "Jay", "Elk"]
  tab.visit("/?glacier=12&level=stroll")
  expect notebook(tab) == ["8 stops left", "The foot", "Owl"]
}

test "a repeated question saves over the damage too, so the message has gone after a reload" {
  asked = `{"puzzle": {"number": 9, "level": "trek"}, "times_asked": 1, "counts_when_asked": 1}`
  tab = open_with(saved: journal_of([glacier_0, asked]))
  tab.click("Ask the guide")
  expect messages(tab) == ["A saved game couldn’t be read."]
  tab.reload()
  expect messages(tab) == []
}

// Only a real browser has room for some things and not for others.
test "a damaged game that's too big to copy doesn't stop the others being saved" {
  set_time_limit(120s)
  tab = open_with(saved: journal_of([jay_on_9, "\"{"x".repeat(3_000_000)}\""]))
  expect tab.bounding_box(css(".message")).height > 0.0
  count_at(tab, "Elk")
  tab.reload()
  expect messages(tab) == [] and notebook(tab) == ["8 stops left", "The foot", "Jay", "Elk"]
}

// Counts Jay on glacier 9 and Owl on glacier 12, and then misspells the first such key that's
// saved.
fn misspelled(key: Str, is_revealed: Bool = false) -> BrowserTab {
  tab = open_tab("/")
  tab.set_frame_rate(1)
  count_at(tab, "Jay")
  if is_revealed { reveal_early(tab) }
  set_out(tab, "12", "Trek")
  count_at(tab, "Owl")
  (before, after) = (tab.stored(:local, "journal") else "").cut_text(key)
  rest = after else panic("that key is saved")
  open_with(saved: "{before}{key[..key.size - 1]}z{rest}", browser: "later")
}

test "games that are whole open as they were left, though their list's name is misspelled" {
  tab = misspelled("games")
  for (glacier, place) in [(12, "Owl"), (9, "Jay")] {
    tab.visit("/?glacier={glacier}&level=trek")
    expect notebook(tab) == ["9 stops left", "The foot", place] and messages(tab) == []
  }

  count_at(tab, "Elk")
  tab.reload()
  expect notebook(tab) == ["8 stops left", "The foot", "Jay", "Elk"]
  tab.visit("/?glacier=12&level=trek")
  expect notebook(tab) == ["9 stops left", "The foot", "Owl"]
}

test "a game with a misspelled key is lost alone, and the page says so" {
  key = each("stops", "is_over")
  tab = misspelled(key, is_revealed: key == "is_over")
  tab.visit("/?glacier=9&level=trek")
  expect notebook(tab) == ["10 stops left", "The foot"]
  expect messages(tab) == ["A saved game couldn’t be read."]
  tab.visit("/?glacier=12&level=trek")
  expect notebook(tab) == ["9 stops left", "The foot", "Owl"]
}

test "a game that only lacks keys, or only has an extra one, opens without a word" {
  rest = each(
    "",
    `,"flags":[],"crosses":[],"times_asked":0,"counts_when_asked":0,"is_over":false,"note":1`,
  )
  tab = open_with(
    saved: `{"games":[{"puzzle":{"number":9,"level":"trek"},"stops":[13]` + rest + "}]}"
  )
  expect notebook(tab) == ["9 stops left", "The foot", "Jay"] and messages(tab) == []
}

test "the next save leaves out a game with a misspelled key, even if it adds no move" {
  saved = open_tab("/", browser: "earlier")
  set_out(saved, "9", "Trek")
  journal = (saved.stored(:local, "journal") else "").replace("is_over", "is_ovez")
  tab = open_with(saved: journal)
  expect messages(tab) == ["A saved game couldn’t be read."]
  set_out(tab, "9", "Trek")
  tab.reload()
  expect messages(tab) == [] and tab.stored(:local, "journal.replaced") == journal
}
