// A tab that missed another's save takes it up before it makes a move of its own.
import test_tabs { open_tab }
import ./playing {
  count_at, cross_off, crossed, flag, how_many, notebook, pick, plant_all, reveal_early, set_out,
  texts, valleys_with, win,
}
import ./staging { behind_its_back, miss_save }

with test_tabs

test "a tab that missed a count doesn't give its stop back" {
  tab = open_tab("/")
  pick(tab, "Jay")
  behind_its_back(tab, other => count_at(other, "Owl"))
  tab.click("Count stones here")
  tab.reload()
  expect notebook(tab) == ["8 stops left", "The foot", "Owl", "Jay"]
}

test "a tab that missed another game's moves takes them up when it sets out for that game" {
  tab = open_tab("/")
  behind_its_back(tab, other => {
    other.visit("/?glacier=9&level=stroll")
    count_at(other, "Owl")
  })

  set_out(tab, "9", "Stroll")
  expect notebook(tab) == ["8 stops left", "The foot", "Owl"]
}

test "a tab that missed a flag being taken back asks before it reveals" {
  tab = open_tab("/")
  plant_all(tab)
  behind_its_back(tab, other => flag(other, "Jay", "blue"))
  tab.click("Reveal the outcrops")
  expect texts(tab, "#verdict") == [] and tab.is_visible("You still have 1 flag to plant.")
}

test "moves that a tab missed aren't part of its next press, and aren't lost by its Undo" {
  tab = open_tab("/")
  behind_its_back(tab, other => cross_off(other, "Jay", "blue"))
  cross_off(tab, "Ibex to Kite", "blue")
  behind_its_back(tab, other => flag(other, "Vole", "red"))
  tab.click("Undo")
  tab.reload()
  expect crossed(tab, "blue") == ["Jay"] and valleys_with(tab, ".pennant.red") == ["Vole"]
}

test "a tab that missed the end of a game can't reopen it" {
  set_time_limit(120s)
  tab = open_tab("/")
  pick(tab, "Jay")
  behind_its_back(tab, other => win(other))
  tab.click(each("Flag red", "Count stones here", "Ask the guide"))
  expect texts(tab, "#verdict") == ["You found every outcrop!"] and how_many(tab, ".fan") == 0
  tab.reload()
  expect texts(tab, "#verdict") == ["You found every outcrop!"]
  expect texts(tab, ".effort")[0].starts_with("You made 0 stops, with no help.")
}

test "a tab that missed the end of a game can't change its score" {
  tab = open_tab("/")
  behind_its_back(tab, other => win(other))
  tab.click("Reveal the outcrops")
  expect not tab.is_visible("Reveal anyway")
  tab.reload()
  expect texts(tab, "#verdict") == ["You found every outcrop!"]
}

test "a tab that missed the end of a game can't undo anything in it" {
  tab = open_tab("/")
  flag(tab, "Jay", "blue")
  behind_its_back(tab, other => reveal_early(other))
  saved = tab.stored(:local, "journal")
  tab.click("Undo")
  expect texts(tab, "#verdict") == ["You found 1 of 3 outcrops"] and not tab.is_visible("Undo")
  expect tab.stored(:local, "journal") == saved
}

test "each button does the same in a tab that missed some moves as in the one that made them" {
  set_time_limit(120s)
  tabs = ["frozen", "awake"].map(name => open_tab("/", browser: name))
  for tab in tabs {
    tab.set_frame_rate(1)
    plant_all(tab)
  }

  (frozen, awake) = (tabs[0], tabs[1])
  flag(awake, "Vole", "red")
  awake.click("Ask the guide")
  count_at(awake, "Owl")
  pick(awake, "Jay")
  miss_save(frozen, awake)

  button = each("Flag blue", "Count stones here", "Ask the guide", "Reveal the outcrops")
  for tab in tabs { tab.click(button) }
  expect frozen.screen() == awake.screen()
  expect frozen.stored(:local, "journal") == awake.stored(:local, "journal")
}
