// Undo: its button, its key, and what it leaves of another tab's marks.
import test_tabs { BrowserTab, css, open_tab, wait }
import ./playing {
  count_at, cross_off, crossed, flag, how_many, pick, reveal_early, set_out, texts, valleys_with,
  win,
}

with test_tabs

const alder_to_crow: List<Text> = ["Alder", "Aster", "Bear", "Birch", "Cairn", "Crow"]

// Presses the button, and returns the place that's then selected.
fn undo(tab: BrowserTab) -> Text {
  tab.click("Undo")
  texts(tab, ".place h2")[0]
}

fn flagged(tab: BrowserTab, color: Str) -> List<Text> { valleys_with(tab, ".pennant.{color}") }

// Each fan's place and shape, by valley and color.
fn fans(tab: BrowserTab) -> List<(Text?, Text?)> {
  var found = List<(Text?, Text?)>()
  for color in ["blue", "red"] {
    for valley in valleys_with(tab, ".arc.{color}") {
      fan = css(".fan.{color}[data-valley={valley}]")
      if tab.count(fan) == 0 { continue }
      found.push((tab.attribute(fan, "transform"), tab.attribute(fan, "d")))
    }
  }

  found
}

test "Undo takes back a stray Cross off, leaves the crosses before it, and selects its place" {
  tab = open_tab("/")
  expect tab.is_disabled("Undo")
  cross_off(tab, "Alder to Crow", "blue")
  expect crossed(tab, "blue") == alder_to_crow
  cross_off(tab, "The foot", "blue")
  expect crossed(tab, "blue").size == 30
  pick(tab, "Jay")
  expect undo(tab) == "The foot" and crossed(tab, "blue") == alder_to_crow
  expect undo(tab) == "Alder to Crow" and how_many(tab, ".cross") == 0 and tab.is_disabled("Undo")
}

test "Undo brings back a flag that was replaced, and a cross that a flag rubbed out" {
  tab = open_tab("/")
  cross_off(tab, "Jay", "blue")
  for color in ["blue", "red"] { flag(tab, "Jay", color) }
  expect flagged(tab, "red") == ["Jay"] and how_many(tab, ".cross") == 0
  expect texts(tab, ".fit") == ["Red fits every count."]

  tab.click("Undo")
  expect flagged(tab, "blue") == ["Jay"] and how_many(tab, ".cross, .fit") == 0
  expect texts(tab, ".flags li") == ["Jay", "Blue?", "Red?"]
  tab.click("Undo")
  expect how_many(tab, ".pennant") == 0 and crossed(tab, "blue") == ["Jay"]
}

test "the flags' lines follow Undo" {
  tab = open_tab("/")
  for place in ["Lark to Yarrow", "Jay"] { count_at(tab, place) }
  for valley in ["Jay", "Tarn", "Tarn", "Vole"] { flag(tab, valley, "blue") }
  expect texts(tab, ".fit") == ["Blue fails at Lark to Yarrow."]
  expect undo(tab) == "Vole" and undo(tab) == "Tarn" and flagged(tab, "blue") == ["Jay", "Tarn"]
  expect texts(tab, ".stops strong, .fit") == ["8 stops left", "Blue fits every count."]
}

test "Undo is free, and leaves the guide's words and fans up" {
  tab = open_tab("/")
  flag(tab, "Tarn", "blue")
  tab.click("Ask the guide")
  shown = fans(tab)
  expect undo(tab) == "Tarn" and how_many(tab, ".pennant") == 0
  expect texts(tab, ".saying") == [
    "Lark to Yarrow should tell us the most. Blue is about 72% likely there, and red is about 55% likely.",
  ]
  expect fans(tab) == shown and how_many(tab, ".fan") == shown.size > 0

  reveal_early(tab)
  expect texts(tab, ".effort")[0].starts_with("You made 0 stops, and asked the guide once.")
}

test "Undo goes back past a count, which stays, and puts no cross where the arc has gone" {
  tab = open_tab("/")
  for _ in 0..2 { cross_off(tab, "Ibex to Kite", "blue") }
  cross_off(tab, "Kite", "blue")
  count_at(tab, "Kite")
  expect undo(tab) == "Kite" and how_many(tab, ".cross") == 0
  expect undo(tab) == "Ibex to Kite" and crossed(tab, "blue") == ["Ibex", "Jay"]
  tab.reload()
  expect crossed(tab, "blue") == ["Ibex", "Jay"] and texts(tab, ".stops strong") == ["9 stops left"]
}

test "what Undo does is saved and shared, but the presses are this tab's until it's reloaded" {
  (tab, other) = (open_tab("/"), open_tab("/"))
  flag(tab, "Vole", "red")
  cross_off(tab, "The foot", "blue")
  tab.click("Undo")
  wait(1s)
  for it in [tab, other] {
    expect flagged(it, "red") == ["Vole"] and how_many(it, ".cross") == 0
  }

  expect tab.is_enabled("Undo") and other.is_disabled("Undo")
  tab.reload()
  expect flagged(tab, "red") == ["Vole"]
    and how_many(tab, ".cross") == 0
    and tab.is_disabled("Undo")
}

test "setting out for the puzzle that's open keeps the presses, and another level drops them" {
  tab = open_tab("/")
  for valley in ["Jay", "Tarn"] { flag(tab, valley, "blue") }
  set_out(tab, "9", "Trek")
  expect undo(tab) == "Tarn" and flagged(tab, "blue") == ["Jay"]
  set_out(tab, "9", "Stroll")
  expect tab.is_disabled("Undo")
}

test "two tabs that play by turns each take back just their own presses" {
  (one, other) = (open_tab("/"), open_tab("/"))
  cross_off(one, "Alder to Crow", "blue")
  cross_off(other, "Ibex to Kite", "blue")
  flag(one, "Jay", "blue")
  flag(other, "Vole", "red")
  count_at(other, "Owl")
  expect undo(one) == "Jay" and undo(one) == "Alder to Crow" and one.is_disabled("Undo")
  wait(1s)
  for tab in [one, other] {
    expect crossed(tab, "blue") == ["Ibex", "Jay", "Kite"]
    expect texts(tab, ".stops strong, .flags .planted") == ["9 stops left", "Vole"]
  }

  expect undo(other) == "Vole" and undo(other) == "Ibex to Kite"
  wait(1s)
  for tab in [one, other] { expect how_many(tab, ".pennant, .cross") == 0 }
}

test "Undo plants no flag that another tab has used, and the place's card says why" {
  (tab, other) = (open_tab("/"), open_tab("/"))
  for _ in 0..2 { flag(tab, "Wolf", "red") }
  flag(other, "Vole", "red")
  expect undo(tab) == "Wolf" and flagged(tab, "red") == ["Vole"]
  expect tab.has_text(css(".stuck"), "No red flags left.")
}

test "the key brings back crosses that were rubbed out, once for each time that it's pressed" {
  tab = open_tab("/")
  key = each("ctrl+z", "meta+z")
  for place in ["Alder to Crow", "The foot", "The foot"] { cross_off(tab, place, "blue") }
  for other in ["z", "ctrl+shift+z", "ctrl+y"] { tab.press(other) }
  expect how_many(tab, ".cross") == 0
  tab.press(key)
  expect crossed(tab, "blue").size == 30
  tab.press(key)
  expect crossed(tab, "blue") == alder_to_crow
  flag(tab, "Jay", "blue")
  for _ in 0..2 { tab.press(key) }
  expect how_many(tab, ".pennant, .cross") == 0
}

test "a key that changed nothing isn't a press to take back" {
  tab = open_tab("/")
  for valley in ["Jay", "Tarn"] { flag(tab, valley, "blue") }
  for (place, key) in [("Wolf", "b"), ("The foot", "r"), ("Kite", "shift+r")] {
    pick(tab, place)
    tab.press(key)
  }

  tab.click("How to play")
  expect tab.has_text(css("dialog"), "Undo takes back your latest press of Flag or Cross off")
  tab.press("ctrl+z")
  tab.click("Back to the ice")
  expect flagged(tab, "blue") == ["Jay", "Tarn"]
  expect undo(tab) == "Tarn" and flagged(tab, "blue") == ["Jay"]
}

test "presses by key are taken back too, and on the map the focus follows" {
  tab = open_tab("/")
  tab.focus(css("#place-58"))
  for key in ["shift+b", "up", "right", "b", "left", "ctrl+z"] { tab.press(key) }
  expect texts(tab, ".place h2") == ["Zephyr"] and tab.is_focused(css("#place-29"))
  expect how_many(tab, ".pennant") == 0 and crossed(tab, "blue").size == 30
  tab.press("ctrl+z")
  expect how_many(tab, ".cross") == 0 and tab.is_focused(css("#place-58"))
}

test "after setting out for another puzzle, there's nothing to take back in either" {
  tab = open_tab("/")
  flag(tab, "Jay", "blue")
  for number in ["12", "9"] {
    set_out(tab, number, "Trek")
    shown = (tab.screen(), tab.stored(:local, "journal"))
    tab.press("ctrl+z")
    expect tab.is_disabled("Undo") and (tab.screen(), tab.stored(:local, "journal")) == shown
  }

  expect flagged(tab, "blue") == ["Jay"]
}

test "the key undoes nothing once the game is over" {
  tab = open_tab("/")
  win(tab)
  tab.press("ctrl+z")
  expect texts(tab, "#verdict, .place h2") == ["You found every outcrop!", "The foot"]
}

// This takes a test to Chromium, where the focus is the real one.
fn click_at(tab: BrowserTab, target: Str, offset: F64) {
  tab.point_at(target, offset, offset)
  tab.pointer_down()
  tab.pointer_up()
}

test "the key undoes nothing under any dialog, even after a click on its words or behind it" {
  set_time_limit(120s)
  tab = open_tab("/")
  flag(tab, "Jay", "blue")
  for button in ["How to play", "New glacier", "Reveal the outcrops"] {
    tab.click(button)
    tab.press("ctrl+z")
    click_at(tab, css("dialog h2"), 2.0)
    tab.press("ctrl+z")

    // A click behind the question doesn't close it, as it does the others.
    if button == "Reveal the outcrops" {
      click_at(tab, css("dialog"), -20.0)
      tab.press("ctrl+z")
    }

    expect how_many(tab, "dialog") == 1
    tab.press("escape")
    expect how_many(tab, "dialog") == 0 and flagged(tab, "blue") == ["Jay"]
  }

  tab.press("ctrl+z")
  expect flagged(tab, "blue") == []
}

test "the keys still work after Undo has disabled or removed the button that had the focus" {
  set_time_limit(120s)
  tab = open_tab("/")
  cross_off(tab, "The foot", "blue")
  flag(tab, "Jay", "blue")
  for _ in 0..2 { tab.press("ctrl+z") }
  tab.press("shift+r")
  expect how_many(tab, ".pennant, .cross.blue") == 0 and how_many(tab, ".cross.red") > 0

  click_at(tab, "Undo", 5.0)
  expect tab.is_disabled("Undo")
  tab.press("shift+b")
  expect crossed(tab, "blue").size == 30
}
