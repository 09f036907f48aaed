// Crossing off.
import test_tabs { css, open_tab }
import ./playing {
  count_at, cross_off, crossed, flag, how_many, pick, ranges_at, set_out, texts, valleys_with, win,
}

with test_tabs

test "crossing off acts on the arcs above a place, and rubs out only when all are crossed" {
  tab = open_tab("/")
  count_at(tab, "Lark to Yarrow")
  flag(tab, "Vole", "red")
  steps: List<(Text, List<Text>, Text)> = [
    ("Tarn to Yarrow", ["Umber", "Wolf", "Yarrow"], "true"),
    ("Wolf", ["Umber", "Yarrow"], "false"),
    ("Tarn to Yarrow", ["Umber", "Wolf", "Yarrow"], "true"),
    ("Tarn to Yarrow", [], "false"),
  ]
  for (place, valleys, is_pressed) in steps {
    cross_off(tab, place, "red")
    expect crossed(tab, "red") == valleys and how_many(tab, ".cross") == valleys.size
    expect tab.attribute("Cross off red", "aria-pressed") == is_pressed
  }

  for valley in ["Tarn", "Vole"] {
    pick(tab, valley)
    expect tab.is_disabled("Cross off red") and tab.is_enabled("Cross off blue")
  }

  expect texts(tab, ".stops strong") == ["9 stops left"]
}

test "a screen reader can tell a crossed arc from an open one and a missing one" {
  tab = open_tab("/")
  cross_off(tab, "Ibex to Kite", "blue")
  expect [13, 14, 15].map(
    valley => tab.attribute(css("#place-{valley}"), "aria-description") else ""
  )
    == [
      "Blue is crossed off. Red is open.",
      "Blue is crossed off. Red is ruled out.",
      "Blue is open. Red is open.",
    ]
}

test "a cross goes when its arc does, and changes no range or line" {
  (tab, plain) = (open_tab("/"), open_tab("/", browser: "plain"))
  for color in ["blue", "red"] { cross_off(tab, "The foot", color) }
  for it in [tab, plain] {
    count_at(it, "Lark to Yarrow")
    flag(it, "Wolf", "red")
  }

  expect crossed(tab, "red") == valleys_with(plain, ".arc.red").filter(it => it != "Wolf")
  expect crossed(tab, "red").size == 12 and texts(tab, ".fit") == texts(plain, ".fit")
  for place in ["Vole", "Dove to Kite"] { expect ranges_at(tab, place) == ranges_at(plain, place) }
}

test "a game of nothing but crosses is saved and shared, and the guide pays them no heed" {
  set_time_limit(120s)
  (tab, plain) = (open_tab("/"), open_tab("/", browser: "plain"))
  cross_off(tab, "The foot", "blue")
  set_out(tab, "12", "Trek")
  expect how_many(tab, ".cross") == 0
  set_out(tab, "9", "Trek")
  tab.reload()
  for it in [tab, open_tab("/")] { expect crossed(it, "blue").size == 30 }

  for it in [tab, plain] { it.click("Ask the guide") }
  expect texts(tab, ".saying") == [
    "Lark to Yarrow should tell us the most. Blue is about 72% likely there, and red is about 55% likely.",
  ]
  expect how_many(tab, ".fan") == how_many(plain, ".fan") > 0
  for color in ["blue", "red"] {
    for valley in valleys_with(plain, ".arc.{color}") {
      fan = ".fan.{color}[data-valley={valley}]"
      if how_many(plain, fan) == 0 { continue }
      expect tab.attribute(css(fan), "transform") == plain.attribute(css(fan), "transform")
    }
  }
}

test "a flag rubs out its cross for good, and crosses cost nothing and go at the reveal" {
  tab = open_tab("/")
  cross_off(tab, "The foot", "blue")
  for _ in 0..2 { flag(tab, "Jay", "blue") }
  expect valleys_with(tab, ".arc.blue:not(.crossed)") == ["Jay"] and crossed(tab, "blue").size == 29
  win(tab)
  expect texts(tab, "#verdict, .effort, .fit")
    == ["You found every outcrop!", "You made 0 stops, with no help. The guide would have made 7."]

  saved = tab.stored(:local, "journal")
  for key in ["shift+b", "shift+r"] { tab.press(key) }
  expect how_many(tab, ".arc, .cross, [aria-description]") == 0
    and not tab.is_visible("Cross off blue")
  expect tab.stored(:local, "journal") == saved
}

test "the keys cross off as the buttons do, and plant no flag" {
  tab = open_tab("/")
  pick(tab, "Ibex to Kite")
  for key in ["shift+b", "shift+r"] { tab.press(key) }
  pick(tab, "Jay")
  tab.press("shift+b")
  expect (crossed(tab, "blue"), crossed(tab, "red")) == (["Ibex", "Kite"], ["Ibex", "Jay"])
  expect how_many(tab, ".pennant") == 0
}
