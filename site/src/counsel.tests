// What the guide says and shows.
import test_tabs { css, open_tab }
import ./playing { count_at, flag, how_many, spot_of, texts, win }

with test_tabs

test "following the guide finds every outcrop" {
  tab = open_tab("/")
  for _ in 0..7 {
    tab.click("Ask the guide")
    place = texts(tab, ".place h2")[0]
    expect texts(tab, ".saying")[0].starts_with("{place} should tell us the most.")
    expect tab.attribute(css("#beacon"), "transform") == "translate({spot_of(tab, place)})"
    tab.click("Count stones here")

    // Her advice was about the old notebook, so it goes.
    expect how_many(tab, ".saying, .fan, .beacon") == 0
  }

  tab.click("Ask the guide")
  expect texts(tab, ".saying")
    == ["Only one answer fits your counts: blue in Jay and Yarrow; red in Vole."]
  expect how_many(tab, ".fan") == 3 and how_many(tab, ".fan.red[data-valley=Vole]") == 1
  win(tab)
  expect texts(tab, ".effort")
    == ["You made 7 stops, and asked the guide 8 times. Alone, she’d have made 7."]
  expect how_many(tab, ".fan") == 0 and not tab.is_visible("Ask the guide")
}

test "the guide's odds are the ones that the counts leave" {
  tab = open_tab("/")
  for place in ["Yarrow", "Vole", "Ibex and Jay"] { count_at(tab, place) }

  // 15% of Ibex and Jay's 100 is exactly 15. Ibex can't shed that, with 14, 35 or 56.
  tab.click("Ask the guide")
  expect texts(tab, ".saying")[0].starts_with("Only one answer")

  other = open_tab("/", browser: "other")
  for place in ["Yarrow", "Vole", "Ibex to Kite"] { count_at(other, place) }

  // 8% of 190 is 14 or 15, which is a small outcrop in Ibex or a fair one in Jay.
  other.click("Ask the guide")
  expect texts(other, ".saying")[0]
    .ends_with("Blue is about 50% likely there, and red is ruled out.")
  expect how_many(other, ".fan.blue") == 3 and how_many(other, ".fan[data-valley=Kite]") == 0
  for (valley, radius) in [("Yarrow", 45), ("Ibex", 36), ("Jay", 36)] {
    fan = other.attribute(css(".fan[data-valley={valley}]"), "transform")
    expect fan == "translate({spot_of(other, valley)}) scale({radius})"
  }
}

test "a valley's blue arc and fan are on its left and its red ones on its right, so all show" {
  tab = open_tab("/")
  tab.click("Ask the guide")
  (color, sweep) = each(("blue", 0), ("red", 1))
  expect tab.attribute(css("#place-26 .arc.{color}"), "d")
    == "M0 -12.5A12.5 12.5 0 0 {sweep} 0 12.5"
  expect tab.attribute(css(".fan.{color}[data-valley=Vole]"), "d") == "M0 -1A1 1 0 0 {sweep} 0 1Z"
}

test "the guide pays no heed to flags, and asking twice counts once" {
  tab = open_tab("/")
  tab.click("Ask the guide")
  said = texts(tab, ".saying")
  flag(tab, "Jay", "blue")
  tab.click("Ask the guide")
  expect texts(tab, ".saying") == said
  flag(tab, "Jay", "blue")
  win(tab)
  expect texts(tab, ".effort")
    == ["You made 0 stops, and asked the guide once. Alone, she’d have made 7."]
}

test "with no stops left, the guide can only guess" {
  tab = open_tab("/")
  for valley in texts(tab, ".head .name")[..10] { count_at(tab, valley) }
  tab.click("Ask the guide")
  expect texts(tab, ".saying")[0].starts_with("With no stops left, I’d guess blue in ")
  expect how_many(tab, ".beacon") == 0 and texts(tab, ".place h2") == ["Fox"]
}

fn last_guess(number: Int, places: Str) -> Text {
  tab = open_tab("/?glacier={number}&level=trek")
  for place in places.split_text(", ") { count_at(tab, place) }
  tab.click("Ask the guide")
  texts(tab, ".saying")[0]
}

test "her last guess doesn't put two outcrops in one valley" {
  set_time_limit(120s)
  places = "Echo to Fox, Gale, Quartz to Zephyr, Yarrow and Zephyr, Sedge, Lark, Yarrow, "
    + "Ibex to Owl, Lynx to Nettle, Lynx"
  expect last_guess(48262, places)
    == "With no stops left, I’d guess blue in Crow and Dove; red in Pika."
}

test "her last guess weighs both colors together" {
  set_time_limit(120s)
  places =
    "Lynx and Moss, Moss, Lark, Nettle, Birch, Alder to Elk, Alder and Aster, Zephyr, Jay, Gale"

  // Blue fits Fox and Kite in 3 ways, and Ibex and Kite too. But red fits Fox in 2 ways, and every
  // other valley in 1 at most.
  expect last_guess(90, places)
    == "With no stops left, I’d guess blue in Ibex and Kite; red in Fox."
}

test "her odds allow for the valley that the other color needs" {
  tab = open_tab("/?glacier=35&level=stroll")
  for place in ["Kite to Raven", "Alder to Cairn"] { count_at(tab, place) }

  // Blue fits three valleys, and red fits two of those, one of which is Aster. That makes four
  // answers, and blue is in Aster in just one.
  tab.click("Ask the guide")
  expect texts(tab, ".saying") == [
    "Aster should tell us the most. Blue is about 25% likely there, and red is about 50% likely.",
  ]
}

test "the first hint goes with the first stop, and the line about fans once she's sure" {
  tab = open_tab("/")
  about_fans = "The wider a valley’s fan, the more she suspects it."
  tab.click("Ask the guide")
  expect tab.is_visible("Where to begin?") and tab.is_visible(about_fans)
  count_at(tab, "Yarrow")
  expect not tab.is_visible("Where to begin?")

  for place in ["Vole", "Ibex and Jay"] { count_at(tab, place) }
  tab.click("Ask the guide")
  expect texts(tab, ".saying")
    == ["Only one answer fits your counts: blue in Jay and Yarrow; red in Vole."]
  expect not tab.is_visible(about_fans)
}
