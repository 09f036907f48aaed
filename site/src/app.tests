// One game from its first count to its verdict: counts, flags, the reveal and the notebook.
import test_tabs { css, open_tab }
import ./playing { count_at, flag, how_many, pick, reveal_early, texts, win }

with test_tabs

test "the page opens on the count at the foot" {
  tab = open_tab("/")
  expect texts(tab, ".place h2, .about")
    == ["The foot", "Carries 1,780 stones a century, from 30 valleys."]

  // 55 of 1,780 is 3.1%, and 14 is 0.8%.
  expect texts(tab, ".reading dd") == ["4%", "54–71 stones", "1%", "1–17 stones", "95%"]
  expect texts(tab, ".stops strong") == ["10 stops left"]
  expect (how_many(tab, ".marker"), how_many(tab, ".head"), how_many(tab, ".tag")) == (59, 30, 1)
  expect texts(tab, "#place-13 text") == ["30", "Jay"]
  expect texts(tab, ".supply").sum(supply => supply.to_int() else 0) == 1780
}

test "looking at a place is free, and tints the ice that flows to it" {
  tab = open_tab("/")
  pick(tab, "Vole to Yarrow")
  expect how_many(tab, ".selected path") == 3 and how_many(tab, ".tray .unseen") == 100
  pick(tab, "Jay")
  expect texts(tab, ".about")
    == ["Sheds 30 stones a century. An outcrop would color 6, 15 or 24 of them."]
  expect texts(tab, ".stops strong") == ["10 stops left"]
}

test "the pointer previews a place, and a click picks it" {
  set_time_limit(120s)
  tab = open_tab("/")
  tab.hover(css("#place-40"))
  expect how_many(tab, ".hovered path") == 3 and texts(tab, ".place h2") == ["The foot"]
  for (id, name) in [(40, "Ibex to Kite"), (0, "Alder"), (58, "The foot")] {
    tab.click(css("#place-{id}"))
    expect texts(tab, ".place h2") == [name]
  }
}

test "a count shows in the tray, in words and on the map, and can't be paid for twice" {
  tab = open_tab("/")
  count_at(tab, "Vole to Yarrow")

  // 40 of 150 is 26.7%, and 14 is 9.3%.
  expect texts(tab, ".reading dd") == ["27%", "40 stones", "10%", "14–15 stones", "63%"]
  expect [".blue", ".red", ".gray"].map(kind => how_many(tab, ".tray {kind}")) == [27, 10, 63]
  expect texts(tab, "#place-52 .share text") == ["27%", "10%"]
  expect texts(tab, ".stops strong") == ["9 stops left"] and how_many(tab, ".pips .spent") == 1
  expect not tab.is_visible("Count stones here")
}

test "a tag gives each share in its own color" {
  tab = open_tab("/")
  for place in ["Vole to Yarrow", "Vole", "Yarrow", "Wolf"] { count_at(tab, place) }

  tags = [52, 26, 28, 27].map(reach => {
    [".blue", ".red", ".absent"].map(kind => texts(tab, "#place-{reach} .share{kind}").join(""))
  })

  expect tags == [["27%", "10%", ""], ["", "20%", ""], ["80%", "", ""], ["", "", "0%"]]
}

test "a count with none of a color clears the valleys above it of that color" {
  tab = open_tab("/")
  count_at(tab, "Ibex to Kite")
  expect texts(tab, ".reading dd") == ["8%", "14–15 stones", "0%", "none upstream", "92%"]

  // Cairn, Dove and Kite would shed at least 18, which is too many for red, and for blue here.
  expect (how_many(tab, ".arc.blue"), how_many(tab, ".arc.red")) == (29, 25)
  count_at(tab, "Birch to Crow")
  expect texts(tab, ".cleared .name") == ["Birch", "Cairn", "Crow", "Kite"]
}

test "the stops run out" {
  tab = open_tab("/")
  for valley in texts(tab, ".head .name")[..10] { count_at(tab, valley) }

  pick(tab, "Jay")
  expect tab.is_disabled("No stops left") and texts(tab, ".stops strong") == ["0 stops left"]
}

test "flags can be planted, changed and taken back, but there are only so many" {
  tab = open_tab("/")
  expect texts(tab, ".flags li") == ["Blue?", "Blue?", "Red?"]
  expect not tab.is_visible("Flag blue")
  flag(tab, "Owl", "red")
  flag(tab, "Elk", "blue")
  expect texts(tab, ".flags li") == ["Elk", "Blue?", "Owl"]
  expect how_many(tab, "#place-8 .pennant.blue") == 1
    and how_many(tab, "#place-19 .pennant.red") == 1
  expect tab.is_disabled("Flag red")
  expect texts(tab, ".stuck") == ["No red flags left. To move one, take it back from its valley."]

  tab.click("Red flag in Owl")
  tab.click("Flag blue")
  flag(tab, "Elk", "blue")
  expect texts(tab, ".flags li") == ["Owl", "Blue?", "Red?"] and how_many(tab, ".pennant") == 1
}

test "the right flags win, and only then does the map show the outcrops" {
  tab = open_tab("/")
  count_at(tab, "Jay")
  expect texts(tab, "#place-13 .share.blue") == ["50%"]
  expect how_many(tab, ".outcrop") == 0 and how_many(tab, ".true-load") == 0
  win(tab)
  expect tab.is_focused(css("#verdict")) and texts(tab, "#verdict") == ["You found every outcrop!"]
  expect texts(tab, ".effort") == ["You made 1 stop, with no help. The guide would have made 7."]
  expect texts(tab, ".sources small")
    == ["fair blue, 15 a century", "small red, 14 a century", "rich blue, 40 a century"]
  expect how_many(tab, "#place-13 .outcrop.blue, #place-26 .outcrop.red, #place-28 .outcrop.blue")
    == 3
  expect how_many(tab, ".outcrop") == 3

  // A richer outcrop is drawn larger.
  sizes = [26, 13, 28].map(valley => {
    scale = tab.attribute(css("#place-{valley} .outcrop"), "transform") else ""
    scale.replace("scale(", "").replace(")", "").to_float() else panic("an outcrop has a scale")
  })

  expect sizes[0] < sizes[1] < sizes[2]
  pick(tab, "Owl")
  expect not tab.is_visible("Count stones here") and not tab.is_visible("Flag blue")
}

test "a flag of the wrong color misses" {
  tab = open_tab("/")
  flag(tab, "Jay", "blue")
  flag(tab, "Vole", "blue")
  flag(tab, "Yarrow", "red")
  tab.click("Reveal the outcrops")
  expect texts(tab, "#verdict") == ["You found 1 of 3 outcrops"]
  expect texts(tab, ".sources .link") == ["Jay", "Vole", "Yarrow"]
  expect texts(tab, ".sources .badge") == ["Found", "Missed", "Missed"]
  expect how_many(tab, ".pennant.wrong") == 2
}

test "revealing with flags in hand asks first" {
  tab = open_tab("/")
  flag(tab, "Owl", "red")
  tab.click("Reveal the outcrops")
  expect tab.is_visible("You still have 2 flags to plant.")
  tab.click("Keep looking")
  expect how_many(tab, ".outcrop") == 0
  reveal_early(tab)
  expect texts(tab, "#verdict") == ["The outcrops got away"]
}

test "afterward, each junction shows how its true load adds up" {
  tab = open_tab("/")
  win(tab)
  pick(tab, "Dove to Yarrow")

  // Dove to Kite carries 550 stones, and Lark to Yarrow 740.
  expect texts(tab, ".true-load dd") == ["15 + 40 = 55", "0 + 14 = 14", "535 + 686 = 1,221"]
  expect texts(tab, ".inlets") == ["The sums add Dove to Kite + Lark to Yarrow."]
  pick(tab, "Yarrow")
  expect texts(tab, ".true-load dd") == ["40", "0", "10"] and how_many(tab, ".tray .blue") == 80
}

test "the notebook lists each count, sorts, and leads back to its place" {
  tab = open_tab("/")
  count_at(tab, "Lark to Yarrow")
  count_at(tab, "Jay")

  // Lark to Yarrow has 40 blue and 14 red in 740.
  expect texts(tab, ".log td .link") == ["The foot", "Lark to Yarrow", "Jay"]
  expect texts(tab, ".log .blue") == ["(54–71) 4%", "(38–44) 6%", "(15) 50%"]
  expect texts(tab, ".log .red") == ["(1–17) 1%", "(8–14) 2%", "0%"]

  tab.click("Red")
  expect texts(tab, ".log td .link") == ["Jay", "The foot", "Lark to Yarrow"]
  tab.click("Go to Lark to Yarrow")
  expect texts(tab, ".place h2") == ["Lark to Yarrow"]
}

test "nothing panics under random use" {
  set_time_limit(120s)
  tab = open_tab("/")
  tab.set_frame_rate(1)
  tab.run_random_steps(60)
}
