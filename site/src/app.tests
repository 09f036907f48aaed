import test_tabs { css, open_tab }
import ./playing { count, count_at, pick, texts }

with test_tabs

test "the page opens on the count at the foot" {
  tab = open_tab("/")
  expect texts(tab, ".place h2, .about")
    == ["The foot", "Carries 1,780 stones a century, from 30 valleys."]

  // 55 of 1,780 is 3.1%, and 14 is 0.8%.
  expect texts(tab, ".reading dd") == ["4%", "54–71 stones", "1%", "1–17 stones", "95%"]
  expect texts(tab, ".stops strong") == ["10 stops left"]
  expect (count(tab, ".marker"), count(tab, ".head"), count(tab, ".tag")) == (59, 30, 1)
}

test "looking at a place is free, and tints the ice that flows to it" {
  tab = open_tab("/")
  pick(tab, "Vole to Yarrow")
  expect count(tab, ".selected path") == 3 and count(tab, ".tray .unseen") == 100
  pick(tab, "Jay")
  expect texts(tab, ".about")
    == ["Sheds 30 stones a century. An outcrop would color 6, 15 or 24 of them."]
  expect texts(tab, ".stops strong") == ["10 stops left"]
}

test "a count shows in the tray, in words and on the map, and can't be paid for twice" {
  tab = open_tab("/")
  count_at(tab, "Vole to Yarrow")

  // 40 of 150 is 26.7%, and 14 is 9.3%.
  expect texts(tab, ".reading dd") == ["27%", "40 stones", "10%", "14–15 stones", "63%"]
  expect [".blue", ".red", ".gray"].map(kind => count(tab, ".tray {kind}")) == [27, 10, 63]
  expect texts(tab, "#place-52 .share text") == ["27%", "10%"]
  expect texts(tab, ".stops strong") == ["9 stops left"] and count(tab, ".pips .spent") == 1
  expect not tab.is_visible("Count stones here")
}

test "a count with none of a color clears the valleys above it of that color" {
  tab = open_tab("/")
  count_at(tab, "Ibex to Kite")
  expect texts(tab, ".reading dd") == ["8%", "14–15 stones", "0%", "none upstream", "92%"]
  expect (count(tab, ".arc.blue"), count(tab, ".arc.red")) == (30, 27)
  count_at(tab, "Birch to Crow")
  expect texts(tab, ".cleared .name") == ["Birch", "Cairn", "Crow"]
}

test "the stops run out" {
  tab = open_tab("/")
  for valley in 0..10 {
    tab.click(css("#place-{valley}"))
    tab.click("Count stones here")
  }

  pick(tab, "Jay")
  expect tab.is_disabled("No stops left") and texts(tab, ".stops strong") == ["0 stops left"]
}
