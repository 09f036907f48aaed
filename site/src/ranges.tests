// The ranges and arcs that the sums give.
import test_tabs { BrowserTab, open_tab }
import ./playing { count_at, how_many, pick, ranges_at, reveal_early, texts, valleys_with }

with test_tabs

fn without_red_arc(tab: BrowserTab) -> List<Text> {
  red = valleys_with(tab, ".arc.red")
  texts(tab, ".head .name").filter(valley => not red.has(valley))
}

test "the count at the foot already gives every place a range" {
  tab = open_tab("/")
  expect texts(tab, ".ranges dt") == ["Blue, by the sums", "Red, by the sums"]
  expect ranges_at(tab, "Lark to Yarrow") == ["0–71", "0–17"]
  expect ranges_at(tab, "Vole") == ["none, 14, 35 or 56", "none or 14"]
  expect without_red_arc(tab) == ["Cairn", "Dove", "Kite"] and how_many(tab, ".arc") == 57
  expect texts(tab, ".stops strong") == ["10 stops left"]
}

test "a count narrows the ranges above, beside and below it, but no reading" {
  tab = open_tab("/")
  count_at(tab, "Lark to Yarrow")
  expect ranges_at(tab, "Dove to Kite") == ["0–33", "0–9"]
  expect ranges_at(tab, "The foot") == ["54–71", "8–17"]
  expect texts(tab, ".reading .red dd") == ["1%", "1–17 stones"]
  expect texts(tab, ".log .red") == ["(1–17) 1%", "(8–14) 2%"]
  expect ranges_at(tab, "Vole")[0] == "none, 14 or 35" and how_many(tab, ".arc.red") == 13

  count_at(tab, "Jay")
  expect texts(tab, ".ranges dd") == ["15", "none"]
  expect ["Dove to Kite", "Alder to Crow", "Kite"].map(place => ranges_at(tab, place)[0])
    == ["15–33", "0–18", "none or 18"]
}

test "the sums can settle a valley that hasn't been counted, and go at the reveal" {
  tab = open_tab("/")
  count_at(tab, "Vole and Wolf")
  expect texts(tab, ".ranges dd") == ["none", "14"]
  count_at(tab, "Wolf")
  expect ranges_at(tab, "Vole") == ["none", "14"] and valleys_with(tab, ".arc.red") == ["Vole"]

  reveal_early(tab)
  expect texts(tab, ".effort") == ["You made 2 stops, with no help. The guide would have made 7."]
  pick(tab, "Vole")
  expect how_many(tab, ".ranges, .arc, .fit") == 0
}

test "How to play works a subtraction, and gives the keys for crossing off" {
  tab = open_tab("/")
  tab.click("How to play")
  expect texts(tab, ".worked strong") == ["36 − 18 = 18", "40 − 14 = 26"]
  for color in ["blue", "red"] { expect tab.is_visible("Cross off {color}, or rub it out") }
}
