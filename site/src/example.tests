// The example in README.md, step by step. If this has to change, so does that.
import test_tabs { open_tab }
import ./playing { count_at, flag, pick, texts }

with test_tabs

test "README.md's example runs as it's shown" {
  tab = open_tab("/?glacier=12&level=stroll")
  expect texts(tab, ".about, .reading .share")
    == ["Carries 1,910 stones a century, from 30 valleys.", "1%", "2%", "97%"]

  count_at(tab, "Owl to Sedge")
  expect texts(tab, ".about") == ["Carries 310 stones a century, from 5 valleys."]
  expect texts(tab, ".reading dd") == ["4%", "10–12 stones", "7%", "19–21 stones", "89%"]
  for (valley, yields) in [
    ("Owl", "8, 20 or 32"),
    ("Pika", "18, 45 or 72"),
    ("Quartz", "18, 45 or 72"),
    ("Raven", "10, 25 or 40"),
    ("Sedge", "8, 20 or 32"),
  ] {
    pick(tab, valley)
    expect texts(tab, ".about")[0].ends_with("An outcrop would color {yields} of them.")
  }

  count_at(tab, "Owl")
  expect texts(tab, ".reading .red dd") == ["50%", "20 stones"]
  flag(tab, "Owl", "red")
  flag(tab, "Raven", "blue")
  expect texts(tab, ".fit") == ["Blue fits every count.", "Red fits every count."]
  tab.click("Reveal the outcrops")
  expect texts(tab, "#verdict, .effort")
    == ["You found every outcrop!", "You made 2 stops, with no help. The guide would have made 3."]
}
