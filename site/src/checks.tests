// The lines that check the flags against the counts, in the kit and in the verdict.
import test_tabs { BrowserTab, open_tab }
import ./playing { count_at, flag, pick, reveal_early, texts, win }

with test_tabs

// The lines that a screen reader announces as they change.
fn lines(tab: BrowserTab) -> List<Text> { texts(tab, ".kit [role=status] .fit") }

fn move_blue(tab: BrowserTab, from: Str, to: Str) {
  flag(tab, from, "blue")
  expect lines(tab) == []
  flag(tab, to, "blue")
}

test "a color's line follows its flags, and the verdict explains each miss" {
  tab = open_tab("/")
  for place in ["Lark to Yarrow", "Jay"] { count_at(tab, place) }
  flag(tab, "Jay", "blue")
  expect lines(tab) == []
  flag(tab, "Tarn", "blue")
  expect lines(tab) == ["Blue fits every count."]
  move_blue(tab, "Tarn", "Vole")
  expect lines(tab) == ["Blue fails at Lark to Yarrow."]
  move_blue(tab, "Vole", "Wolf")
  expect lines(tab) == ["Blue fails at the foot."]
  move_blue(tab, "Wolf", "Tarn")
  flag(tab, "Wolf", "red")
  expect lines(tab) == ["Blue fits every count.", "Red fails at Lark to Yarrow."]

  tab.click("Reveal the outcrops")
  for _ in 0..2 {
    expect texts(tab, "#verdict, .fit") == [
      "You found 1 of 3 outcrops",
      "Blue fitted every count, but so did the truth.",
      "Red fails at Lark to Yarrow.",
    ]
    tab.reload()
  }
}

test "a line follows the counts, which the same sizes have to give" {
  tab = open_tab("/")
  for valley in ["Lark", "Lynx"] { flag(tab, valley, "blue") }
  expect lines(tab) == ["Blue fits every count."]

  // 24 + 32 would give the foot's count and 6 + 32 this one, but no sizes give both.
  count_at(tab, "Lark to Yarrow")
  expect lines(tab) == ["Blue fails at Lark to Yarrow."]
}

test "the verdict has no line for a color that was found, or that had a flag in hand" {
  (won, early) = (open_tab("/"), open_tab("/", browser: "other"))
  win(won)
  expect texts(won, "#verdict, .fit") == ["You found every outcrop!"]

  flag(early, "Owl", "blue")
  flag(early, "Vole", "red")
  reveal_early(early)
  expect texts(early, "#verdict, .fit") == ["You found 1 of 3 outcrops"]
}

test "a flag on the other color's outcrop is a miss" {
  tab = open_tab("/")
  for valley in ["Jay", "Vole"] { flag(tab, valley, "blue") }
  flag(tab, "Yarrow", "red")
  tab.click("Reveal the outcrops")
  expect texts(tab, ".fit") == [
    "Blue fitted every count, but so did the truth.",
    "Red fitted every count, but so did the truth.",
  ]
}

test "the kit's hint goes with a color's last flag, and Reveal turns gold with the last of all" {
  tab = open_tab("/")
  hint = "Plant all of a color’s flags, and they’re checked against your counts."
  flag(tab, "Jay", "blue")
  expect tab.is_visible(hint)
  flag(tab, "Vole", "red")
  expect not tab.is_visible(hint) and texts(tab, ".reveal.ready") == []
  flag(tab, "Tarn", "blue")
  expect texts(tab, ".reveal.ready") == ["Reveal the outcrops"]
  pick(tab, "Owl")
  expect texts(tab, ".stuck")
    == ["No blue or red flags left. To move one, take it back from its valley."]
}
