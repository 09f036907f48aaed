// Which puzzle an address opens, what the page says of a broken one, and copying it.
import test_tabs { BrowserTab, css, open_tab, wait }
import ./masthead { Copier }
import ./playing { count_at, how_many, messages, notebook, reveal_early, set_out, texts }
import ./staging { journal_of, open_with }

with test_tabs

fn no_puzzle(opened: Str) -> Text { "That link names no puzzle, so this is glacier {opened}." }

fn after_owl_on_12() -> BrowserTab {
  tab = open_tab("/?glacier=12&level=stroll")
  count_at(tab, "Owl")
  tab
}

test "a link opens its own puzzle, and leaves another game as it was" {
  tab = open_tab("/")
  count_at(tab, "Jay")
  linked = open_tab("/?glacier=12&level=stroll")
  expect texts(linked, ".flags li") == ["Blue?", "Red?"] and how_many(linked, ".tag") == 1
  count_at(linked, "Owl")
  tab.reload()
  expect notebook(tab) == ["9 stops left", "The foot", "Jay"]
  expect open_tab("/").address() == "/?glacier=12&level=stroll"
}

// puzzles.tests records many more deals, but not by way of the page.
test "a link opens the outcrops that it always did" {
  set_time_limit(120s)
  (query, valleys) = each(
    ("glacier=9&level=stroll", "Echo Hare"),
    ("glacier=9&level=survey", "Crow Echo Ibex Owl Yarrow"),
    ("glacier=48262&level=trek", "Alder Crow Pika"),
    ("glacier=99999", "Cairn Elk Quartz"),
  )
  tab = open_tab("/?{query}")
  reveal_early(tab)
  expect texts(tab, ".sources .link").join(" ") == valleys
}

test "a broken link says what it opened, and is put right" {
  set_time_limit(120s)
  tab = after_owl_on_12()
  for link in ["/?glacier=100000&level=survey", "/?glacier=ice", "/?level=survey"] {
    tab.visit(link)
    expect messages(tab) == [no_puzzle("12’s stroll")]
    expect notebook(tab) == ["8 stops left", "The foot", "Owl"]
  }

  tab.visit("/?glacier=9&level=survey.")
  expect messages(tab) == [no_puzzle("9’s trek")] and notebook(tab)[0] == "10 stops left"
  tab.reload()
  expect messages(tab) == [] and tab.address() == "/?glacier=9&level=trek"
}

test "a broken link gives the first puzzle when no saved game can be read" {
  link = each("/?glacier=0", "/?glacier=ice", "/?glacier=100000", "/?glacier=9&level=sprint")
  tab = open_with(address: link, saved: journal_of([`{"puzzle": {"number": 0}}`]))
  expect tab.address() == "/?glacier=9&level=trek"
  expect texts(tab, ".stops strong") == ["10 stops left"]
}

test "capitals, a missing level and other parts of the address don't break a link" {
  (link, stops) =
    each(("/?glacier=9&level=Survey", 12), ("/?glacier=9", 10), ("/?glacier=9&from=mail", 10))
  tab = open_tab(link)
  expect notebook(tab)[0] == "{stops} stops left" and messages(tab) == []
}

// Each part of an address comes with what a friend would take it to mean, or "?" if it's broken.
const glaciers: List<(Text, Text)> = [
  ("", ""),
  ("glacier=1", "1"),
  ("glacier=099999", "99999"),
  ("glacier=0", "?"),
  ("glacier=9.", "?"),
  ("glacier=", "?"),
  ("glacier=99999999999999999999", "?"),
]

const levels: List<(Text, Text)> = [
  ("", ""),
  ("level=stroll", "stroll"),
  ("level=sTROLL", "stroll"),
  ("level=stroll%20", "?"),
  ("level=", "?"),
]

test "an address opens the puzzle that it names, or else the page says which it opened" {
  set_time_limit(120s)
  (glacier_part, number) = glaciers[each(0..glaciers.size)]
  tab = after_owl_on_12()
  for (level_part, level) in levels {
    tab.visit("/?{level_part}&from=mail&{glacier_part}")
    (opened, is_broken) = match (number, level) {
      ("", "") => ("12’s stroll", false)
      ("" | "?", _) => ("12’s stroll", true)
      (_, "" | "?") => ("{number}’s trek", level == "?")
      else => ("{number}’s {level}", false)
    }

    expect tab.address() == "/?glacier={opened.replace("’s ", "&level=")}"
    expect messages(tab) == if is_broken { [no_puzzle(opened)] } else { [] }
  }
}

test "a broken link's message stays through play, until it's dismissed or the puzzle changes" {
  tab = open_tab("/?glacier")
  wait(10m)
  count_at(tab, "Elk")
  set_out(tab, "9", "Trek")
  expect messages(tab) == [no_puzzle("9’s trek")]
  if each(true, false) { tab.click("Dismiss") } else { set_out(tab, "12", "Trek") }
  expect messages(tab) == []
}

test "two messages cover nothing, even on a phone, and each is dismissed by itself" {
  set_time_limit(120s)
  window = each((320, 568), (375, 740), (1280, 800))
  tab = open_with(address: "/?glacier=99999&level=survey.", saved: `{{{`, window: window)
  expect messages(tab) == ["Your saved games couldn’t be read.", no_puzzle("99999’s trek")]

  parts = [".masthead", ".message:nth-of-type(1)", ".message:nth-of-type(2)", ".chart"]
  boxes = parts.map(part => tab.bounding_box(css(part)))
  for at in 1..boxes.size { expect boxes[at - 1].y + boxes[at - 1].height <= boxes[at].y }
  expect not boxes.any(box => box.overlaps(tab.bounding_box(css(".panel"))))
  expect not tab.overflows_horizontally(css("html"))

  tab.click(css(".message:nth-of-type(1) button"))
  expect messages(tab) == [no_puzzle("99999’s trek")]
}

test "the address names the puzzle on the page, wherever the history is wound to" {
  set_time_limit(120s)
  tab = open_tab("/?glacier=1&level=stroll")
  for step in [
    "#ask", "2", "#ask", "3", "back", "back", "forward", "reload", "back", "4", "forward",
  ] {
    match step {
      "#ask" => tab.visit("{tab.address()}#ask")
      "back" => tab.back()
      "forward" => tab.forward()
      "reload" => tab.reload()
      else => set_out(tab, step, "Stroll")
    }

    number = texts(tab, ".goal")[0].cut('.').0.replace("Thirty valleys feed glacier ", "")
    expect tab.address().starts_with("/?glacier={number}&level=stroll")
  }
}

test "the copied link opens the same puzzle for a friend" {
  tab = open_tab("/?glacier=12&level=stroll")
  count_at(tab, "Owl")
  tab.click("Copy link")
  expect (tab.copied() else "").starts_with("http")
  expect (tab.copied() else "").ends_with("/?glacier=12&level=stroll")
  friend = open_tab(tab.address(), browser: "friend")
  count_at(friend, "Owl")
  expect texts(friend, ".log td, .supply") == texts(tab, ".log td, .supply")
}

test "after Back, the copied link is still to the puzzle on the page" {
  tab = open_tab("/?glacier=9&level=trek")
  tab.visit("/?glacier=9&level=trek#ask")
  set_out(tab, "12", "Stroll")
  tab.back()
  tab.click("Copy link")
  expect texts(tab, ".goal")[0].starts_with("Thirty valleys feed glacier 12.")
  expect (tab.copied() else "").ends_with("/?glacier=12&level=stroll")
}

test "Copy link says that the link is copied" {
  tab = open_tab("/")
  tab.click("Copy link")
  expect tab.is_visible("Link copied. It opens this puzzle, without your counts.")
}

type RefusingCopier {}

RefusingCopier is Copier {
  fn copy_text(self, _text: Str) -> Copier.copy_text { :refused }
}

test "Copy link says if the browser refuses" with Copier = RefusingCopier {} {
  tab = open_tab("/")
  tab.click("Copy link")
  expect tab.is_visible("This browser wouldn’t copy it. Share the page’s address instead.")
}
