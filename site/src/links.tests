import test_tabs { BrowserTab, css, open_tab, wait }
import ./masthead { Copier }
import ./playing { count_at, messages, notebook, set_out }
import ./staging { open_with }

with test_tabs

fn no_puzzle(opened: Str) -> Text { "That link names no puzzle, so this is glacier {opened}." }

fn after_owl_on_12() -> BrowserTab {
  tab = open_tab("/?glacier=12&level=stroll")
  count_at(tab, "Owl")
  tab
}

test "a broken link says what it opened, and is put right" {
  set_time_limit(120s)
  tab = after_owl_on_12()
  for link in ["/?glacier=100000&level=survey", "/?glacier=ice", "/?level=survey"] {
    tab.visit(link)
    expect messages(tab) == [no_puzzle("12’s stroll")]
    expect notebook(tab) == ["8 stops left", "The foot", "Owl"]
  }

  tab.visit("/?glacier=9&level=survey.")
  expect messages(tab) == [no_puzzle("9’s trek")] and notebook(tab)[0] == "10 stops left"
  tab.reload()
  expect messages(tab) == [] and tab.address() == "/?glacier=9&level=trek"
}

test "capitals, a missing level and other parts of the address don't break a link" {
  (link, stops) =
    each(("/?glacier=9&level=Survey", 12), ("/?glacier=9", 10), ("/?glacier=9&from=mail", 10))
  tab = open_tab(link)
  expect notebook(tab)[0] == "{stops} stops left" and messages(tab) == []
}

// Each part of an address comes with what a friend would take it to mean, or "?" if it's broken.
const glaciers: List<(Text, Text)> = [
  ("", ""),
  ("glacier=1", "1"),
  ("glacier=099999", "99999"),
  ("glacier=0", "?"),
  ("glacier=9.", "?"),
  ("glacier=", "?"),
  ("glacier=99999999999999999999", "?"),
]

const levels: List<(Text, Text)> = [
  ("", ""),
  ("level=stroll", "stroll"),
  ("level=sTROLL", "stroll"),
  ("level=stroll%20", "?"),
  ("level=", "?"),
]

test "an address opens the puzzle that it names, or else the page says which it opened" {
  set_time_limit(120s)
  (glacier_part, number) = glaciers[each(0..glaciers.size)]
  tab = after_owl_on_12()
  for (level_part, level) in levels {
    tab.visit("/?{level_part}&from=mail&{glacier_part}")
    (opened, is_broken) = match (number, level) {
      ("", "") => ("12’s stroll", false)
      ("" | "?", _) => ("12’s stroll", true)
      (_, "" | "?") => ("{number}’s trek", level == "?")
      else => ("{number}’s {level}", false)
    }

    expect tab.address() == "/?glacier={opened.replace("’s ", "&level=")}"
    expect messages(tab) == if is_broken { [no_puzzle(opened)] } else { [] }
  }
}

test "the message stays through time and play, until it's dismissed or the puzzle changes" {
  tab = open_tab("/?glacier")
  wait(10m)
  count_at(tab, "Elk")
  set_out(tab, "9", "Trek")
  expect messages(tab) == [no_puzzle("9’s trek")]
  if each(true, false) { tab.click("Dismiss") } else { set_out(tab, "12", "Trek") }
  expect messages(tab) == []
}

test "two messages cover nothing, even on a phone, and each is dismissed by itself" {
  set_time_limit(120s)
  window = each((320, 568), (375, 740), (1280, 800))
  tab = open_with(address: "/?glacier=99999&level=survey.", saved: `{{{`, window: window)
  expect messages(tab) == ["Your saved games couldn’t be read.", no_puzzle("99999’s trek")]

  parts = [".masthead", ".message:nth-of-type(1)", ".message:nth-of-type(2)", ".chart"]
  boxes = parts.map(part => tab.bounding_box(css(part)))
  for at in 1..boxes.size { expect boxes[at - 1].y + boxes[at - 1].height <= boxes[at].y }
  expect not boxes.any(box => box.overlaps(tab.bounding_box(css(".panel"))))
  expect not tab.overflows_horizontally(css("html"))

  tab.click(css(".message:nth-of-type(1) button"))
  expect messages(tab) == [no_puzzle("99999’s trek")]
}

test "Copy link says that the link is copied" {
  tab = open_tab("/")
  tab.click("Copy link")
  expect tab.is_visible("Link copied. It opens this puzzle, without your counts.")
}

type RefusingCopier {}

RefusingCopier is Copier {
  fn copy_text(self, _text: Str) -> Copier.copy_text { :refused }
}

test "Copy link says if the browser refuses" with Copier = RefusingCopier {} {
  tab = open_tab("/")
  tab.click("Copy link")
  expect tab.is_visible("This browser wouldn’t copy it. Share the page’s address instead.")
}
