import test_tabs { BrowserTab, open_tab }
import ./playing { count_at, messages, notebook }

with test_tabs

fn no_puzzle(opened: Str) -> Text { "That link names no puzzle, so this is glacier {opened}." }

fn after_owl_on_12() -> BrowserTab {
  tab = open_tab("/?glacier=12&level=stroll")
  count_at(tab, "Owl")
  tab
}

test "a broken link says what it opened, and is put right" {
  set_time_limit(120s)
  tab = after_owl_on_12()
  for link in ["/?glacier=100000&level=survey", "/?glacier=ice", "/?level=survey"] {
    tab.visit(link)
    expect messages(tab) == [no_puzzle("12’s stroll")]
    expect notebook(tab) == ["8 stops left", "The foot", "Owl"]
  }

  tab.visit("/?glacier=9&level=survey.")
  expect messages(tab) == [no_puzzle("9’s trek")] and notebook(tab)[0] == "10 stops left"
  tab.reload()
  expect messages(tab) == [] and tab.address() == "/?glacier=9&level=trek"
}

test "capitals, a missing level and other parts of the address don't break a link" {
  (link, stops) =
    each(("/?glacier=9&level=Survey", 12), ("/?glacier=9", 10), ("/?glacier=9&from=mail", 10))
  tab = open_tab(link)
  expect notebook(tab)[0] == "{stops} stops left" and messages(tab) == []
}
