import test_tabs { BrowserTab, open_tab, wait }
import ./playing { count_at, texts }

with test_tabs

const warning = "Your changes couldn't be saved on this device."

fn notebook(tab: BrowserTab) -> List<Text> { texts(tab, ".stops strong, .log td .link") }

// Owl is saved, and Jay isn't. There's room again afterward.
fn one_count_unsaved() -> BrowserTab {
  tab = open_tab("/")
  count_at(tab, "Owl")
  tab.set_storage_full(true)
  count_at(tab, "Jay")
  expect tab.is_visible(warning)
  tab.set_storage_full(false)
  tab
}

test "a count that failed to save is saved by the next move, beside another tab's game" {
  tab = one_count_unsaved()
  count_at(open_tab("/?glacier=12&level=stroll"), "Owl")
  count_at(tab, "Elk")
  count_at(tab, "Vole")
  tab.reload()
  expect notebook(tab) == ["6 stops left", "The foot", "Owl", "Jay", "Elk", "Vole"]
  tab.visit("/?glacier=12&level=stroll")
  expect notebook(tab) == ["8 stops left", "The foot", "Owl"]
}

test "a count that failed to save comes together with another tab's in the same game" {
  (tab, other) = (one_count_unsaved(), open_tab("/"))
  count_at(other, "Elk")
  count_at(tab, "Vole")
  wait(1s)
  for it in [tab, other] {
    expect notebook(it) == ["6 stops left", "The foot", "Owl", "Elk", "Jay", "Vole"]
    it.reload()
    expect notebook(it) == ["6 stops left", "The foot", "Owl", "Elk", "Jay", "Vole"]
  }
}
