// What a tab does on finding that its game is no longer saved.
import test_tabs { BrowserTab, open_blank_tab, open_tab }
import ./playing { count, count_at, cross_off, flag, notebook, set_out, valleys_with }

with test_tabs

// Each tab here has a browser of its own, so that the test chooses which saves it hears of.
fn second_tab(first: BrowserTab, address: Str = "/", browser: Str = "second") -> BrowserTab {
  tab = open_blank_tab(browser: browser)
  tab.store(:local, "journal", first.stored(:local, "journal"))
  tab.visit(address)
  tab
}

// A tab that's frozen, or in the back/forward cache, doesn't hear what another has saved.
fn sleep_through(tab: BrowserTab, other: BrowserTab) {
  tab.store(:local, "journal", other.stored(:local, "journal"), is_heard: false)
}

test "crosses that were undone stay gone, though their game was left while a tab slept" {
  first = open_tab("/")
  cross_off(first, "The foot", "blue")
  second = second_tab(first)
  expect count(second, ".cross") == 30
  first.click("Undo")
  set_out(first, "12", "Trek")
  sleep_through(second, first)

  count_at(second, "Owl")
  second.reload()
  expect count(second, ".cross") == 0 and notebook(second) == ["9 stops left", "The foot", "Owl"]
}

test "a flag that was taken back stays gone from the page that Back returns to" {
  tab = open_tab("/")
  flag(tab, "Jay", "blue")
  later = second_tab(tab, address: "/?glacier=9&level=trek&from=mail")
  flag(later, "Jay", "blue")
  set_out(later, "12", "Trek")
  sleep_through(tab, later)

  count_at(tab, "Owl")
  tab.reload()
  expect count(tab, ".pennant") == 0 and notebook(tab) == ["9 stops left", "The foot", "Owl"]
}

test "a game with a count keeps its flag when storage is cleared" {
  tab = open_tab("/")
  count_at(tab, "Jay")
  flag(tab, "Jay", "blue")
  tab.store(:local, "journal", none, is_heard: each(true, false))
  count_at(tab, "Owl")
  tab.reload()
  expect notebook(tab) == ["8 stops left", "The foot", "Jay", "Owl"]
  expect valleys_with(tab, ".pennant") == ["Jay"]
}

test "a flag that couldn't be saved stands, though another tab saves without it" {
  tab = open_tab("/")
  tab.set_storage_full(true)
  flag(tab, "Jay", "blue")
  tab.set_storage_full(false)
  set_out(open_tab("/"), "12", "Trek")
  count_at(tab, "Owl")
  tab.reload()
  expect notebook(tab)[0] == "9 stops left" and valleys_with(tab, ".pennant") == ["Jay"]
}
