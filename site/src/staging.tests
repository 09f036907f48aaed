// How the page tests set up a tab and its storage.
import test_tabs { BrowserTab, open_blank_tab }

// What's left out is as `open_tab` would have it. Tabs in one `browser` share their storage.
pub fn open_with(
  address: Str = "/",
  saved: Str? = none,
  window: (Int, Int)? = none,
  has_touch: Bool = false,
  is_motion_reduced: Bool = false,
  browser: Str = "tab",
) -> BrowserTab {
  tab = open_blank_tab(browser: browser)
  if saved is some(text) { tab.store(:local, "journal", text) }
  if window is some((width, height)) { tab.resize(width, height) }
  if has_touch { tab.add_touch_screen() }
  if is_motion_reduced { tab.set_reduced_motion(true) }
  tab.visit(address)
  tab
}

// The saved text that holds these games.
pub fn journal_of(games: [Str]) -> Text { `{"games": [` + games.join(", ") + "]}" }

// A second tab that starts from what the first has saved. It has a browser of its own, so the test
// chooses which saves each one hears of.
pub fn second_tab(first: BrowserTab, address: Str = "/") -> BrowserTab {
  open_with(address: address, saved: first.stored(:local, "journal"), browser: "second")
}

// What the other tab has saved reaches this one's storage unheard, as it does when a tab is frozen
// or in the back/forward cache.
pub fn miss_save(tab: BrowserTab, other: BrowserTab) {
  tab.store(:local, "journal", other.stored(:local, "journal"), is_heard: false)
}

// Plays `steps` in a second tab, whose saves this one misses.
pub fn behind_its_back(tab: BrowserTab, steps: fn(BrowserTab)) {
  other = second_tab(tab)
  steps(other)
  miss_save(tab, other)
  other.close()
}
