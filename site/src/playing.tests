// Steps that the page tests share. They play the first game, which is glacier 9's trek. There Jay
// sheds 15 blue stones of its 30, Yarrow 40 blue of its 50, and Vole 14 red of its 70.
import test_tabs { BrowserTab, css }

pub fn pick(tab: BrowserTab, place: Str) { tab.click(css(".marker[aria-label='{place}']")) }

pub fn count_at(tab: BrowserTab, place: Str) {
  pick(tab, place)
  tab.click("Count stones here")
}

pub fn texts(tab: BrowserTab, selector: Str) -> List<Text> { tab.texts(css(selector)) }

pub fn count(tab: BrowserTab, selector: Str) -> Int { tab.count(css(selector)) }
