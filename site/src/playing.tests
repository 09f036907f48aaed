// Steps that the page tests share. They play the first game, which is glacier 9's trek. There Jay
// sheds 15 blue stones of its 30, Yarrow 40 blue of its 50, and Vole 14 red of its 70.
import test_tabs { BrowserTab, css }

// A real click on the map needs Chromium, so only the tests that are about the pointer make one.
pub fn pick(tab: BrowserTab, place: Str) {
  tab.fire_event(css(".marker[aria-label='{place}']"), "click")
}

pub fn count_at(tab: BrowserTab, place: Str) {
  pick(tab, place)
  tab.click("Count stones here")
}

pub fn texts(tab: BrowserTab, selector: Str) -> List<Text> { tab.texts(css(selector)) }

// How many elements match.
pub fn how_many(tab: BrowserTab, selector: Str) -> Int { tab.count(css(selector)) }

// The stops that are left, and then the places that have been counted.
pub fn notebook(tab: BrowserTab) -> List<Text> { texts(tab, ".stops strong, .log td .link") }

// What the sums leave of blue and of red.
pub fn ranges_at(tab: BrowserTab, place: Str) -> List<Text> {
  pick(tab, place)
  texts(tab, ".ranges dd")
}

// The valleys whose markers have some part, from left to right.
pub fn valleys_with(tab: BrowserTab, part: Str) -> List<Text> {
  texts(tab, ".head:has({part}) .name")
}

// What a screen reader would announce at once.
pub fn messages(tab: BrowserTab) -> List<Text> { texts(tab, "[role=alert]") }

// Where a marker is drawn, as "x y".
pub fn spot_of(tab: BrowserTab, place: Str) -> Text {
  transform = tab.attribute(css(".marker[aria-label='{place}']"), "transform") else ""
  transform.replace("translate(", "").replace(")", "")
}

pub fn flag(tab: BrowserTab, valley: Str, color: Str) {
  pick(tab, valley)
  tab.click("Flag {color}")
}

pub fn cross_off(tab: BrowserTab, place: Str, color: Str) {
  pick(tab, place)
  tab.click("Cross off {color}")
}

pub fn crossed(tab: BrowserTab, color: Str) -> List<Text> {
  valleys_with(tab, ".arc.{color}.crossed")
}

pub fn plant_all(tab: BrowserTab) {
  flag(tab, "Yarrow", "blue")
  flag(tab, "Vole", "red")
  flag(tab, "Jay", "blue")
}

pub fn win(tab: BrowserTab) {
  plant_all(tab)
  tab.click("Reveal the outcrops")
}

// Reveals the outcrops with flags still in hand, which the page asks about first.
pub fn reveal_early(tab: BrowserTab) {
  tab.click("Reveal the outcrops")
  tab.click("Reveal anyway")
}

pub fn set_out(tab: BrowserTab, number: Str, level: Str) {
  tab.click("New glacier")
  tab.click(css("dialog strong", text: level))
  tab.type(css("#number"), number)
  tab.click("Set out")
}
