import test_tabs { BrowserTab, css, open_tab, wait }
import ./playing { texts }

with test_tabs

fn zoomed_in(times: Int) -> BrowserTab {
  tab = open_tab("/")
  tab.set_reduced_motion(true)
  for _ in 0..times { tab.click("Zoom in") }
  tab
}

fn shows_the_selection(tab: BrowserTab) -> Bool {
  frame = tab.bounding_box(css(".chart"))
  place = tab.bounding_box(css(".marker[aria-pressed=true] .ring"))
  frame.x <= place.x <= frame.x + frame.width - place.width
    and frame.y <= place.y <= frame.y + frame.height - place.height
}

test "the arrows don't walk out of a zoomed map" {
  set_time_limit(120s)
  tab = zoomed_in(2)
  tab.focus(css("#place-58"))
  for _ in 0..2 { tab.press("left") }
  expect texts(tab, ".place h2") == ["Alder"] and shows_the_selection(tab)
}
