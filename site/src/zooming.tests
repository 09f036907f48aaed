import test_tabs { BrowserTab, css, open_tab, wait }
import ./playing { texts }

with test_tabs

fn zoomed_in(times: Int) -> BrowserTab {
  tab = open_tab("/")
  tab.set_reduced_motion(true)
  for _ in 0..times { tab.click("Zoom in") }
  tab
}

fn shows_the_selection(tab: BrowserTab) -> Bool {
  frame = tab.bounding_box(css(".chart"))
  place = tab.bounding_box(css(".marker[aria-pressed=true] .ring"))
  frame.x <= place.x <= frame.x + frame.width - place.width
    and frame.y <= place.y <= frame.y + frame.height - place.height
}

test "the arrows don't walk out of a zoomed map" {
  set_time_limit(120s)
  tab = zoomed_in(2)
  tab.focus(css("#place-58"))
  for _ in 0..2 { tab.press("left") }
  expect texts(tab, ".place h2") == ["Alder"] and shows_the_selection(tab)
}

test "however a place is selected, and at any zoom, it's in view" {
  set_time_limit(120s)
  tab = zoomed_in(each(0, 1, 2))
  tab.focus(css("#place-58"))
  for key in ["up", "right", "left", "b", "down", "g", "c", "left", "left", "left"] {
    tab.press(key)
    expect shows_the_selection(tab)
  }

  for button in ["Blue flag in Yarrow", "Go to The foot", "Ask the guide"] {
    tab.click(button)
    expect shows_the_selection(tab)
  }
}

test "the map can be moved off the selected place, and Tab brings it back" {
  set_time_limit(120s)
  tab = zoomed_in(2)
  expect not shows_the_selection(tab)
  tab.press_in(css(".zoomable-frame"), "tab")
  expect tab.is_focused(css("#place-58")) and shows_the_selection(tab)
}
