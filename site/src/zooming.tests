// Zooming the map, and how it follows the selected place.
import test_tabs { BoundingBox, BrowserTab, css, open_tab, wait }
import ./playing { flag, reveal_early, set_out, spot_of, texts, valleys_with }
import ./staging { open_with }

with test_tabs

fn zoomed_in(times: Int) -> BrowserTab {
  tab = open_tab("/")
  tab.set_reduced_motion(true)
  for _ in 0..times { tab.click("Zoom in") }
  tab
}

fn on_touch_screen(width: Int, height: Int, glacier: Int = 9) -> BrowserTab {
  address = "/?glacier={glacier}&level=trek"
  open_with(address: address, window: (width, height), has_touch: true, is_motion_reduced: true)
}

fn is_within(part: BoundingBox, whole: BoundingBox) -> Bool {
  whole.x <= part.x <= whole.x + whole.width - part.width
    and whole.y <= part.y <= whole.y + whole.height - part.height
}

// Whether its whole circle is in the map's frame, and under no button.
fn shows_the_selection(tab: BrowserTab) -> Bool {
  place = tab.bounding_box(css(".marker[aria-pressed=true] .target"))
  is_within(place, tab.bounding_box(css(".zoomable-frame")))
    and not place.overlaps(tab.bounding_box(css(".zoomable-buttons")))
}

// `tap` would look round for a part of the circle that nothing covers.
fn tap_middle(tab: BrowserTab, place: Str) {
  spot = spot_of(tab, place).words().list().filter_map(word => word.to_float())
  tab.finger_down(css(".play"), spot[0], spot[1])
  tab.finger_up()
}

// Pulls the map down by most of its frame, to look higher up the glacier.
fn drag_away(tab: BrowserTab) {
  frame = tab.bounding_box(css(".zoomable-frame"))
  tab.point_at(css(".zoomable-frame"), frame.width / 2.0, frame.height * 0.1)
  tab.pointer_down()
  tab.point_at(css(".zoomable-frame"), frame.width / 2.0, frame.height * 0.9)
  tab.pointer_up()
  wait(1s)
}

// How many times as wide as its frame the map is drawn.
fn scale(tab: BrowserTab) -> F64 {
  (tab.bounding_box(css(".play")).width / tab.bounding_box(css(".zoomable-frame")).width).round_to(
    2
  )
}

test "the arrows don't walk out of a zoomed map" {
  set_time_limit(120s)
  tab = zoomed_in(2)
  tab.focus(css("#place-58"))
  for _ in 0..2 { tab.press("left") }
  expect texts(tab, ".place h2") == ["Alder"] and shows_the_selection(tab)
}

test "however a place is selected, and at any zoom, it's in view" {
  set_time_limit(120s)
  tab = zoomed_in(each(0, 1, 2))
  tab.focus(css("#place-58"))
  for key in ["up", "right", "left", "b", "down", "g", "c", "left", "left", "left"] {
    tab.press(key)
    expect shows_the_selection(tab)
  }

  for button in ["Blue flag in Yarrow", "Go to The foot", "Ask the guide"] {
    tab.click(button)
    expect shows_the_selection(tab)
  }
}

test "the map can be moved off the selected place, and Tab brings it back" {
  set_time_limit(120s)
  tab = zoomed_in(2)
  expect not shows_the_selection(tab)
  tab.press_in(css(".zoomable-frame"), "tab")
  expect tab.is_focused(css("#place-58")) and shows_the_selection(tab)
}

test "on a phone, a tap selects a valley in the map's corner, and the zoom buttons work" {
  set_time_limit(120s)
  (glacier, width) = each((897, 375), (22, 375), (97, 375), (182, 375), (897, 320), (897, 390))
  tab = on_touch_screen(width, 740, glacier: glacier)
  for place in ["Jay", "Zephyr"] { tap_middle(tab, place) }
  tab.tap("Flag blue")
  expect texts(tab, ".place h2") == ["Zephyr"] and valleys_with(tab, ".pennant") == ["Zephyr"]

  scales = ["Zoom in", "Zoom in", "Zoom out", "Show all"].map(button => {
    tab.tap(button)
    scale(tab)
  })

  expect scales == [2.0, 4.0, 2.0, 1.0]
}

test "on a phone, a zoomed map brings Undo's place and the guide's up clear of the buttons" {
  set_time_limit(120s)
  (width, height) = each((375, 740), (390, 844))
  tab = on_touch_screen(width, height)
  flag(tab, "Elk", "red")
  flag(tab, "Yarrow", "blue")
  tab.tap("Zoom in")
  for (button, place) in [("Undo", "Yarrow"), ("Ask the guide", "Lark to Yarrow")] {
    tab.tap("Red flag in Elk")
    tab.tap(button)
    expect texts(tab, ".place h2") == [place] and shows_the_selection(tab)
  }
}

// Each side of each width at which the layout changes, and windows that are short or wide.
const windows: List<(Int, Int)> = [
  (320, 568), (320, 740), (575, 740), (576, 740), (844, 390), (895, 1200), (896, 1200),
  (1024, 500), (1366, 650), (1366, 800), (2560, 1440),
]

// No glacier, zoom or drag can put a place under a button that's outside the frame.
test "in any window, the map's frame has no button over it" {
  set_time_limit(120s)
  tab = on_touch_screen(320, 740)
  for (width, height) in windows {
    tab.resize(width, height)
    frame = tab.bounding_box(css(".zoomable-frame"))
    expect tab.bounding_boxes(css("button")).all(button => not button.overlaps(frame))
    expect tab.bounding_boxes(css(".target")).all(place => is_within(place, frame))
    expect not tab.overflows_horizontally(css("html"))
  }
}

test "every place comes into plain view when it's selected, from whichever side" {
  set_time_limit(120s)
  (width, times) = each((320, 1), (375, 2), (1366, 1))
  tab = on_touch_screen(width, 800, glacier: 897)
  for _ in 0..times { tab.tap("Zoom in") }

  // A stride of 23 goes through all 59, and jumps about the map.
  for step in 0..59 {
    tab.fire_event(css("#place-{step * 23 % 59}"), "click")
    expect shows_the_selection(tab)
  }
}

test "a flag in the kit and Undo show a place that's selected already, and a drag leaves it" {
  set_time_limit(120s)
  tab = on_touch_screen(1366, 800)
  flag(tab, "Alder", "blue")
  for button in ["Zoom in", "Zoom in", "Blue flag in Alder"] { tab.click(button) }
  expect shows_the_selection(tab)
  drag_away(tab)
  expect texts(tab, ".place h2") == ["Alder"] and not shows_the_selection(tab)
  tab.click("Undo")
  expect texts(tab, ".place h2") == ["Alder"] and shows_the_selection(tab)
  expect valleys_with(tab, ".pennant") == [] and scale(tab) == 4.0
}

test "the selected place's name in the notebook shows it" {
  set_time_limit(120s)
  tab = zoomed_in(2)
  tab.click("Go to The foot")
  expect shows_the_selection(tab)
}

test "each way to a place shows it, selected already or not, and leaves the map free to move" {
  set_time_limit(120s)
  tab = zoomed_in(2)

  // That's four presses to undo, and one that leaves a flag for the kit.
  for _ in 0..5 { flag(tab, "Alder", "blue") }
  ways = [
    ("Undo", "Alder"),
    ("ctrl+z", "Alder"),
    ("Blue flag in Alder", "Alder"),
    ("Ask the guide", "Lark to Yarrow"),
    ("g", "Lark to Yarrow"),
    ("Go to The foot", "The foot"),
    ("set out", "The foot"),
    ("reveal", "The foot"),
    ("Yarrow in the verdict", "Yarrow"),
  ]

  for (way, place) in ways {
    for _ in 0..if way == "reveal" { 1 } else { 2 } {
      match way {
        "ctrl+z" | "g" => tab.press(way)
        "set out" => set_out(tab, "9", "Trek")
        "reveal" => reveal_early(tab)
        "Yarrow in the verdict" => tab.click(css(".sources .link", text: "Yarrow"))
        else => tab.click(way)
      }

      expect texts(tab, ".place h2") == [place] and shows_the_selection(tab) and scale(tab) == 4.0
      drag_away(tab)
      expect not shows_the_selection(tab)
    }
  }
}

test "the selected place can be dragged out of view by its own circle" {
  set_time_limit(120s)
  tab = zoomed_in(2)
  tab.click("Go to The foot")
  tab.hover(css("#place-58"))
  tab.pointer_down()
  frame = tab.bounding_box(css(".zoomable-frame"))
  tab.point_at(css(".zoomable-frame"), frame.width / 2.0, frame.height)
  tab.pointer_up()
  wait(1s)
  expect not shows_the_selection(tab)
}

test "another glacier opens with its whole map showing, and its foot selected" {
  set_time_limit(120s)
  tab = zoomed_in(2)
  expect scale(tab) == 4.0
  set_out(tab, "12", "Trek")
  expect scale(tab) == 1.0 and texts(tab, ".place h2") == ["The foot"] and shows_the_selection(tab)
}
