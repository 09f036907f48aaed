// What fits and stays in view, on a laptop and on a phone.
import test_tabs { BrowserTab, css }
import ./playing { count_at, cross_off, flag, how_many, messages, pick, texts, valleys_with, win }
import ./staging { journal_of, open_with }

with test_tabs

fn shows_whole(tab: BrowserTab, selector: Str, height: F64) -> Bool {
  box = tab.bounding_box(css(selector))
  0.0 <= box.y and box.y + box.height <= height
}

// The panel at its tallest: a survey with every flag out, and both messages up.
fn crowded_laptop() -> BrowserTab {
  survey = `{"puzzle": {"number": 9, "level": "survey"}, "stops": [0,1,2,3,4,6,8,9,10,11,13],`
    + `"flags": ["blue", "blue", "blue", "red", "red"]}`
  tab = open_with(
    address: "/?glacier=0",
    saved: journal_of(["7", survey]),
    window: (1366, 800),
    is_motion_reduced: true,
  )
  expect messages(tab).size == 2 and how_many(tab, ".fit") == 2
  tab
}

test "on a laptop, the selected place's card shows whole, in play and afterward" {
  set_time_limit(120s)
  tab = crowded_laptop()
  is_over = each(false, true)
  if is_over { tab.click("Reveal the outcrops") }
  for place in ["Cairn", "Wolf", "Dove to Yarrow", "Quartz to Sedge", "The foot"] {
    pick(tab, place)
    expect shows_whole(tab, ".place", 800.0) and shows_whole(tab, "h1", 800.0)
  }
}

test "on a laptop, the map stays in view down to the notebook's last line" {
  set_time_limit(120s)
  tab = crowded_laptop()
  count_at(tab, "Wolf")
  tab.click(each("Ask the guide", "Reveal the outcrops"))
  expect not shows_whole(tab, ".log", 800.0)
  tab.scroll_by(css("html"), 0.0, 2000.0)
  expect shows_whole(tab, ".log", 800.0) and shows_whole(tab, ".chart", 800.0)
}

test "a flag's line doesn't move the button that has just been pressed" {
  set_time_limit(120s)
  tab = open_with(window: (1366, 800))
  pick(tab, "Jay")
  before = tab.bounding_box("Flag blue")
  for (valley, color) in [("Vole", "red"), ("Yarrow", "blue"), ("Jay", "blue")] {
    flag(tab, valley, color)
    expect tab.bounding_box("Flag blue") == before
  }
}

test "the page fits a phone, where a tap picks a place and its count is in reach" {
  set_time_limit(120s)
  tab = open_with(window: (375, 740), has_touch: true)
  tab.tap(css("#place-13"))
  button = tab.bounding_box("Count stones here")
  expect button.y + button.height <= 740.0
  tab.tap("Count stones here")
  expect texts(tab, ".reading .share") == ["50%", "0%", "50%"]
  expect not tab.overflows_horizontally(css("html"))
  win(tab)
  expect not tab.overflows_horizontally(css("html"))
}

test "on a phone, ranges, crosses and lines fit, and work by touch" {
  set_time_limit(120s)
  tab = open_with(window: (each(320, 375), 740), has_touch: true)
  tab.tap(css("#place-26"))
  expect texts(tab, ".ranges dd") == ["none, 14, 35 or 56", "none or 14"]
  for button in ["Cross off blue", "Flag red"] { tab.tap(button) }
  expect valleys_with(tab, ".cross.blue") == ["Vole"]
  expect texts(tab, ".fit") == ["Red fits every count."]
  expect shows_whole(tab, ".chart", 740.0) and shows_whole(tab, ".ranges", 740.0)
  for part in ["html", ".place", ".cross-buttons .blue", ".kit"] {
    expect not tab.overflows_horizontally(css(part))
  }
}

test "Undo covers no words, and stays under the finger whichever place it selects" {
  set_time_limit(120s)
  (width, height) = each((320, 740), (375, 740), (1366, 800))
  tab = open_with(window: (width, height), has_touch: width < 1366)
  flag(tab, "Vole", "red")
  for place in ["Vole and Wolf", "The foot"] { cross_off(tab, place, "blue") }
  pick(tab, "Jay")
  button = tab.bounding_box("Undo")
  for place in ["The foot", "Vole and Wolf", "Vole"] {
    tab.tap("Undo")
    expect texts(tab, ".place h2") == [place] and tab.bounding_box("Undo") == button
    expect tab.bounding_boxes(css(".place hgroup > *")).all(words => not words.overlaps(button))
  }

  expect how_many(tab, ".pennant, .cross") == 0 and not tab.overflows_horizontally(css("html"))
  expect shows_whole(tab, ".chart", F64(height)) and shows_whole(tab, ".undo", F64(height))
}
