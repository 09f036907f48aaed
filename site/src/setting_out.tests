import test_tabs { css, open_tab, wait }
import ./playing { count_at, flag, how_many, pick, set_out, texts, win }

with test_tabs

test "another glacier starts clean, and the old one waits as it was" {
  tab = open_tab("/")
  count_at(tab, "Jay")
  flag(tab, "Jay", "blue")
  tab.click("Ask the guide")
  set_out(tab, "12", "Survey")
  expect tab.address() == "/?glacier=12&level=survey"
  expect texts(tab, ".goal b, .stops strong") == ["3 blue outcrops", "2 red", "12 stops left"]
  expect texts(tab, ".place h2") == ["The foot"] and how_many(tab, ".pennant, .fan, dialog") == 0

  set_out(tab, "9", "Trek")
  expect texts(tab, ".stops strong, .flags .planted") == ["9 stops left", "Jay"]
}

test "a number that isn't a glacier's is refused, and Cancel changes nothing" {
  tab = open_tab("/")
  tab.click("New glacier")
  expect tab.is_enabled("Set out")
  tab.type(css("#number"), each("", "0", "100000", "ice"))
  expect tab.is_disabled("Set out")
  tab.press("enter")
  tab.click("Cancel")
  expect tab.address() == "/?glacier=9&level=trek"
}

test "going on to the next glacier stops the descent" {
  tab = open_tab("/")
  tab.set_frame_rate(5)
  win(tab)
  wait(1s)
  tab.click("Next glacier")
  wait(1s)
  expect tab.address() != "/?glacier=9&level=trek" and tab.address().ends_with("trek")
  expect texts(tab, ".stops strong") == ["10 stops left"]
  expect how_many(tab, ".riding, .outcrop, .timeline") == 0
  pick(tab, "Jay")
  expect tab.is_enabled("Count stones here")
}
