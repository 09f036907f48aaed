import test_tabs { BrowserTab, open_tab }
import ./playing { count_at, flag, set_out, texts }

with test_tabs

fn verdict(tab: BrowserTab) -> Text {
  tab.click("Reveal the outcrops")
  tab.click("Reveal anyway")
  texts(tab, ".effort")[0]
}

test "a reload, another tab's flag and a visit elsewhere don't make a new question" {
  set_time_limit(120s)
  tab = open_tab("/")
  tab.click("Ask the guide")
  tab.reload()
  tab.click("Ask the guide")
  flag(open_tab("/"), "Jay", "blue")
  tab.click("Ask the guide")
  set_out(tab, "12", "Trek")
  set_out(tab, "9", "Trek")
  tab.click("Ask the guide")
  expect texts(tab, ".saying").size == 1
  expect verdict(tab) == "You made 0 stops, and asked the guide once. Alone, she’d have made 7."
}

test "a stop makes the next question count, even after a reload" {
  tab = open_tab("/")
  tab.click("Ask the guide")
  count_at(tab, "Jay")
  for _ in 0..2 {
    tab.reload()
    tab.click("Ask the guide")
  }

  expect verdict(tab) == "You made 1 stop, and asked the guide 2 times. Alone, she’d have made 7."
}
