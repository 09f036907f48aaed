// What a tab does on finding that its game is no longer saved. If it has moves that it couldn't
// save, the test is in failed_saves.tests.
import test_tabs { open_tab, wait }
import ./playing {
  count_at, cross_off, crossed, flag, how_many, notebook, reveal_early, set_out, valleys_with,
}
import ./staging { miss_save, second_tab }

with test_tabs

test "crosses that were undone stay gone, though their game was left while a tab slept" {
  first = open_tab("/")
  cross_off(first, "The foot", "blue")
  second = second_tab(first)
  expect how_many(second, ".cross") == 30
  first.click("Undo")
  set_out(first, "12", "Trek")
  miss_save(second, first)

  count_at(second, "Owl")
  second.reload()
  expect how_many(second, ".cross") == 0 and notebook(second) == ["9 stops left", "The foot", "Owl"]
}

test "a flag that was taken back stays gone from the page that Back returns to" {
  tab = open_tab("/")
  flag(tab, "Jay", "blue")
  later = second_tab(tab, address: "/?glacier=9&level=trek&from=mail")
  flag(later, "Jay", "blue")
  set_out(later, "12", "Trek")
  miss_save(tab, later)

  count_at(tab, "Owl")
  tab.reload()
  expect how_many(tab, ".pennant") == 0 and notebook(tab) == ["9 stops left", "The foot", "Owl"]
}

test "a game with a count keeps its flag when storage is cleared" {
  tab = open_tab("/")
  count_at(tab, "Jay")
  flag(tab, "Jay", "blue")
  tab.store(:local, "journal", none, is_heard: each(true, false))
  count_at(tab, "Owl")
  tab.reload()
  expect notebook(tab) == ["8 stops left", "The foot", "Jay", "Owl"]
  expect valleys_with(tab, ".pennant") == ["Jay"]
}

test "once its saved copy has gone, a game of only marks loses them, and any other is kept" {
  set_time_limit(120s)
  tab = open_tab("/")
  tab.set_frame_rate(1)
  flag(tab, "Jay", "blue")
  cross_off(tab, "Elk", "blue")
  then = each("nothing", "ask", "reveal")
  if then == "ask" { tab.click("Ask the guide") }
  if then == "reveal" { reveal_early(tab) }
  journal: Str? = each(none, `{"games": [{"puzzle": {"number": 12, "level": "trek"}}]}`)
  tab.store(:local, "journal", journal)
  wait(1s)
  expect valleys_with(tab, ".pennant") == if then == "nothing" { [] } else { ["Jay"] }
  expect crossed(tab, "blue") == if then == "ask" { ["Elk"] } else { [] }
}
