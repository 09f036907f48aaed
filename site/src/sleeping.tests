// What a tab does on finding that its game is no longer saved.
import test_tabs { BrowserTab, open_tab, wait }
import ./playing {
  count_at, cross_off, crossed, flag, how_many, notebook, reveal_early, set_out, valleys_with,
}
import ./staging { miss_save, second_tab }

with test_tabs

test "crosses that were undone stay gone, though their game was left while a tab slept" {
  first = open_tab("/")
  cross_off(first, "The foot", "blue")
  second = second_tab(first)
  expect how_many(second, ".cross") == 30
  first.click("Undo")
  set_out(first, "12", "Trek")
  miss_save(second, first)

  count_at(second, "Owl")
  second.reload()
  expect how_many(second, ".cross") == 0 and notebook(second) == ["9 stops left", "The foot", "Owl"]
}

test "a flag that was taken back stays gone from the page that Back returns to" {
  tab = open_tab("/")
  flag(tab, "Jay", "blue")
  later = second_tab(tab, address: "/?glacier=9&level=trek&from=mail")
  flag(later, "Jay", "blue")
  set_out(later, "12", "Trek")
  miss_save(tab, later)

  count_at(tab, "Owl")
  tab.reload()
  expect how_many(tab, ".pennant") == 0 and notebook(tab) == ["9 stops left", "The foot", "Owl"]
}

test "a game with a count keeps its flag when storage is cleared" {
  tab = open_tab("/")
  count_at(tab, "Jay")
  flag(tab, "Jay", "blue")
  tab.store(:local, "journal", none, is_heard: each(true, false))
  count_at(tab, "Owl")
  tab.reload()
  expect notebook(tab) == ["8 stops left", "The foot", "Jay", "Owl"]
  expect valleys_with(tab, ".pennant") == ["Jay"]
}

test "once its saved copy has gone, a game of only marks loses them, and any other is kept" {
  set_time_limit(120s)
  tab = open_tab("/")
  tab.set_frame_rate(1)
  flag(tab, "Jay", "blue")
  cross_off(tab, "Elk", "blue")
  then = each("nothing", "ask", "reveal")
  if then == "ask" { tab.click("Ask the guide") }
  if then == "reveal" { reveal_early(tab) }
  journal: Str? = each(none, `{"games": [{"puzzle": {"number": 12, "level": "trek"}}]}`)
  tab.store(:local, "journal", journal)
  wait(1s)
  expect valleys_with(tab, ".pennant") == if then == "nothing" { [] } else { ["Jay"] }
  expect crossed(tab, "blue") == if then == "ask" { ["Elk"] } else { [] }
}

test "a flag that couldn't be saved stands, though another tab saves without it" {
  tab = open_tab("/")
  tab.set_storage_full(true)
  flag(tab, "Jay", "blue")
  tab.set_storage_full(false)
  set_out(open_tab("/"), "12", "Trek")
  count_at(tab, "Owl")
  tab.reload()
  expect notebook(tab)[0] == "9 stops left" and valleys_with(tab, ".pennant") == ["Jay"]
}

fn move(tab: BrowserTab, name: Str) {
  match name {
    "flag" => flag(tab, "Jay", "blue")
    "crosses" => cross_off(tab, "Alder to Crow", "blue")
    "another cross" => cross_off(tab, "Elk", "blue")
    "count" => count_at(tab, "Owl")
    "ask" => tab.click("Ask the guide")
    "leave" => set_out(tab, "35", "Trek")
    else => tab.click(name)
  }
}

test "whatever was taken back, a tab that slept ends up like one that heard every save" {
  set_time_limit(120s)
  (saved, unsaved, taken_back): (List<Str>, List<Str>, List<Str>) = each(
    (["flag", "crosses"], [], ["crosses", "flag"]),
    (["flag", "crosses"], [], ["flag"]),
    (["flag", "count"], [], ["flag"]),
    (["flag", "crosses"], ["another cross"], ["flag", "crosses"]),
    (["crosses"], ["flag"], ["crosses"]),
    (["flag", "crosses"], ["count"], ["flag", "crosses"]),
    (["flag"], ["ask"], ["flag"]),
    (["crosses"], ["another cross", "leave"], ["crosses"]),
  )
  (asleep, awake) = (open_tab("/", browser: "asleep"), open_tab("/", browser: "awake"))
  for tab in [asleep, awake] {
    for name in saved { move(tab, name) }
    tab.set_storage_full(true)
    for name in unsaved { move(tab, name) }
    tab.set_storage_full(false)
  }

  other = second_tab(awake)
  for name in taken_back + ["leave"] {
    move(other, name)
    awake.store(:local, "journal", other.stored(:local, "journal"))
    wait(10ms)
  }

  miss_save(asleep, other)
  for tab in [asleep, awake] {
    count_at(tab, "Vole")
    tab.visit("/?glacier=9&level=trek")
  }

  expect asleep.screen() == awake.screen() and crossed(asleep, "blue") == crossed(awake, "blue")
}
