// What happens when there's no room to save, whatever the move was.
import json
import random { Rng }
import test_tabs { BrowserTab, css, open_tab, wait }
import ./journal { Journal, Moves }
import ./playing {
  count_at, cross_off, crossed, flag, how_many, notebook, pick, reveal_early, set_out, texts,
  valleys_with, win,
}
import ./staging { miss_save, second_tab }

with test_tabs

const warning = "Your changes couldn't be saved on this device."

// Owl is saved, and Jay isn't. There's room again afterward.
fn one_count_unsaved() -> BrowserTab {
  tab = open_tab("/")
  count_at(tab, "Owl")
  tab.set_storage_full(true)
  count_at(tab, "Jay")
  expect tab.is_visible(warning)
  tab.set_storage_full(false)
  tab
}

test "a game goes on when nothing can be saved" {
  tab = open_tab("/")
  count_at(tab, "Owl")
  tab.set_storage_full(true)
  count_at(tab, "Jay")
  count_at(tab, "Elk")
  win(tab)
  expect texts(tab, ".log td .link") == ["The foot", "Owl", "Jay", "Elk"]
  expect texts(tab, "#verdict") == ["You found every outcrop!"]
}

// Once there's room, the next move saves every game that was waiting.

test "a count that failed to save is saved by the next move, beside another tab's game" {
  tab = one_count_unsaved()
  count_at(open_tab("/?glacier=12&level=stroll"), "Owl")
  count_at(tab, "Elk")
  count_at(tab, "Vole")
  tab.reload()
  expect notebook(tab) == ["6 stops left", "The foot", "Owl", "Jay", "Elk", "Vole"]
  tab.visit("/?glacier=12&level=stroll")
  expect notebook(tab) == ["8 stops left", "The foot", "Owl"]
}

test "a game of nothing but unsaved crosses is saved by a later move in another game" {
  tab = open_tab("/")
  tab.set_storage_full(true)
  cross_off(tab, "Ibex to Kite", "red")
  set_out(tab, "12", "Stroll")
  tab.set_storage_full(false)
  count_at(tab, "Owl")
  tab.visit("/?glacier=9&level=trek")
  expect crossed(tab, "red") == ["Ibex", "Jay"]
}

test "a game that ended unsaved isn't reopened by another tab's save" {
  tab = open_tab("/")
  tab.set_frame_rate(1)
  count_at(tab, "Owl")
  tab.set_storage_full(true)
  win(tab)
  tab.set_storage_full(false)
  count_at(open_tab("/?glacier=12&level=stroll"), "Owl")
  wait(1s)
  expect texts(tab, "#verdict") == ["You found every outcrop!"]
}

type Move = count_owl | count_jay | flag_jay | ask | reveal | go_to_9 | go_to_12

fn draw(edit rng: Rng) -> List<Move> {
  List.filled_by(rng.below(5), _ => Move.all[rng.below(Move.all.size)])
}

// A move that the game doesn't offer is passed over.
fn play(tab: BrowserTab, moves: [Move]) {
  for move in moves {
    pick(tab, if move == :count_owl { "Owl" } else { "Jay" })
    match move {
      :count_owl | :count_jay => click_if_shown(tab, "Count stones here")
      :flag_jay => click_if_shown(tab, "Flag blue")
      :ask => click_if_shown(tab, "Ask the guide")
      :reveal => if tab.is_visible("Reveal the outcrops") { reveal_early(tab) }
      :go_to_9 => set_out(tab, "9", "Stroll")
      :go_to_12 => set_out(tab, "12", "Stroll")
    }
  }
}

fn click_if_shown(tab: BrowserTab, button: Str) {
  if tab.is_visible(button) { tab.click(button) }
}

fn stored_games(tab: BrowserTab) -> List<Moves> {
  json.decode<Journal>(tab.stored(:local, "journal") else "").games
}

test "once there's room, a move leaves the same games saved as if there had always been room" {
  set_time_limit(120s)
  seed = each(0..14)
  var rng = random.new(seed)
  (saved, unsaved, theirs) = (draw(edit rng), draw(edit rng), draw(edit rng))
  next = Move.all[seed % Move.all.size]
  outcomes = ["roomy", "full"].map(browser => {
    tab = open_tab("/?glacier=9&level=stroll", browser: browser)
    tab.set_frame_rate(1)
    play(tab, saved)
    tab.set_storage_full(browser == "full")
    play(tab, unsaved + [:flag_jay])
    tab.set_storage_full(false)

    other = open_tab("/?glacier=35&level=stroll", browser: browser)
    count_at(other, "Elk")
    play(other, theirs.filter(move => move is not (:go_to_9 | :go_to_12)))
    other.close()

    match next {
      _ if tab.is_visible(css("#verdict")) => play(tab, [:go_to_12])
      :count_owl | :count_jay => count_at(tab, "Vole")
      else => play(tab, [next])
    }

    games = stored_games(tab)
    (games.sorted_by(game => game.puzzle.number), games.last(), tab.screen())
  })

  expect outcomes[1] == outcomes[0]
}

// A waiting game comes together with what another tab has saved in it.

test "a count that failed to save comes together with another tab's in the same game" {
  (tab, other) = (one_count_unsaved(), open_tab("/"))
  count_at(other, "Elk")
  count_at(tab, "Vole")
  wait(1s)
  for it in [tab, other] {
    expect notebook(it) == ["6 stops left", "The foot", "Owl", "Elk", "Jay", "Vole"]
    it.reload()
    expect notebook(it) == ["6 stops left", "The foot", "Owl", "Elk", "Jay", "Vole"]
  }
}

test "after a failed save, two tabs' counts are kept up to the level's stops, the saved ones first" {
  set_time_limit(120s)
  tab = open_tab("/")
  valleys = texts(tab, ".head .name")
  (ours, theirs) = (valleys[..6], valleys[6..12])
  tab.set_storage_full(true)
  for valley in ours { count_at(tab, valley) }
  tab.set_storage_full(false)
  other = open_tab("/")
  for valley in theirs { count_at(other, valley) }
  wait(1s)
  expect notebook(tab) == ["0 stops left", "The foot"] + theirs + ours[..4]
}

test "in a game that both tabs played, one's flag and the other's count are both kept" {
  tab = one_count_unsaved()
  is_ours = each(true, false)
  tab.set_storage_full(true)
  if is_ours { flag(tab, "Yarrow", "blue") }
  tab.set_storage_full(false)

  other = open_tab("/")
  if not is_ours { flag(other, "Yarrow", "blue") }
  count_at(other, "Elk")
  count_at(tab, "Vole")
  wait(1s)
  for it in [tab, other] {
    expect notebook(it) == ["6 stops left", "The foot", "Owl", "Elk", "Jay", "Vole"]
    expect texts(it, ".flags .planted") == ["Yarrow"] and not it.is_visible(warning)
  }
}

test "after a failed save, this tab's flags stand over another's, even through Undo" {
  tab = open_tab("/")
  tab.set_storage_full(true)
  flag(tab, "Jay", "blue")
  tab.set_storage_full(false)
  other = open_tab("/")
  flag(other, "Vole", "red")
  tab.click("Undo")
  wait(1s)
  for it in [tab, other] { expect texts(it, ".flags li") == ["Blue?", "Blue?", "Red?"] }
}

test "crosses that failed to save come together with another tab's moves" {
  tab = open_tab("/")
  cross_off(tab, "Ibex to Kite", "blue")
  tab.set_storage_full(true)
  for valley in ["Ibex", "Owl", "Vole"] { cross_off(tab, valley, "blue") }
  tab.set_storage_full(false)

  other = open_tab("/")
  flag(other, "Vole", "blue")
  cross_off(other, "Elk", "blue")
  count_at(tab, "Yarrow")
  wait(1s)
  tab.reload()
  for it in [tab, other] {
    expect crossed(it, "blue") == ["Elk", "Jay", "Kite", "Owl"]
    expect texts(it, ".stops strong, .flags .planted") == ["9 stops left", "Vole"]
  }
}

test "an Undo that failed to save is saved by the next move, beside another tab's" {
  tab = open_tab("/")
  cross_off(tab, "Ibex to Kite", "blue")
  flag(tab, "Jay", "blue")
  tab.set_storage_full(true)
  tab.click("Undo")
  tab.set_storage_full(false)
  cross_off(open_tab("/"), "Elk", "blue")
  count_at(tab, "Yarrow")
  tab.reload()
  expect crossed(tab, "blue") == ["Elk", "Ibex", "Jay", "Kite"] and how_many(tab, ".pennant") == 0
}

test "questions count in the order that they were asked, even if a stop couldn't be saved" {
  set_time_limit(120s)
  (unsaved, theirs, times) = each(
    ("Jay", "ask", "once"),
    ("Jay", "Elk ask", "once"),
    ("Jay ask", "ask", "once"),
    ("Jay ask", "Elk", "2 times"),
    ("Jay", "ask Elk", "2 times"),
    ("ask Jay", "ask", "2 times"),
  )
  (tab, other) = (open_tab("/"), open_tab("/"))
  for (player, moves) in [(tab, unsaved), (other, theirs), (tab, "ask")] {
    tab.set_storage_full(player == tab and moves == unsaved)
    for move in moves.split(' ') {
      if move == "ask" { player.click("Ask the guide") } else { count_at(player, move) }
    }
  }

  reveal_early(other)
  expect texts(other, ".effort")[0].contains("asked the guide {times}.")
}

// A waiting game may find that it's missing from the saved ones.

test "a flag that couldn't be saved stands, though another tab saves without it" {
  tab = open_tab("/")
  tab.set_storage_full(true)
  flag(tab, "Jay", "blue")
  tab.set_storage_full(false)
  set_out(open_tab("/"), "12", "Trek")
  count_at(tab, "Owl")
  tab.reload()
  expect notebook(tab)[0] == "9 stops left" and valleys_with(tab, ".pennant") == ["Jay"]
}

test "a game that has gone keeps its unsaved count, and its saved flag only if all storage went" {
  tab = open_tab("/")
  flag(tab, "Jay", "blue")
  tab.set_storage_full(true)
  count_at(tab, "Owl")
  tab.set_storage_full(false)
  journal: Str? = each(`{"games":[{"puzzle":{"number":12,"level":"trek"}}]}`, none)
  tab.store(:local, "journal", journal)
  count_at(tab, "Elk")
  tab.reload()
  expect notebook(tab) == ["8 stops left", "The foot", "Owl", "Elk"]
  expect texts(tab, ".flags .planted") == if journal is none { ["Jay"] } else { [] }
}

fn take_step(tab: BrowserTab, name: Str) {
  match name {
    "flag" => flag(tab, "Jay", "blue")
    "crosses" => cross_off(tab, "Alder to Crow", "blue")
    "another cross" => cross_off(tab, "Elk", "blue")
    "count" => count_at(tab, "Owl")
    "ask" => tab.click("Ask the guide")
    "leave" => set_out(tab, "35", "Trek")
    else => tab.click(name)
  }
}

test "whatever was taken back, a tab that slept ends up like one that heard every save" {
  set_time_limit(120s)
  (saved, unsaved, taken_back): (List<Str>, List<Str>, List<Str>) = each(
    (["flag", "crosses"], [], ["crosses", "flag"]),
    (["flag", "crosses"], [], ["flag"]),
    (["flag", "count"], [], ["flag"]),
    (["flag", "crosses"], ["another cross"], ["flag", "crosses"]),
    (["crosses"], ["flag"], ["crosses"]),
    (["flag", "crosses"], ["count"], ["flag", "crosses"]),
    (["flag"], ["ask"], ["flag"]),
    (["crosses"], ["another cross", "leave"], ["crosses"]),
  )
  (asleep, awake) = (open_tab("/", browser: "asleep"), open_tab("/", browser: "awake"))
  for tab in [asleep, awake] {
    for name in saved { take_step(tab, name) }
    tab.set_storage_full(true)
    for name in unsaved { take_step(tab, name) }
    tab.set_storage_full(false)
  }

  other = second_tab(awake)
  for name in taken_back + ["leave"] {
    take_step(other, name)
    awake.store(:local, "journal", other.stored(:local, "journal"))
    wait(10ms)
  }

  miss_save(asleep, other)
  for tab in [asleep, awake] {
    count_at(tab, "Vole")
    tab.visit("/?glacier=9&level=trek")
  }

  expect asleep.screen() == awake.screen() and crossed(asleep, "blue") == crossed(awake, "blue")
}
