// Two tabs on one game, each of which hears the other's saves. missed_saves.tests has those that
// don't, and undo.tests has what Undo does to another tab's marks.
import test_tabs { open_tab, wait }
import ./playing { count_at, cross_off, crossed, flag, how_many, notebook, set_out, texts, win }
import ./staging { miss_save }

with test_tabs

test "two tabs on one game share its stops and flags" {
  (one, other) = (open_tab("/"), open_tab("/"))
  count_at(one, "Jay")
  count_at(other, "Owl")
  flag(one, "Elk", "red")
  wait(1s)
  for tab in [one, other] {
    expect notebook(tab) == ["8 stops left", "The foot", "Jay", "Owl"]
    expect texts(tab, ".flags .planted") == ["Elk"]
  }
}

test "two tabs take up each other's crosses, even if one didn't hear of them" {
  (one, other) = (open_tab("/"), open_tab("/"))
  cross_off(one, "Ibex to Kite", "blue")
  cross_off(other, "Jay", "blue")
  wait(1s)
  for tab in [one, other] { expect crossed(tab, "blue") == ["Ibex", "Kite"] }

  frozen = open_tab("/", browser: "frozen")
  miss_save(frozen, one)
  cross_off(frozen, "Owl", "blue")
  expect crossed(frozen, "blue") == ["Ibex", "Kite", "Owl"]
}

test "another tab's flag, cross or Undo takes the guide's words down" {
  (tab, other) = (open_tab("/"), open_tab("/"))
  flag(other, "Jay", "blue")
  tab.click("Ask the guide")
  wait(1s)
  expect how_many(tab, ".saying") == 1
  other.click(each("Flag red", "Cross off red", "Undo"))
  wait(1s)
  expect how_many(tab, ".saying, .fan") == 0
}

// Browsers don't lock their storage, so another tab's save may carry an older copy of this game.
test "a count isn't rubbed out by a save that crossed it" {
  tab = open_tab("/")
  count_at(tab, "Owl")
  older = tab.stored(:local, "journal")
  count_at(tab, "Jay")
  tab.store(:local, "journal", older)
  wait(1s)
  expect notebook(tab) == ["8 stops left", "The foot", "Owl", "Jay"]
}

test "a finished game isn't reopened by a save that crossed its end" {
  tab = open_tab("/")
  tab.set_frame_rate(1)
  count_at(tab, "Owl")
  older = tab.stored(:local, "journal")
  win(tab)
  tab.store(:local, "journal", older)
  wait(1s)
  tab.reload()
  expect texts(tab, "#verdict") == ["You found every outcrop!"]
}

test "whichever older copy of a game is saved over it, its counts, questions and end come back" {
  set_time_limit(120s)
  tab = open_tab("/")
  tab.set_frame_rate(1)
  set_out(tab, "9", "Trek")
  var copies = List<Text?>()
  for move in ["Owl", "ask", "Elk", "ask", "win"] {
    copies.push(tab.stored(:local, "journal"))
    match move {
      "ask" => tab.click("Ask the guide")
      "win" => win(tab)
      else => count_at(tab, move)
    }

    panel = ".stops strong, .log td, .saying, #verdict, .effort"
    (shown, latest) = (texts(tab, panel), tab.stored(:local, "journal"))
    for older in copies {
      tab.store(:local, "journal", older)
      wait(10ms)
      expect texts(tab, panel) == shown and tab.stored(:local, "journal") == latest
    }
  }
}

test "two tabs that count at the same moment both end up with both counts" {
  set_time_limit(120s)
  (one, other) = (open_tab("/"), open_tab("/", browser: "other"))
  count_at(one, "Owl")
  count_at(other, "Jay")

  // The other's save lands last. It then hears whatever this tab saves in answer.
  one.store(:local, "journal", other.stored(:local, "journal"))
  wait(1s)
  other.store(:local, "journal", one.stored(:local, "journal"))
  wait(1s)
  expect other.stored(:local, "journal") == one.stored(:local, "journal")
  for tab in [one, other] {
    expect notebook(tab) == ["8 stops left", "The foot", "Jay", "Owl"]
  }
}
