// How the questions to the guide are counted. counsel.tests has what she says.
import random
import test_tabs { BrowserTab, open_tab }
import ./playing { count_at, flag, messages, reveal_early, set_out, texts }
import ./staging { journal_of, open_with }

with test_tabs

fn verdict(tab: BrowserTab) -> Text {
  reveal_early(tab)
  texts(tab, ".effort")[0]
}

test "a reload, another tab's flag and a visit elsewhere don't make a new question" {
  set_time_limit(120s)
  tab = open_tab("/")
  tab.click("Ask the guide")
  tab.reload()
  tab.click("Ask the guide")
  flag(open_tab("/"), "Jay", "blue")
  tab.click("Ask the guide")
  set_out(tab, "12", "Trek")
  set_out(tab, "9", "Trek")
  tab.click("Ask the guide")
  expect texts(tab, ".saying").size == 1
  expect verdict(tab) == "You made 0 stops, and asked the guide once. Alone, she’d have made 7."
}

test "a stop makes the next question count, even after a reload" {
  tab = open_tab("/")
  tab.click("Ask the guide")
  count_at(tab, "Jay")
  for _ in 0..2 {
    tab.reload()
    tab.click("Ask the guide")
  }

  expect verdict(tab) == "You made 1 stop, and asked the guide 2 times. Alone, she’d have made 7."
}

type Step = count | flag | reload | visit | overwrite

test "in any game, the questions are those that came first or after a stop, whichever tab asks" {
  set_time_limit(120s)
  var rng = random.new(each(0..6))
  tabs = [open_tab("/?glacier=9&level=stroll"), open_tab("/?glacier=9&level=stroll")]
  var places: List<Text> = ["Owl", "Elk", "Vole", "Fox"]
  var steps: List<Step> = Step.all.flat_map(step => [step, step]) + [:count, :count]
  rng.shuffle(edit steps)

  var questions = 0, is_due = true, older = tabs[0].stored(:local, "journal")
  for step in steps {
    tab = tabs[rng.below(2)]
    match step {
      :count => count_at(tab, places.pop() else panic("there's a place for each count"))
      :flag => flag(tab, "Jay", "blue")
      :reload => tab.reload()
      :visit => for number in ["12", "9"] { set_out(tab, number, "Stroll") }
      :overwrite => if older is not none { tab.store(:local, "journal", older) }
    }

    older = tab.stored(:local, "journal")
    if step == :count { is_due = true }
    if rng.below(3) == 0 { continue }
    tabs[rng.below(2)].click("Ask the guide")
    if is_due { questions += 1 }
    is_due = false
  }

  times = if questions == 1 { "once" } else { "{questions} times" }
  expect verdict(tabs[0]).starts_with("You made 4 stops, and asked the guide {times}.")
}

// Jay has been counted, and only the number of questions is saved, as an earlier version did.
fn asked(times: Int) -> Text {
  game = `{"puzzle": {"number": 9, "level": "trek"}, "stops": [13], "times_asked": ` + "{times}}"
  journal_of([game])
}

test "a game that was saved with only its number of questions goes on from that number" {
  tab = open_with(saved: asked(5))
  for _ in 0..2 {
    tab.click("Ask the guide")
    tab.reload()
  }

  expect verdict(tab).starts_with("You made 1 stop, and asked the guide 6 times.")
}

test "the guide answers in a game that has the most questions that can be saved" {
  tab = open_with(saved: asked(72057594037927936))
  tab.click("Ask the guide")
  expect texts(tab, ".saying").size == 1 and messages(tab) == []
  tab.reload()
  expect verdict(tab).starts_with("You made 1 stop, and asked the guide 72057594037927936 times.")
}
