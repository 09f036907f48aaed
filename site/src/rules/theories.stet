// Every way that the outcrops could lie, given the counts so far.
import ./explanations { coming_down, could_shed, explains, is_rising }
import ./glacier { Reach }
import ./notebook { Notebook, Sample }
import ./stones { Color, Grade, Supply }

// The valleys that might hold one color's outcrops. Each of `yields` fits every count, and says
// how many stones of that color each of the valleys sheds.
pub data Theory { valleys: List<Int>, yields: List<List<Int>> }

pub data Theories { blue: List<Theory>, red: List<Theory> }

// A count says that from `least` to `most` stones of a color come down a reach.
data Clue { reach: Reach, least: Int, most: Int }

pub fn fitting(notebook: Notebook) -> Theories {
  // Each theory would give every count, in each of the ways that it lists.
  claim every theory in result.blue { is_sound(notebook, :blue, theory) }
  claim every theory in result.red { is_sound(notebook, :red, theory) }

  // Nothing that would give every count is left out, if it keeps the colors apart.
  claim every blue: Layout {
    every red: Layout {
      if explains(notebook, :blue, blue.valleys, blue.amounts)
          and explains(notebook, :red, red.valleys, red.amounts)
          and every valley in blue.valleys { not red.valleys.has(valley) } {
        lists(result.blue, blue.valleys, blue.amounts)
          and lists(result.red, red.valleys, red.amounts)
      }
    }
  }

  // Each leaves room for the other color.
  claim every blue in result.blue {
    any red in result.red { are_apart(blue, red) }
  }

  claim every red in result.red {
    any blue in result.blue { are_apart(red, blue) }
  }

  blue = fitting_color(notebook, :blue)
  red = fitting_color(notebook, :red)

  // A pair that's apart leaves room for each other, so neither is dropped.
  kept = Theories { blue: leaving_room(blue, red), red: leaving_room(red, blue) }
  prove every one in blue {
    every other in red { are_apart(one, other) == are_apart(other, one) }
  }

  prove every one in blue {
    every other in red {
      if are_apart(one, other) { kept.blue.has(one) and kept.red.has(other) }
    }
  }

  kept
}

// That claim of `fitting`, for one pair.
pub proof fn considers(notebook: Notebook, blue: Layout, red: Layout) {
  require explains(notebook, :blue, blue.valleys, blue.amounts)
  require explains(notebook, :red, red.valleys, red.amounts)
  require every valley in blue.valleys { not red.valleys.has(valley) }
  claim if fitting(notebook) returns found {
    lists(found.blue, blue.valleys, blue.amounts) and lists(found.red, red.valleys, red.amounts)
  }
}

pub spec fn is_sound(notebook: Notebook, color: Color, theory: Theory) -> Bool {
  theory.yields.size > 0
    and every amounts in theory.yields { explains(notebook, color, theory.valleys, amounts) }
}

// One color's outcrops, and the stones that each sheds. Only claims use it.
pub data Layout { valleys: List<Int>, amounts: List<Int> }

pub spec fn lists(theories: [Theory], valleys: [Int], amounts: [Int]) -> Bool {
  any theory in theories { theory.valleys == valleys and theory.yields.has(amounts) }
}

pub fn Theories.of(self, color: Color) -> [Theory] {
  if color == :blue { @blue } else { @red }
}

// No valley has two outcrops.
pub fn Theory.is_apart_from(self, other: Theory) -> Bool {
  claim result == are_apart(self, other)

  not @valleys.any(valley => other.valleys.has(valley))
}

spec fn are_apart(one: Theory, other: Theory) -> Bool {
  every valley in one.valleys { not other.valleys.has(valley) }
}

pub fn Theory.touches(self, reach: Reach) -> Bool { @valleys.any(valley => reach.drains(valley)) }

// The stones that come down a reach, if these valleys shed these amounts.
pub fn stones_along(reach: Reach, valleys: [Int], amounts: [Int]) -> Int {
  claim if amounts.size == valleys.size { result == coming_down(reach, valleys, amounts) }

  var total = 0
  for at, valley in valleys {
    if reach.drains(valley) { total += amounts[at] }
  }

  total
}

fn leaving_room(theories: [Theory], others: [Theory]) -> List<Theory> {
  claim every one in result {
    theories.has(one) and any other in others { are_apart(one, other) }
  }

  claim every one in theories {
    every other in others {
      if are_apart(one, other) { result.has(one) }
    }
  }

  theories.filter(theory => others.any(other => theory.is_apart_from(other)))
}

fn fitting_color(notebook: Notebook, color: Color) -> List<Theory> {
  claim every theory in result { is_sound(notebook, color, theory) }
  claim every it: Layout {
    if explains(notebook, color, it.valleys, it.amounts) { lists(result, it.valleys, it.amounts) }
  }

  ice = notebook.glacier
  clues = notebook.samples.map(sample => {
    (least, most) = stones.stones_behind(sample.shares.of(color), ice.total(sample.reach))
    Clue { reach: ice.reaches[sample.reach], least, most }
  })

  all_valleys = List.filled_by(ice.valley_count(), valley => valley)
  suspects = all_valleys.filter(valley => not is_above_empty_count(notebook, valley, color))
  all_choices = choices(suspects, notebook.wanted.of(color))

  // Whatever explains the counts keeps to the suspects, since each of its valleys leaves a trace.
  prove every it: Layout {
    if explains(notebook, color, it.valleys, it.amounts) {
      all_choices.has(it.valleys) and fits(clues, it.valleys, it.amounts)
    }
  } by {
    prove every sample in notebook.samples {
      coming_down(ice.reaches[sample.reach], it.valleys, it.amounts) >= 0
    }

    prove every valley in it.valleys { not is_above_empty_count(notebook, valley, color) } by {
      prove every sample in notebook.samples {
        sample.shares.of(color) > 0 or not ice.reaches[sample.reach].drains(valley)
      } by {
        explanations.leaves_a_trace(ice.reaches[sample.reach], ice.supplies, it.valleys, it.amounts)
      }
    }

    prove every valley in it.valleys { suspects.has(valley) } by {
      prove all_valleys[valley] == valley
    }
  }

  all_choices.filter_map(valleys => theory_of(valleys, ice.supplies, clues))
}

// Whether a count below this valley found none of a color. The search skips such a valley, which
// only saves time, since no theory with it would fit that count. The arcs come from sums.stet.
fn is_above_empty_count(notebook: Notebook, valley: Int, color: Color) -> Bool {
  ice = notebook.glacier
  notebook.samples.any(it => it.shares.of(color) == 0 and ice.reaches[it.reach].drains(valley))
}

// It skips every such valley, however far up. The claims above would hold if it skipped too few.
pub proof fn skips_all_above(notebook: Notebook, sample: Sample, valley: Int, color: Color) {
  require notebook.samples.has(sample) and sample.shares.of(color) == 0
  require notebook.glacier.has(sample.reach) and notebook.glacier.flows_to(valley, sample.reach)
  claim if is_above_empty_count(notebook, valley, color) returns is_skipped { is_skipped }

  glacier.drains_what_flows_to_it(notebook.glacier, valley, sample.reach)
}

fn theory_of(valleys: [Int], supplies: [Supply], clues: [Clue]) -> Theory? {
  claim if result is some(it) {
    it.valleys == valleys and it.yields.size > 0 and every amounts in it.yields {
      could_shed(supplies, valleys, amounts) and fits(clues, valleys, amounts)
    }
  }

  claim every amounts: List<Int> {
    if could_shed(supplies, valleys, amounts) and fits(clues, valleys, amounts) {
      result is some(it) and it.yields.has(amounts)
    }
  }

  // Most choices leave some trace with no source, which is quicker to see than to try each grade.
  if clues.any(clue => clue.least > 0 and not valleys.any(it => clue.reach.drains(it))) {
    return none
  }

  yields = possible_yields(valleys, supplies).filter(amounts => {
    clues.all(clue => clue.least <= stones_along(clue.reach, valleys, amounts) <= clue.most)
  })

  if yields.is_empty() { none } else { Theory { valleys, yields } }
}

spec fn fits(clues: [Clue], valleys: [Int], amounts: [Int]) -> Bool {
  every clue in clues {
    clue.least <= coming_down(clue.reach, valleys, amounts) <= clue.most
  }
}

// What these valleys would shed, for each way to give their outcrops a grade.
pub fn possible_yields(valleys: [Int], supplies: [Supply]) -> List<List<Int>> {
  claim every amounts in result { could_shed(supplies, valleys, amounts) }
  claim every amounts: List<Int> {
    if could_shed(supplies, valleys, amounts) { result.has(amounts) }
  }

  var yields: List<List<Int>> = [[]]
  for done, valley in valleys {
    invariant every amounts in yields { could_shed(supplies, valleys[..done], amounts) }
    invariant every amounts: List<Int> {
      if could_shed(supplies, valleys[..done], amounts) { yields.has(amounts) }
    }

    spec starts = yields
    yields = yields.flat_map(start => Grade.all.map(it => start + [it.stones(supplies[valley])]))
    prove every start in starts {
      every grade: Grade { yields.has(start + [grade.stones(supplies[valley])]) }
    }

    prove every amounts: List<Int> {
      if could_shed(supplies, valleys[..=done], amounts) { yields.has(amounts) }
    } by {
      prove could_shed(supplies, valleys[..done], amounts[..done])
      prove starts.has(amounts[..done])
      prove amounts == amounts[..done] + [amounts[done]]
      prove amounts[done] == Grade.small.stones(supplies[valley])
        or amounts[done] == Grade.fair.stones(supplies[valley])
        or amounts[done] == Grade.rich.stones(supplies[valley])
    }
  }

  yields
}

// Each way to choose `count` of the items, which stay in order.
fn choices(items: [Int], count: Int) -> List<List<Int>> {
  proved require is_rising(items) and count >= 0
  claim every picked in result { is_choice(items, count, picked) }
  claim every picked: List<Int> {
    if is_choice(items, count, picked) { result.has(picked) }
  }

  if count == 0 { return [[]] }

  var found = List<List<Int>>()
  for at, last in items {
    // Every choice that ends before `last` has been found, so those that end with it are next.
    invariant every picked: List<Int> {
      if is_choice(items[..at], count, picked) { found.has(picked) }
    }

    starts = choices(items[..at], count - 1)
    found.append(starts.map(start => start + [last]))
    prove every picked: List<Int> {
      if is_choice(items[..=at], count, picked) { found.has(picked) }
    } by {
      takes_the_last_or_not(items, at, count, picked)
    }
  }

  found
}

spec fn is_choice(items: [Int], count: Int, picked: [Int]) -> Bool {
  picked.size == count and is_rising(picked) and every item in picked { items.has(item) }
}

proof fn takes_the_last_or_not(items: [Int], at: Int, count: Int, picked: [Int]) {
  require is_rising(items) and 0 <= at < items.size and count > 0
  require is_choice(items[..=at], count, picked)

  spec start = picked[..count - 1]
  claim is_choice(items[..at], count, picked)
    or (is_choice(items[..at], count - 1, start) and picked == start + [items[at]])
}
