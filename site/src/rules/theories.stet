// Every way that the outcrops could lie, given the counts so far.
import ./explanations { coming_down, could_shed, explains, is_rising }
import ./glacier { Reach }
import ./notebook { Notebook }
import ./stones { Color, Grade, Supply }

// The valleys that might hold one color's outcrops. Each of `yields` fits every count, and says
// how many stones of that color each of the valleys sheds.
pub data Theory { valleys: List<Int>, yields: List<List<Int>> }

pub data Theories { blue: List<Theory>, red: List<Theory> }

// A count says that from `least` to `most` stones of a color come down a reach.
data Clue { reach: Reach, least: Int, most: Int }

pub fn fitting(notebook: Notebook) -> Theories {
  // Each theory would give every count, in each of the ways that it lists.
  claim every theory in result.blue { is_sound(notebook, :blue, theory) }
  claim every theory in result.red { is_sound(notebook, :red, theory) }

  // Each leaves room for the other color.
  claim every blue in result.blue {
    any red in result.red { blue.is_apart_from(red) }
  }

  claim every red in result.red {
    any blue in result.blue { blue.is_apart_from(red) }
  }

  blue = fitting_color(notebook, :blue)
  red = fitting_color(notebook, :red)
  Theories { blue: leaving_room(blue, red), red: leaving_room(red, blue) }
}

pub spec fn is_sound(notebook: Notebook, color: Color, theory: Theory) -> Bool {
  theory.yields.size > 0
    and every amounts in theory.yields { explains(notebook, color, theory.valleys, amounts) }
}

pub fn Theories.of(self, color: Color) -> [Theory] {
  if color == :blue { @blue } else { @red }
}

// No valley has two outcrops.
pub fn Theory.is_apart_from(self, other: Theory) -> Bool {
  not @valleys.any(valley => other.valleys.has(valley))
}

pub fn Theory.touches(self, reach: Reach) -> Bool { @valleys.any(valley => reach.drains(valley)) }

// The stones that come down a reach, if these valleys shed these amounts.
pub fn stones_along(reach: Reach, valleys: [Int], amounts: [Int]) -> Int {
  claim if amounts.size == valleys.size { result == coming_down(reach, valleys, amounts) }

  var total = 0
  for at, valley in valleys {
    invariant if amounts.size == valleys.size {
      total == coming_down(reach, valleys[..at], amounts[..at])
    }

    if reach.drains(valley) { total += amounts[at] }
  }

  total
}

fn leaving_room(theories: [Theory], others: [Theory]) -> List<Theory> {
  theories.filter(theory => others.any(other => theory.is_apart_from(other)))
}

fn fitting_color(notebook: Notebook, color: Color) -> List<Theory> {
  claim every theory in result { is_sound(notebook, color, theory) }

  ice = notebook.glacier
  clues = notebook.samples.map(sample => {
    (least, most) = stones.stones_behind(sample.shares.of(color), ice.total(sample.reach))
    Clue { reach: ice.reaches[sample.reach], least, most }
  })

  all_valleys = List.filled_by(ice.valley_count(), valley => valley)
  suspects = all_valleys.filter(valley => not notebook.rules_out(valley, color))
  choices(suspects, notebook.wanted.of(color))
    .filter_map(valleys => theory_of(valleys, ice.supplies, clues))
}

fn theory_of(valleys: [Int], supplies: [Supply], clues: [Clue]) -> Theory? {
  claim if result is some(it) {
    it.valleys == valleys and it.yields.size > 0 and every amounts in it.yields {
      could_shed(supplies, valleys, amounts) and fits(clues, valleys, amounts)
    }
  }

  // Most choices leave some trace with no source, which is quicker to see than to try each grade.
  if clues.any(clue => clue.least > 0 and not valleys.any(it => clue.reach.drains(it))) {
    return none
  }

  yields = possible_yields(valleys, supplies).filter(amounts => {
    clues.all(clue => clue.least <= stones_along(clue.reach, valleys, amounts) <= clue.most)
  })

  if yields.is_empty() { none } else { Theory { valleys, yields } }
}

spec fn fits(clues: [Clue], valleys: [Int], amounts: [Int]) -> Bool {
  every clue in clues {
    clue.least <= coming_down(clue.reach, valleys, amounts) <= clue.most
  }
}

// What these valleys would shed, for each way to give their outcrops a grade.
fn possible_yields(valleys: [Int], supplies: [Supply]) -> List<List<Int>> {
  claim every amounts in result { could_shed(supplies, valleys, amounts) }

  var yields: List<List<Int>> = [[]]
  for done, valley in valleys {
    invariant every amounts in yields { could_shed(supplies, valleys[..done], amounts) }

    yields = yields.flat_map(start => Grade.all.map(it => start + [it.stones(supplies[valley])]))
  }

  yields
}

// Each way to choose `count` of the items, which stay in order.
fn choices(items: [Int], count: Int) -> List<List<Int>> {
  proved require is_rising(items)
  claim every picked in result { is_choice(items, count, picked) }

  if count == 0 { return [[]] }

  var found = List<List<Int>>()
  for at, last in items {
    for start in choices(items[..at], count - 1) { found.push(start + [last]) }
  }

  found
}

spec fn is_choice(items: [Int], count: Int, picked: [Int]) -> Bool {
  picked.size == count and is_rising(picked) and every item in picked { items.has(item) }
}
