// Every way that the outcrops could lie, given the counts so far.
import ./glacier { Reach }
import ./notebook { Notebook }
import ./stones { Color, Grade, Supply }

// The valleys that might hold one color's outcrops. Each of `yields` fits every count, and says
// how many stones of that color each of the valleys sheds.
pub data Theory { valleys: List<Int>, yields: List<List<Int>> }

pub data Theories { blue: List<Theory>, red: List<Theory> }

// A count says that from `least` to `most` stones of a color come down a reach.
data Clue { reach: Reach, least: Int, most: Int }

pub fn fitting(notebook: Notebook) -> Theories {
  blue = fitting_color(notebook, :blue)
  red = fitting_color(notebook, :red)
  Theories { blue: leaving_room(blue, red), red: leaving_room(red, blue) }
}

pub fn Theories.of(self, color: Color) -> [Theory] {
  if color == :blue { @blue } else { @red }
}

// No valley has two outcrops.
pub fn Theory.is_apart_from(self, other: Theory) -> Bool {
  not @valleys.any(valley => other.valleys.has(valley))
}

pub fn Theory.touches(self, reach: Reach) -> Bool { @valleys.any(valley => reach.drains(valley)) }

// The stones that come down a reach, if these valleys shed these amounts.
pub fn stones_along(reach: Reach, valleys: [Int], amounts: [Int]) -> Int {
  var total = 0
  for at, valley in valleys {
    if reach.drains(valley) { total += amounts[at] }
  }

  total
}

fn leaving_room(theories: [Theory], others: [Theory]) -> List<Theory> {
  theories.filter(theory => others.any(other => theory.is_apart_from(other)))
}

fn fitting_color(notebook: Notebook, color: Color) -> List<Theory> {
  ice = notebook.glacier
  clues = notebook.samples.map(sample => {
    (least, most) = stones.stones_behind(sample.shares.of(color), ice.total(sample.reach))
    Clue { reach: ice.reaches[sample.reach], least, most }
  })

  all_valleys = List.filled_by(ice.valley_count(), valley => valley)
  suspects = all_valleys.filter(valley => not notebook.rules_out(valley, color))
  choices(suspects, notebook.wanted.of(color))
    .filter_map(valleys => theory_of(valleys, ice.supplies, clues))
}

fn theory_of(valleys: [Int], supplies: [Supply], clues: [Clue]) -> Theory? {
  // Most choices leave some trace with no source, which is quicker to see than to try each grade.
  if clues.any(clue => clue.least > 0 and not valleys.any(it => clue.reach.drains(it))) {
    return none
  }

  yields = possible_yields(valleys, supplies).filter(amounts => {
    clues.all(clue => clue.least <= stones_along(clue.reach, valleys, amounts) <= clue.most)
  })

  if yields.is_empty() { none } else { Theory { valleys, yields } }
}

// What these valleys would shed, for each way to give their outcrops a grade.
fn possible_yields(valleys: [Int], supplies: [Supply]) -> List<List<Int>> {
  var yields: List<List<Int>> = [[]]
  for valley in valleys {
    yields = yields.flat_map(start => Grade.all.map(it => start + [it.stones(supplies[valley])]))
  }

  yields
}

// Each way to choose `count` of the items, which stay in order.
fn choices(items: [Int], count: Int) -> List<List<Int>> {
  if count == 0 { return [[]] }

  var found = List<List<Int>>()
  for at, last in items {
    for start in choices(items[..at], count - 1) { found.push(start + [last]) }
  }

  found
}
