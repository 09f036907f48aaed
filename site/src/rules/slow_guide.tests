// A slow, plain guide to compare the real one with. She tries every way to place and grade the
// outcrops, and shares no code with the real one.
import random
import ../land/atlas { Atlas }
import ./deal { Level }
import ./expedition { Expedition }
import ./glacier { Glacier, Junction, Reach }
import ./guide
import ./notebook { Notebook }
import ./stones { Color, Grade, Outcrop }
import ./theories

// One color's outcrops, and the stones of that color that each sheds.
data Layout { valleys: List<Int> = [], amounts: List<Int> = [] }

fn every_layout(ice: Glacier, outcrops: Int) -> List<Layout> {
  if outcrops == 0 { return [Layout {}] }

  var layouts = List<Layout>()
  for start in every_layout(ice, outcrops - 1) {
    for valley in (start.valleys.last() else -1) + 1..ice.supplies.size {
      for percent in [20, 50, 80] {
        amount = ice.supplies[valley] * percent / 100
        layouts.push(Layout {
          valleys: start.valleys + [valley],
          amounts: start.amounts + [amount],
        })
      }
    }
  }

  layouts
}

fn Layout.share_at(self, ice: Glacier, reach: Int) -> Int {
  (first, end) = (ice.reaches[reach].first, ice.reaches[reach].end)
  var colored = 0
  for at, valley in @valleys {
    if first <= valley < end { colored += @amounts[at] }
  }

  (100 * colored).ceil_div(ice.supplies[first..end].sum())
}

fn layouts_that_fit(book: Notebook, color: Color) -> List<Layout> {
  every_layout(book.glacier, if color == :blue { book.wanted.blue } else { book.wanted.red })
    .filter(layout => book.samples.all(it => {
      layout.share_at(book.glacier, it.reach)
        == if color == :blue { it.shares.blue } else { it.shares.red }
    }))
}

// The valleys of blue and of red.
type Answer = (List<Int>, List<Int>)

// Each answer that could be true, and in how many ways.
fn answers(blues: [Layout], reds: [Layout]) -> Map<Answer, Int> {
  var ways = Map<Answer, Int>()
  for blue in blues {
    for red in reds {
      if blue.valleys.any(valley => red.valleys.has(valley)) { continue }
      ways.get_or_insert((blue.valleys, red.valleys), 0) += 1
    }
  }

  ways
}

// Of all the ways that both colors could lie, the part that would show this one at a place.
fn part(ways: Map<Answer, Int>, color: Color, place: Reach) -> F64 {
  var showing = 0
  for answer, times in ways {
    valleys = if color == :blue { answer.0 } else { answer.1 }
    if valleys.any(valley => place.first <= valley < place.end) { showing += times }
  }

  F64(showing) / F64(ways.values().sum())
}

fn doubt<T: Key + Copy>(outcomes: [T]) -> F64 {
  var times = Map<T, Int>()
  for outcome in outcomes { times.get_or_insert(outcome, 0) += 1 }
  times.values().sum(n => F64(n) / F64(outcomes.size) * (F64(outcomes.size) / F64(n)).log2())
}

// The mutual information between a color's valleys and its share at a place.
fn bits_learned(layouts: [Layout], ice: Glacier, reach: Int) -> F64 {
  both = layouts.map(it => (it.valleys, it.share_at(ice, reach)))
  doubt(both.map(it => it.0)) + doubt(both.map(it => it.1)) - doubt(both)
}

fn expect_the_same_advice(book: Notebook) {
  (all_blues, all_reds) = (layouts_that_fit(book, :blue), layouts_that_fit(book, :red))
  ways = answers(all_blues, all_reds)
  possible = (Set.of(ways.keys().map(it => it.0)), Set.of(ways.keys().map(it => it.1)))
  blues = all_blues.filter(it => possible.0.has(it.valleys))
  reds = all_reds.filter(it => possible.1.has(it.valleys))

  advice = guide.advise(book)
  for (color, layouts) in [(Color.blue, blues), (Color.red, reds)] {
    considered = theories.fitting(book).of(color).flat_map(theory => {
      theory.yields.map(amounts => Layout { valleys: theory.valleys, amounts })
    })

    expect considered.size == layouts.size and Set.of(considered) == Set.of(layouts)
    expect advice.hunch(color).odds == List.filled_by(
      book.glacier.supplies.size,
      at => part(ways, color, book.glacier.reaches[at]),
    )
  }

  expect ways.get((advice.blue.valleys, advice.red.valleys)) == ways.values().max()
  expect (advice.suggestion is none) == (ways.size == 1)

  next = advice.suggestion else return
  expect next.blue_chance == part(ways, :blue, book.glacier.reaches[next.reach])
  expect next.red_chance == part(ways, :red, book.glacier.reaches[next.reach])
  bits = List.filled_by(book.glacier.reaches.size, reach => {
    bits_learned(blues, book.glacier, reach) + bits_learned(reds, book.glacier, reach)
  })

  expect bits.all(other => other <= bits[next.reach] + 1e-9)
}

// Valleys this alike leave many answers, in which the colors compete for them.
fn seven_valleys() -> Glacier {
  pairs = [(0, 1), (7, 2), (3, 4), (5, 6), (9, 10), (8, 11)]
  Glacier.of([50, 20, 80, 50, 20, 80, 50], pairs.map(((left, right)) => Junction { left, right }))
    else panic("the sample is a glacier")
}

test "the guide agrees with the slow one after each count, on a crowded glacier" (seed: Int) {
  set_time_limit(120s)
  var rng = random.new(seed)
  for level in Level.all {
    var rock = List.filled_by(7, at => if at < level.blue + level.red {
      some(Outcrop {
        color: if at < level.blue { :blue } else { :red },
        grade: Grade.all[rng.below(3)],
      })
    } else {
      none
    })

    rng.shuffle(edit rock)
    var trip = Expedition(seven_valleys(), rock, 4)
    for _ in 0..4 {
      expect_the_same_advice(trip.notebook)
      trip.count(rng.below(12))
    }
  }
}

test "the guide agrees with the slow one when the stops run out, on a real glacier" {
  set_time_limit(120s)
  (number, level) = (each(2, 90, 48262), each(Level.all))
  var trip = deal.deal(Atlas(number).glacier, level, number), rng = random.new(number)
  while trip.stops_left() > 0 { trip.count(rng.below(59)) }
  expect_the_same_advice(trip.notebook)
}
