import random
import ../land/atlas { Atlas }
import ./bedrock { Bedrock }
import ./samples { Place, after_counts, three_outcrops }
import ./stones { Outcrop }

test "one count is taken from another, and what's left is matched to a valley's yields" {
  // The foot has 29 or 30 blue stones, and reach 7 has 6. That leaves 23 or 24 for valleys 0 and 1.
  sums = Sums(after_counts(three_outcrops(), [7]))
  expect sums.range(8, :blue) == Bounds { least: 29, most: 30 }
  expect sums.range(5, :blue) == Bounds { least: 23, most: 24 }
  expect List.filled_by(5, valley => sums.amounts(valley, :blue))
    == [[0, 6, 15, 24], [0, 14], [0], [0, 4], [0, 6]]
  expect List.filled_by(5, valley => sums.has_arc(valley, :blue)) == [true, true, false, true, true]
}

test "a valley that has to shed something doesn't list none" {
  sums = Sums(after_counts(three_outcrops(), [5, 1]))
  expect sums.amounts(0, :blue) == [24] and sums.amounts(0, :red) == [0]
}

// A slow, plain model, which subtracts nothing. It lists every load that could leave a reach, given
// the counts at and above it, if just `amount` stones pass `place`.
fn loads_leaving(book: Notebook, color: Color, reach: Int, place: Int, amount: Int) -> List<Int> {
  ice = book.glacier
  var loads = Set<Int>()
  if ice.reaches[reach].junction is some(it) {
    rights = loads_leaving(book, color, it.right, place, amount)
    for left in loads_leaving(book, color, it.left, place, amount) {
      for right in rights { loads.add(left + right) }
    }
  } else {
    for shed in 0..=ice.supplies[reach] * 80 / 100 { loads.add(shed) }
  }

  var kept = List<Int>()
  for load in loads {
    is_as_counted = book.samples.all(it => {
      it.reach != reach or (100 * load).ceil_div(ice.total(reach)) == it.shares.of(color)
    })

    // More than the foot's share could never get there, and leaving those out saves much time.
    is_too_many = 100 * load > book.samples[0].shares.of(color) * ice.supplies.sum()
    if is_as_counted and not is_too_many and (reach != place or load == amount) { kept.push(load) }
  }

  kept
}

fn could_pass(book: Notebook, color: Color, place: Int, amount: Int) -> Bool {
  not loads_leaving(book, color, book.glacier.foot(), place, amount).is_empty()
}

fn expect_exact(book: Notebook, color: Color, place: Int) {
  Bounds { least, most } = Sums(book).range(place, color)
  expect [least - 1, least, most, most + 1].map(it => could_pass(book, color, place, it))
    == [false, true, true, false]
}

test "a range ends at just the fewest and the most stones that could pass" (
  rock: [Outcrop?; 5],
  reaches: List<Place>,
  place: Place,
  color: Color,
) {
  expect_exact(after_counts(rock, reaches.map(it => it)), color, place)
}

test "so it does on real glaciers, after any number of stops" {
  set_time_limit(120s)
  stops = each(0..=12)
  var rng = random.new(stops), rock: Bedrock = List.filled(30, none)
  for at in 0..5 {
    rock[at] = Outcrop { color: Color.all[at % 2], grade: Grade.all[rng.below(3)] }
  }

  rng.shuffle(edit rock)

  book =
    after_counts(rock, List.filled_by(stops, _ => rng.below(58)), ice: Atlas(stops + 1).glacier)
  for color in Color.all {
    for _ in 0..4 { expect_exact(book, color, rng.below(59)) }
  }
}
