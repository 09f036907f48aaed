import ./bedrock { Bedrock }
import ./samples { Place, after_counts, three_outcrops }
import ./stones { Outcrop }

fn valleys_of(rock: Bedrock, color: Color) -> List<Int> {
  List.filled_by(5, at => at).filter(valley => rock[valley]?.color == color)
}

// All 7^5 ways to give each of the five valleys an outcrop or none.
fn every_bedrock() -> List<Bedrock> {
  var kinds: List<Outcrop?> = [none]
  for color in Color.all {
    for grade in Grade.all { kinds.push(Outcrop { color, grade }) }
  }

  var all: List<Bedrock> = [[]]
  for _ in 0..5 {
    all = all.flat_map(start => kinds.map(kind => start + [kind]))
  }

  all
}

test "a trace has several explanations, until a count tells them apart" {
  rock: Bedrock = [none, none, Outcrop { color: :blue, grade: :small }, none, none]

  // 5% of 200 is 9 or 10 stones: a fifth of valley 2's 50, or half of valley 3's 20.
  expect fitting(after_counts(rock, [])).blue
    == [Theory { valleys: [2], yields: [[10]] }, Theory { valleys: [3], yields: [[10]] }]
  expect fitting(after_counts(rock, [6])).blue == [Theory { valleys: [2], yields: [[10]] }]
}

test "the search skips just the valleys above a count with none of a color" {
  book = after_counts(three_outcrops(), [6])
  expect List.filled_by(5, at => is_above_empty_count(book, at, :red))
    == [false, false, false, true, true]
  expect not is_above_empty_count(book, 3, :blue)
}

test "the theories are just the bedrocks that would give the same notebook" {
  set_time_limit(120s)
  wanted = each((1, 1), (2, 1), (3, 2))
  reaches: List<Int> = each([], [7], [6, 0])
  rocks =
    every_bedrock().filter(it => (valleys_of(it, :blue).size, valleys_of(it, :red).size) == wanted)

  var rocks_by_counts = Map<List<Sample>, List<Bedrock>>()
  for rock in rocks {
    rocks_by_counts.get_or_insert(after_counts(rock, reaches).samples, []).push(rock)
  }

  for _, alike in rocks_by_counts {
    found = fitting(after_counts(alike[0], reaches))
    for color in Color.all {
      expected = Set.of(alike.map(rock => valleys_of(rock, color)))
      expect Set.of(found.of(color).map(it => it.valleys)) == expected
    }
  }
}

test "the truth is always among the theories" (rock: [Outcrop?; 5], reaches: List<Place>) {
  found = fitting(after_counts(rock, reaches.map(it => it)))
  for color in Color.all {
    expect found.of(color).any(theory => theory.valleys == valleys_of(rock, color))
  }
}
