import ./bedrock { Bedrock }
import ./samples { Place, after_counts, three_outcrops }
import ./stones { Grade, Outcrop }

test "a color is only checked once all its own flags are planted" {
  book = after_counts(three_outcrops(), [])
  flags: List<Color?> = [:blue, none, :red, none, none]
  expect fit(book, flags, :blue) is none and fit(book, flags, :red) == :fits
}

test "it names the first count that fails, in the order made" {
  // 14 + 16 would give the foot's 30 blue stones, but not the 24 of valley 0 or the 6 of reach 7.
  flags: List<Color?> = [none, :blue, none, :blue, none]
  expect fit(after_counts(three_outcrops(), [2]), flags, :blue) == :fits
  expect fit(after_counts(three_outcrops(), [2, 7, 0]), flags, :blue) == :fails_at(7)
  expect fit(after_counts(three_outcrops(), [2, 0, 7]), flags, :blue) == :fails_at(0)
}

// A slow, plain model. It puts outcrops of every size under the flags, and counts their stones.
fn counts_matched_at_best(book: Notebook, flags: [Color?], color: Color) -> Int {
  var rocks: List<Bedrock> = [[]]
  for flag in flags {
    var kinds: List<Outcrop?> = [none]
    if flag == color {
      kinds = Grade.all.map(grade => some(Outcrop { color, grade }))
    }

    rocks = rocks.flat_map(start => kinds.map(kind => start + [kind]))
  }

  var best = 0
  for rock in rocks {
    loads = bedrock.carry(book.glacier, rock)
    miss = book.samples.find_where(it => loads[it.reach].shares().of(color) != it.shares.of(color))
    best = max(best, miss else book.samples.size)
  }

  best
}

test "wherever the flags are, it agrees with trying every size of outcrop under them" (
  rock: [Outcrop?; 5],
  reaches: List<Place>,
  color: Color,
) {
  book = after_counts(rock, reaches.map(it => it))
  for chosen in 0..32 {
    flags = List.filled_by(5, at => if (chosen >> at) % 2 == 1 { some(color) } else { none })
    if flags.count(flag => flag == color) != book.wanted.of(color) { continue }
    miss = book.samples.get(counts_matched_at_best(book, flags, color))
    expect fit(book, flags, color)
      == if miss is some(it) { Fit.fails_at(it.reach) } else { Fit.fits }
  }
}
