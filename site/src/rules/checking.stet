// Checks the player's flags against the counts. It's given nothing else, so it can't peek.
import ./explanations { could_shed, would_give }
import ./notebook { Notebook, Sample }
import ./stones { Color }
import ./theories

pub type Fit = fits | fails_at(reach: Int)

// Whether some sizes of outcrop under one color's flags would give every count of that color. It's
// none until they've all been planted.
pub fn fit(notebook: Notebook, flags: [Color?], color: Color) -> Fit? {
  claim (result is none) == (flags.count(flag => flag == color) != notebook.wanted.of(color))

  spec planted = flagged(flags, color)
  claim if result == Fit.fits { could_give(notebook, color, planted, notebook.samples.size) }

  // It names a count that no sizes would give with those before it, though some would give those.
  claim if result is some(:fails_at(reach)) {
    any at in 0..notebook.samples.size {
      notebook.samples[at].reach == reach
        and could_give(notebook, color, planted, at)
        and not could_give(notebook, color, planted, at + 1)
    }
  }

  valleys = flagged(flags, color)
  if valleys.size != notebook.wanted.of(color) { return none }

  // The same sizes have to give all the counts, so each count only tries those that are left.
  var left = theories.possible_yields(valleys, notebook.glacier.supplies)
  for at, sample in notebook.samples {
    invariant left.size > 0
    invariant every amounts: List<Int> {
      left.has(amounts) == gives_the_first(notebook, color, valleys, amounts, at)
    }

    prove gives_the_first(notebook, color, valleys, left[0], at)
    prove could_give(notebook, color, valleys, at)
    left = left.filter(amounts => gives(notebook, sample, color, valleys, amounts))
    prove every amounts: List<Int> {
      left.has(amounts) == gives_the_first(notebook, color, valleys, amounts, at + 1)
    }

    prove if left.is_empty() { not could_give(notebook, color, valleys, at + 1) }
    if left.is_empty() { return :fails_at(sample.reach) }
  }

  prove gives_the_first(notebook, color, valleys, left[0], notebook.samples.size)
  :fits
}

// Some sizes of outcrop in these valleys would give the notebook's first so many counts.
pub spec fn could_give(notebook: Notebook, color: Color, valleys: [Int], counts: Int) -> Bool {
  any amounts: List<Int> { gives_the_first(notebook, color, valleys, amounts, counts) }
}

pub spec fn gives_the_first(
  notebook: Notebook,
  color: Color,
  valleys: [Int],
  amounts: [Int],
  counts: Int,
) -> Bool {
  counts <= notebook.samples.size
    and could_shed(notebook.glacier.supplies, valleys, amounts)
    and every at in 0..counts {
      would_give(notebook, notebook.samples[at], color, valleys, amounts)
    }
}

fn flagged(flags: [Color?], color: Color) -> List<Int> {
  claim result == range_list(0, flags.size).filter(valley => flags[valley] == color)
  claim result.size == flags.count(flag => flag == color)

  var valleys = List<Int>()
  for valley, flag in flags {
    if flag == color { valleys.push(valley) }
  }

  valleys
}

fn gives(notebook: Notebook, sample: Sample, color: Color, valleys: [Int], amounts: [Int]) -> Bool {
  claim if amounts.size == valleys.size {
    result == would_give(notebook, sample, color, valleys, amounts)
  }

  ice = notebook.glacier
  passing = theories.stones_along(ice.reaches[sample.reach], valleys, amounts)
  stones.percent(passing, ice.total(sample.reach)) == sample.shares.of(color)
}
