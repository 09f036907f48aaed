// Checks the player's flags against the counts. It's given nothing else, so it can't peek.
import ./notebook { Notebook, Sample }
import ./stones { Color }
import ./theories

pub type Fit = fits | fails_at(reach: Int)

// Whether some sizes of outcrop under one color's flags would give every count of that color. It's
// none until they've all been planted.
pub fn fit(notebook: Notebook, flags: [Color?], color: Color) -> Fit? {
  valleys = flagged(flags, color)
  if valleys.size != notebook.wanted.of(color) { return none }

  // The same sizes have to give all the counts, so each count only tries those that are left.
  var left = theories.possible_yields(valleys, notebook.glacier.supplies)
  for sample in notebook.samples {
    left = left.filter(amounts => gives(notebook, sample, color, valleys, amounts))
    if left.is_empty() { return :fails_at(sample.reach) }
  }

  :fits
}

fn flagged(flags: [Color?], color: Color) -> List<Int> {
  var valleys = List<Int>()
  for valley, flag in flags {
    if flag == color { valleys.push(valley) }
  }

  valleys
}

fn gives(notebook: Notebook, sample: Sample, color: Color, valleys: [Int], amounts: [Int]) -> Bool {
  ice = notebook.glacier
  passing = theories.stones_along(ice.reaches[sample.reach], valleys, amounts)
  stones.percent(passing, ice.total(sample.reach)) == sample.shares.of(color)
}
