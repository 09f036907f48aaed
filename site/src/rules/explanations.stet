// What it means for some outcrops to explain a notebook. The guide's theories are proved against
// these definitions, which are never run.
import ./glacier { Reach }
import ./notebook { Notebook, Sample }
import ./stones { Color, Supply }

// Outcrops of this color in these valleys, shedding these amounts, would give every count.
pub spec fn explains(notebook: Notebook, color: Color, valleys: [Int], amounts: [Int]) -> Bool {
  valleys.size == notebook.wanted.of(color)
    and is_rising(valleys)
    and could_shed(notebook.glacier.supplies, valleys, amounts)
    and every sample in notebook.samples { would_give(notebook, sample, color, valleys, amounts) }
}

// Valleys are listed from left to right, so none is listed twice.
pub spec fn is_rising(valleys: [Int]) -> Bool {
  every later in 0..valleys.size {
    every earlier in 0..later { valleys[earlier] < valleys[later] }
  }
}

pub spec fn could_shed(supplies: [Supply], valleys: [Int], amounts: [Int]) -> Bool {
  amounts.size == valleys.size and every at in 0..valleys.size {
    0 <= valleys[at] < supplies.size and is_yield(supplies[valleys[at]], amounts[at])
  }
}

// An outcrop colors 20%, 50% or 80% of its valley's stones.
pub spec fn is_yield(supply: Int, amount: Int) -> Bool {
  100 * amount == 20 * supply or 100 * amount == 50 * supply or 100 * amount == 80 * supply
}

pub spec fn would_give(
  notebook: Notebook,
  sample: Sample,
  color: Color,
  valleys: [Int],
  amounts: [Int],
) -> Bool {
  ice = notebook.glacier
  ice.has(sample.reach)
    and rounds_up_to(
      coming_down(ice.reaches[sample.reach], valleys, amounts),
      ice.total(sample.reach),
      sample.shares.of(color),
    )
}

pub spec fn rounds_up_to(part: Int, whole: Int, percent: Int) -> Bool {
  (percent - 1) * whole < 100 * part <= percent * whole
}

// The sum of the amounts whose valleys the reach drains.
pub spec fn coming_down(reach: Reach, valleys: [Int], amounts: [Int]) -> Int {
  if valleys.is_empty() or amounts.size != valleys.size { return 0 }
  last = valleys.size - 1
  own = if reach.first <= valleys[last] < reach.end { amounts[last] } else { 0 }
  coming_down(reach, valleys[..last], amounts[..last]) + own
}

// Every outcrop sheds something, so a reach has a trace just when it drains one of the valleys.
pub proof fn leaves_a_trace(reach: Reach, supplies: [Supply], valleys: [Int], amounts: [Int]) {
  require could_shed(supplies, valleys, amounts)
  claim coming_down(reach, valleys, amounts) >= 0
  claim (coming_down(reach, valleys, amounts) > 0)
    == any valley in valleys { reach.first <= valley < reach.end }

  if valleys.size > 0 {
    leaves_a_trace(reach, supplies, valleys[..valleys.size - 1], amounts[..valleys.size - 1])
  }
}
