// Proves that the real outcrops explain a true notebook. None of this is run.
import ./bedrock { Bedrock, are_balanced }
import ./explanations { coming_down, could_shed, explains, is_rising, rounds_up_to, would_give }
import ./glacier { Glacier, Reach }
import ./notebook { Notebook }
import ./stones { Color, Load, Shares }
import ./sums

// Blue and red are the load's real shares, rounded up to a whole percent.
pub spec fn shows(shares: Shares, load: Load) -> Bool {
  total = load.blue + load.red + load.plain
  rounds_up_to(load.blue, total, shares.blue) and rounds_up_to(load.red, total, shares.red)
}

// The valleys before `end` that have an outcrop of this color.
pub spec fn sources(rock: Bedrock, color: Color, end: Int) -> [Int] {
  require 0 <= end <= rock.size
  claim result.size == rock[..end].count(outcrop => outcrop?.color == color)
  claim every valley in result { 0 <= valley < end and rock[valley]?.color == color }
  claim every valley in 0..end { result.has(valley) == (rock[valley]?.color == color) }
  claim is_rising(result)

  if end == 0 { return [] }
  earlier = sources(rock, color, end - 1)
  if rock[end - 1]?.color == color { earlier + [end - 1] } else { earlier }
}

// The stones of this color that each of those valleys sheds.
pub spec fn amounts(rock: Bedrock, loads: [Load], color: Color, end: Int) -> [Int] {
  require 0 <= end <= rock.size and rock.size <= loads.size
  claim result.size == sources(rock, color, end).size
  claim every at, valley in sources(rock, color, end) { result[at] == loads[valley].of(color) }

  if end == 0 { return [] }
  earlier = amounts(rock, loads, color, end - 1)
  if rock[end - 1]?.color == color { earlier + [loads[end - 1].of(color)] } else { earlier }
}

pub proof fn explains_the_counts(notebook: Notebook, rock: Bedrock, loads: [Load], color: Color) {
  require are_balanced(notebook.glacier, rock, loads)
  require notebook.wanted.of(color) == rock.count(outcrop => outcrop?.color == color)
  require every it in notebook.samples {
    notebook.glacier.has(it.reach) and shows(it.shares, loads[it.reach])
  }

  spec valleys = sources(rock, color, rock.size)
  spec shed = amounts(rock, loads, color, rock.size)
  claim explains(notebook, color, valleys, shed)

  prove every it in notebook.samples { would_give(notebook, it, color, valleys, shed) } by {
    is_the_load(notebook.glacier, rock, loads, color, it.reach)
    bedrock.keeps_every_stone(notebook.glacier, rock, loads, it.reach)
  }
}

// The real loads of a color keep to the three facts that the sums use.
pub proof fn could_be_the_loads(notebook: Notebook, rock: Bedrock, loads: [Load], color: Color) {
  require are_balanced(notebook.glacier, rock, loads)
  require every it in notebook.samples {
    notebook.glacier.has(it.reach) and shows(it.shares, loads[it.reach])
  }

  claim sums.could_flow(notebook, color, loads.map(load => load.of(color)))

  prove every it in notebook.samples {
    rounds_up_to(loads[it.reach].of(color), notebook.glacier.total(it.reach), it.shares.of(color))
  } by {
    bedrock.keeps_every_stone(notebook.glacier, rock, loads, it.reach)
  }
}

// The guide adds up the valleys that a reach drains, and the ice adds up its junctions. They agree.
proof fn is_the_load(ice: Glacier, rock: Bedrock, loads: [Load], color: Color, reach: Int) {
  require are_balanced(ice, rock, loads) and ice.has(reach)

  spec valleys = sources(rock, color, rock.size)
  spec shed = amounts(rock, loads, color, rock.size)
  claim coming_down(ice.reaches[reach], valleys, shed) == loads[reach].of(color)

  decreases reach

  if ice.reaches[reach].junction is some(it) {
    is_the_load(ice, rock, loads, color, it.left)
    is_the_load(ice, rock, loads, color, it.right)
    joins(ice.reaches[it.left], ice.reaches[it.right], ice.reaches[reach], valleys, shed)
  } else {
    is_a_valleys_own(ice.reaches[reach], rock, loads, color, rock.size)
  }
}

proof fn joins(left: Reach, right: Reach, both: Reach, valleys: [Int], shed: [Int]) {
  require both.first == left.first <= left.end == right.first
  require right.first <= right.end == both.end
  claim coming_down(both, valleys, shed)
    == coming_down(left, valleys, shed) + coming_down(right, valleys, shed)
}

proof fn is_a_valleys_own(reach: Reach, rock: Bedrock, loads: [Load], color: Color, end: Int) {
  require 0 <= end <= rock.size <= loads.size and 0 <= reach.first and reach.end == reach.first + 1

  spec is_source = reach.first < end and rock[reach.first]?.color == color
  claim coming_down(reach, sources(rock, color, end), amounts(rock, loads, color, end))
    == if is_source { loads[reach.first].of(color) } else { 0 }

  decreases end

  if end > 0 { is_a_valleys_own(reach, rock, loads, color, end - 1) }
}

// Flags on just the outcrops of a color are in just its sources.
pub proof fn are_flagged(rock: Bedrock, flags: [Color?], color: Color, end: Int) {
  require 0 <= end <= rock.size and flags.size == rock.size
  require every valley, flag in flags { (flag == color) == (rock[valley]?.color == color) }
  claim range_list(0, end).filter(valley => flags[valley] == color) == sources(rock, color, end)
  decreases end

  if end > 0 { are_flagged(rock, flags, color, end - 1) }
}
