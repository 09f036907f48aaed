// What adding and subtracting the counts says of each place, one color at a time.
import ./explanations { is_yield, rounds_up_to }
import ./glacier { Junction }
import ./notebook { Notebook }
import ./stones { Color, Grade, Supply }

// The fewest and the most stones of a color that could pass a place.
pub data Bounds { least: Int, most: Int }

// It's made from a notebook alone, so it can't know where the outcrops are.
pub type Sums { supplies: List<Supply>, blue: List<Bounds>, red: List<Bounds> }

pub fn Sums.new(notebook: Notebook) -> Sums {
  Sums {
    supplies: notebook.glacier.supplies,
    blue: ranges(notebook, :blue),
    red: ranges(notebook, :red),
  }
}

pub fn Sums.range(self, reach: Int, color: Color) -> Bounds {
  if color == :blue { @blue[reach] } else { @red[reach] }
}

// Which of none and its three yields a valley could shed, with 0 for none.
pub fn Sums.amounts(self, valley: Int, color: Color) -> List<Int> {
  claim every amount: Int {
    result.has(amount)
      == ((amount == 0 or is_yield(@supplies[valley], amount))
        and @range(valley, color).has(amount))
  }

  yields = Grade.all.map(grade => grade.stones(@supplies[valley]))
  ([0] + yields).filter(amount => @range(valley, color).has(amount))
}

// Whether the sums leave room for an outcrop of this color in a valley.
pub fn Sums.has_arc(self, valley: Int, color: Color) -> Bool {
  claim result == any amount in @amounts(valley, color) { amount != 0 }

  @amounts(valley, color).any(amount => amount > 0)
}

pub fn Bounds.has(self, amount: Int) -> Bool { @least <= amount <= @most }

fn Bounds.plus(self, other: Bounds) -> Bounds {
  Bounds { least: @least + other.least, most: @most + other.most }
}

fn Bounds.minus(self, other: Bounds) -> Bounds {
  Bounds { least: @least - other.most, most: @most - other.least }
}

fn Bounds.within(self, other: Bounds) -> Bounds {
  Bounds { least: max(@least, other.least), most: min(@most, other.most) }
}

// Whether these loads of a color, one for each reach, keep to the three facts that the sums use.
pub spec fn could_flow(notebook: Notebook, color: Color, loads: [Int]) -> Bool {
  ice = notebook.glacier
  loads.size == ice.reaches.size
    and every sample in notebook.samples {
      ice.has(sample.reach)
        and rounds_up_to(loads[sample.reach], ice.total(sample.reach), sample.shares.of(color))
    }
    and every at in 0..loads.size {
      loads[at] >= 0 and match ice.reaches[at].junction {
        none => 100 * loads[at] <= 80 * ice.supplies[at]
        some(it) => loads[at] == loads[it.left] + loads[it.right]
      }
    }
}

spec fn covers(found: [Bounds], loads: [Int]) -> Bool {
  every at in 0..found.size { found[at].least <= loads[at] <= found[at].most }
}

// The place has been counted, and had none of this color.
pub spec fn is_counted_empty(notebook: Notebook, reach: Int, color: Color) -> Bool {
  notebook.shares_at(reach) is some(shares) and shares.of(color) == 0
}

spec fn keeps_to_empty_counts(notebook: Notebook, color: Color, found: [Bounds]) -> Bool {
  every at in 0..found.size {
    found[at].least >= 0 and if is_counted_empty(notebook, at, color) { found[at].most <= 0 }
  }
}

spec fn bounds_its_branches(notebook: Notebook, found: [Bounds], at: Int) -> Bool {
  if notebook.glacier.reaches[at].junction is some(it) {
    found[it.left].most <= found[at].most and found[it.right].most <= found[at].most
  }
}

// The ice never forks, so one pass down it and one back up bring every count to every place.
fn ranges(notebook: Notebook, color: Color) -> List<Bounds> {
  claim result.size == notebook.glacier.reaches.size

  // No load that the three facts allow is left out.
  claim every loads: List<Int> {
    if could_flow(notebook, color, loads) { covers(result, loads) }
  }

  claim keeps_to_empty_counts(notebook, color, result)
  claim every at in 0..result.size { bounds_its_branches(notebook, result, at) }

  var found = added_up(notebook, color)
  for at, reach in reverse notebook.glacier.reaches {
    Junction { left, right } = reach.junction else continue
    found[left] = found[left].within(found[at].minus(found[right]))
    found[right] = found[right].within(found[at].minus(found[left]))
  }

  found
}

// The ranges that follow from just the counts at each place and above it.
fn added_up(notebook: Notebook, color: Color) -> List<Bounds> {
  claim result.size == notebook.glacier.reaches.size
  claim every loads: List<Int> {
    if could_flow(notebook, color, loads) { covers(result, loads) }
  }

  claim keeps_to_empty_counts(notebook, color, result)

  var found = List<Bounds>()
  for at, reach in notebook.glacier.reaches {
    entering = match reach.junction {
      none => Bounds { least: 0, most: Grade.rich.stones(notebook.glacier.supplies[at]) }
      some(junction) => found[junction.left].plus(found[junction.right])
    }

    found.push(
      if counted(notebook, at, color) is some(it) { entering.within(it) } else { entering }
    )
  }

  found
}

fn counted(notebook: Notebook, reach: Int, color: Color) -> Bounds? {
  claim if is_counted_empty(notebook, reach, color) { result?.most == 0 }
  claim every loads: List<Int> {
    if could_flow(notebook, color, loads) and result is some(it) {
      it.least <= loads[reach] <= it.most
    }
  }

  shares = try notebook.shares_at(reach)
  (least, most) = stones.stones_behind(shares.of(color), notebook.glacier.total(reach))
  Bounds { least, most }
}

// A count with none of a color takes that arc from every valley above it.
pub proof fn clears_all_above(notebook: Notebook, reach: Int, valley: Int, color: Color) {
  require notebook.glacier.has(reach) and notebook.glacier.flows_to(valley, reach)
  require is_counted_empty(notebook, reach, color)
  claim if Sums(notebook).has_arc(valley, color) returns has_arc { not has_arc }

  is_no_more_above(notebook, ranges(notebook, color), reach, valley)
}

proof fn is_no_more_above(notebook: Notebook, found: [Bounds], reach: Int, valley: Int) {
  require notebook.glacier.has(reach) and found.size == notebook.glacier.reaches.size
  require every at in 0..found.size { bounds_its_branches(notebook, found, at) }
  claim if notebook.glacier.flows_to(valley, reach) {
    0 <= valley < found.size and found[valley].most <= found[reach].most
  }

  decreases reach

  if notebook.glacier.reaches[reach].junction is some(it) {
    is_no_more_above(notebook, found, it.left, valley)
    is_no_more_above(notebook, found, it.right, valley)
  }
}
