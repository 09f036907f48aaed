// What adding and subtracting the counts says of each place, one color at a time.
import ./explanations { is_yield, rounds_up_to }
import ./glacier { Junction }
import ./notebook { Notebook }
import ./stones { Color, Grade, Supply }

// The fewest and the most stones of a color that could pass a place.
pub data Bounds { least: Int, most: Int }

// It's made from a notebook alone, so it can't know where the outcrops are.
pub type Sums { supplies: List<Supply>, blue: List<Bounds>, red: List<Bounds> }

pub fn Sums.new(notebook: Notebook) -> Sums {
  Sums {
    supplies: notebook.glacier.supplies,
    blue: ranges(notebook, :blue),
    red: ranges(notebook, :red),
  }
}

pub fn Sums.range(self, reach: Int, color: Color) -> Bounds {
  if color == :blue { @blue[reach] } else { @red[reach] }
}

// Which of none and its three yields a valley could shed, with 0 for none.
pub fn Sums.amounts(self, valley: Int, color: Color) -> List<Int> {
  claim every amount: Int {
    result.has(amount)
      == ((amount == 0 or is_yield(@supplies[valley], amount))
        and @range(valley, color).has(amount))
  }

  yields = Grade.all.map(grade => grade.stones(@supplies[valley]))
  ([0] + yields).filter(amount => @range(valley, color).has(amount))
}

// Whether the sums leave room for an outcrop of this color in a valley.
pub fn Sums.has_arc(self, valley: Int, color: Color) -> Bool {
  claim result == any amount in @amounts(valley, color) { amount != 0 }

  @amounts(valley, color).any(amount => amount > 0)
}

pub fn Bounds.has(self, amount: Int) -> Bool { @least <= amount <= @most }

fn Bounds.plus(self, other: Bounds) -> Bounds {
  Bounds { least: @least + other.least, most: @most + other.most }
}

fn Bounds.minus(self, other: Bounds) -> Bounds {
  Bounds { least: @least - other.most, most: @most - other.least }
}

fn Bounds.within(self, other: Bounds) -> Bounds {
  Bounds { least: max(@least, other.least), most: min(@most, other.most) }
}

// Whether these loads of a color, one for each reach, keep to the three facts that the sums use.
pub spec fn could_flow(notebook: Notebook, color: Color, loads: [Int]) -> Bool {
  ice = notebook.glacier
  loads.size == ice.reaches.size
    and every sample in notebook.samples {
      ice.has(sample.reach)
        and rounds_up_to(loads[sample.reach], ice.total(sample.reach), sample.shares.of(color))
    }
    and every at in 0..loads.size {
      loads[at] >= 0 and match ice.reaches[at].junction {
        none => 100 * loads[at] <= 80 * ice.supplies[at]
        some(it) => loads[at] == loads[it.left] + loads[it.right]
      }
    }
}

spec fn covers(found: [Bounds], loads: [Int]) -> Bool {
  every at in 0..found.size { found[at].least <= loads[at] <= found[at].most }
}

// The ice never forks, so one pass down it and one back up bring every count to every place.
fn ranges(notebook: Notebook, color: Color) -> List<Bounds> {
  claim result.size == notebook.glacier.reaches.size

  // No load that the three facts allow is left out.
  claim every loads: List<Int> {
    if could_flow(notebook, color, loads) { covers(result, loads) }
  }

  var found = added_up(notebook, color)
  for at, reach in reverse notebook.glacier.reaches {
    invariant every loads: List<Int> {
      if could_flow(notebook, color, loads) { covers(found, loads) }
    }

    Junction { left, right } = reach.junction else continue
    found[left] = found[left].within(found[at].minus(found[right]))
    found[right] = found[right].within(found[at].minus(found[left]))
  }

  found
}

// The ranges that follow from just the counts at each place and above it.
fn added_up(notebook: Notebook, color: Color) -> List<Bounds> {
  claim result.size == notebook.glacier.reaches.size
  claim every loads: List<Int> {
    if could_flow(notebook, color, loads) { covers(result, loads) }
  }

  var found = List<Bounds>()
  for at, reach in notebook.glacier.reaches {
    invariant every loads: List<Int> {
      if could_flow(notebook, color, loads) { covers(found, loads) }
    }

    entering = match reach.junction {
      none => Bounds { least: 0, most: Grade.rich.stones(notebook.glacier.supplies[at]) }
      some(junction) => found[junction.left].plus(found[junction.right])
    }

    found.push(
      if counted(notebook, at, color) is some(it) { entering.within(it) } else { entering }
    )
  }

  found
}

fn counted(notebook: Notebook, reach: Int, color: Color) -> Bounds? {
  claim every loads: List<Int> {
    if could_flow(notebook, color, loads) and result is some(it) {
      it.least <= loads[reach] <= it.most
    }
  }

  shares = try notebook.shares_at(reach)
  (least, most) = stones.stones_behind(shares.of(color), notebook.glacier.total(reach))
  Bounds { least, most }
}
