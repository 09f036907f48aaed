// The hidden outcrops, and the loads that they put on each reach.
import ./glacier { Glacier }
import ./stones { Color, Load, Outcrop }

// Each valley's outcrop, if it has one.
pub type Bedrock = List<Outcrop?>

// The load on every reach.
pub fn carry(glacier: Glacier, bedrock: Bedrock) -> List<Load> {
  require bedrock.size == glacier.valley_count()
  claim are_balanced(glacier, bedrock, result)

  var loads = List<Load>()
  for at, reach in glacier.reaches {
    loads.push(match reach.junction {
      none => stones.shed(glacier.supplies[at], bedrock[at])
      some(junction) => loads[junction.left].plus(loads[junction.right])
    })
  }

  loads
}

pub spec fn are_balanced(glacier: Glacier, bedrock: Bedrock, loads: [Load]) -> Bool {
  bedrock.size == glacier.valley_count()
    and loads.size == glacier.reaches.size
    and every at in 0..loads.size { is_balanced(glacier, bedrock, loads, at) }
}

// A valley carries what it sheds. Below a junction, the load of each stone is the sum of the loads
// that enter it.
spec fn is_balanced(glacier: Glacier, bedrock: Bedrock, loads: [Load], at: Int) -> Bool {
  match glacier.reaches[at].junction {
    none => loads[at] == stones.shed(glacier.supplies[at], bedrock[at])
    some(it) => loads[at].blue == loads[it.left].blue + loads[it.right].blue
      and loads[at].red == loads[it.left].red + loads[it.right].red
      and loads[at].plain == loads[it.left].plain + loads[it.right].plain
  }
}

// The collector is never misled: a color is on a reach just when an outcrop of it is upstream.
// Nothing drifts up the ice or into a side valley, and nothing goes missing on the way down.
pub proof fn travels_only_downstream(
  glacier: Glacier,
  bedrock: Bedrock,
  loads: [Load],
  reach: Int,
  color: Color,
) {
  require are_balanced(glacier, bedrock, loads) and glacier.has(reach)
  claim (loads[reach].of(color) > 0) == any valley in 0..bedrock.size {
    glacier.flows_to(valley, reach) and bedrock[valley]?.color == color
  }

  decreases reach

  if glacier.reaches[reach].junction is some(it) {
    travels_only_downstream(glacier, bedrock, loads, it.left, color)
    travels_only_downstream(glacier, bedrock, loads, it.right, color)
  }
}

// The total that the map gives for a reach is the real one, wherever the outcrops are.
pub proof fn keeps_every_stone(glacier: Glacier, bedrock: Bedrock, loads: [Load], reach: Int) {
  require are_balanced(glacier, bedrock, loads) and glacier.has(reach)
  claim loads[reach].total() == glacier.total(reach)
  decreases reach

  if glacier.reaches[reach].junction is some(it) {
    keeps_every_stone(glacier, bedrock, loads, it.left)
    keeps_every_stone(glacier, bedrock, loads, it.right)
  }
}
