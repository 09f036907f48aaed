// The shape of a glacier, which is all on the map for anyone to see.
//
// A *reach* is a stretch of ice with no junction in it. The first reaches are the valleys, from
// left to right, so a valley and its reach have the same number. Each later reach begins where two
// earlier ones meet, and the last is the foot.
import ./stones { Supply }

pub data Junction { left: Int, right: Int }

// A reach drains the valleys `first..end`. It has no junction if it's a valley itself.
pub data Reach { first: Int, end: Int, junction: Junction? }

pub type Glacier { pub readonly supplies: List<Supply>, pub readonly reaches: List<Reach> }
  claim @supplies.size > 0 and @reaches.size == 2 * @supplies.size - 1
  claim every at in 0..@reaches.size { fits(@reaches, at, @supplies.size) }
  claim @reaches[@reaches.size - 1].first == 0
  claim @reaches[@reaches.size - 1].end == @supplies.size

// A reach is either its own valley, or drains just what two earlier neighbors drain.
spec fn fits(reaches: [Reach], at: Int, valley_count: Int) -> Bool {
  reach = reaches[at]
  0 <= reach.first < reach.end <= valley_count and match reach.junction {
    none => at < valley_count and reach.first == at and reach.end == at + 1
    some(Junction { left, right }) => at >= valley_count
      and 0 <= left < at
      and 0 <= right < at
      and reaches[left].first == reach.first
      and reaches[left].end == reaches[right].first
      and reaches[right].end == reach.end
  }
}

// Returns none unless the junctions join all the valleys into one glacier, each with its neighbor.
pub fn Glacier.of(supplies: [Supply], junctions: [Junction]) -> Glacier? {
  claim if result is some(it) { it.supplies == supplies }
  claim if result is some(it) {
    every at, junction in junctions { it.reaches[supplies.size + at].junction == junction }
  }

  if junctions.size != supplies.size - 1 { return none }

  var reaches =
    List.filled_by(supplies.size, at => Reach { first: at, end: at + 1, junction: none })
  for junction in junctions {
    left = try reaches.get(junction.left)
    right = try reaches.get(junction.right)
    if left.end != right.first { return none }
    reaches.push(Reach { first: left.first, end: right.end, junction })
  }

  foot = try reaches.last()
  if foot.first != 0 or foot.end != supplies.size { return none }
  Glacier { supplies, reaches }
}

pub fn Reach.drains(self, valley: Int) -> Bool { @first <= valley < @end }

pub fn Glacier.valley_count(self) -> Int { @supplies.size }

pub fn Glacier.foot(self) -> Int { @reaches.size - 1 }

pub fn Glacier.is_valley(self, reach: Int) -> Bool { 0 <= reach < @supplies.size }

pub fn Glacier.has(self, reach: Int) -> Bool { 0 <= reach < @reaches.size }

// All the stones that pass along a reach in a century, whatever their color.
pub fn Glacier.total(self, reach: Int) -> Int {
  require @has(reach)

  @supplies[@reaches[reach].first..@reaches[reach].end].sum()
}

// The reach that this one flows into. The foot has none.
pub fn Glacier.below(self, reach: Int) -> Int? {
  claim if result is some(next) { reach < next and @has(next) and @feeds(reach, next) }
  claim if result is none {
    every next in 0..@reaches.size { not @feeds(reach, next) }
  }

  @reaches.find_where(next => next.junction is some(it) and (it.left == reach or it.right == reach))
}

// Whether one reach flows straight into another.
pub spec fn Glacier.feeds(self, upper: Int, lower: Int) -> Bool {
  @reaches[lower].junction is some(it) and (it.left == upper or it.right == upper)
}

// Whether ice gets from a valley to a reach, by way of the junctions.
pub spec fn Glacier.flows_to(self, valley: Int, reach: Int) -> Bool {
  require @has(reach)
  decreases reach

  match @reaches[reach].junction {
    none => valley == reach
    some(it) => @flows_to(valley, it.left) or @flows_to(valley, it.right)
  }
}

// The range that a reach keeps is exactly the valleys that are upstream of it.
pub proof fn drains_what_flows_to_it(glacier: Glacier, valley: Int, reach: Int) {
  require glacier.has(reach)
  claim glacier.reaches[reach].drains(valley) == glacier.flows_to(valley, reach)
  decreases reach

  if glacier.reaches[reach].junction is some(it) {
    drains_what_flows_to_it(glacier, valley, it.left)
    drains_what_flows_to_it(glacier, valley, it.right)
  }
}
