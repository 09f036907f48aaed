// Grows a branching network of ice, uphill from its snout, one valley at a time. Each new valley
// is the longest of several tries, so the great branches come first and the rest fill the gaps.
import random { Rng }
import vectors { vec2 }
import ./sheet { Point }

pub const step = 20.0

// How far a valley keeps from all other ice, once it's clear of its junction.
const clearance = 64.0
const margin = 52.0
const shortest_reach = 3
const shortest_valley = 4
const tries_for_a_valley = 40
const widest_turn = 128.0.to_radians()
const uphill = (-90.0).to_radians()

// The ice has to come near each of these, to fill the sheet.
const landmarks = [vec2(130.0, 130.0), vec2(870.0, 130.0), vec2(150.0, 620.0), vec2(850.0, 620.0)]

// A point on the ice. `heading` is upstream, and `above` has the nodes that flow into this one,
// from left to right.
pub data Node { at: Point, heading: F64, below: Int?, above: List<Int> = [] }

data Branch { root: Int, is_left: Bool, nodes: List<Node> }

// The first node is the snout. Returns none if the ice ran out of room, or came out lopsided.
pub fn grow(edit rng: Rng, valley_count: Int) -> List<Node>? {
  snout = Node { at: vec2(420.0 + 160.0 * rng.float(), 712.0), heading: uphill, below: none }
  var nodes: List<Node> = [snout]
  attach(edit nodes, Branch { root: 0, is_left: false, nodes: climb(edit rng, nodes, snout) })

  for _ in 1..valley_count {
    roots = List.filled_by(nodes.size, at => at).filter(at => has_room(nodes, at))
    var tries = List<Branch>()
    for _ in 0..tries_for_a_valley { tries.push(sprout(edit rng, nodes, try rng.choice(roots))) }
    best = try tries.max_by(branch => branch.nodes.size)
    if best.nodes.size < shortest_valley { return none }
    attach(edit nodes, best)
  }

  is_spread_out = landmarks.all(mark => nodes.any(node => sheet.distance(node.at, mark) < 130.0))
  if is_spread_out { nodes } else { none }
}

// A junction keeps away from the snout, the valley heads and other junctions, so that every reach
// is long enough for a marker.
fn has_room(nodes: [Node], root: Int) -> Bool {
  var lower = root, upper = root
  for _ in 1..shortest_reach {
    lower = nodes[lower].below else return false
    [next] = nodes[upper].above else return false
    upper = next
    if nodes[lower].above.size != 1 or nodes[upper].above.size != 1 { return false }
  }

  lower > 0
}

fn sprout(edit rng: Rng, nodes: [Node], root: Int) -> Branch {
  is_left = rng.chance(0.5)
  turn = (44.0 + 22.0 * rng.float()).to_radians()
  start = Node {
    ..nodes[root],
    heading: nodes[root].heading + (if is_left { -turn } else { turn }),
  }

  Branch { root, is_left, nodes: climb(edit rng, nodes, start) }
}

// Winds away from `start` until it nears other ice or the edge of the sheet.
fn climb(edit rng: Rng, nodes: [Node], start: Node) -> List<Node> {
  (phase, curl) = (rng.float() * 6.3, rng.normal() * 0.035)
  var path = List<Node>(), at = start.at, heading = start.heading
  for taken in 1..=30 {
    at = at + sheet.toward(heading) * step
    room = min(clearance, 13.0 * F64(taken))
    if (heading - uphill).abs() > widest_turn or not is_on_sheet(at) { break }
    if nodes.any(node => sheet.distance(node.at, at) < room) { break }

    path.push(Node { at, heading, below: none })
    heading += curl + 0.15 * (phase + F64(taken) * 0.55).sin()

    // A gentle pull uphill keeps a valley from curling back on itself.
    heading += 0.05 * (uphill - heading)
  }

  path
}

// The bottom of the sheet is lowland, where the snout drops its stones.
fn is_on_sheet(at: Point) -> Bool {
  lowland = if (at.x - 500.0).abs() < 120.0 { 700.0 } else { 740.0 }
  margin <= at.x <= sheet.width - margin and margin <= at.y <= lowland
}

fn attach(edit nodes: List<Node>, branch: Branch) {
  var below = branch.root
  for node in branch.nodes {
    added = nodes.size
    if branch.is_left {
      nodes[below].above.insert(0, added)
    } else {
      nodes[below].above.push(added)
    }

    nodes.push(Node { ..node, below })
    below = added
  }
}
