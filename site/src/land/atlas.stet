// A numbered glacier: its junctions and supplies for the rules, and its courses for the map.
import random
import ../rules/glacier { Glacier, Junction, Reach }
import ../rules/stones { Supply }
import ./sheet { Point }
import ./streams { Node }

// The names are in order from left to right, so "Bear to Fox" says which valleys a reach drains.
const names: List<Text> = [
  "Alder", "Aster", "Bear", "Birch", "Cairn", "Crow", "Dove", "Echo", "Elk", "Fox",
  "Gale", "Hare", "Ibex", "Jay", "Kite", "Lark", "Lynx", "Moss", "Nettle", "Owl",
  "Pika", "Quartz", "Raven", "Sedge", "Tarn", "Umber", "Vole", "Wolf", "Yarrow", "Zephyr",
]

const supplies: List<Supply> = [30, 40, 50, 60, 70, 80, 90]

const marker_spacing = 38.0

pub const last_number = 99_999

pub type GlacierNumber = Int where 1 <= it <= last_number, "Choose a number from 1 to 99,999."

// Each reach's course runs downstream, and ends just short of the next junction.
pub data Atlas { number: GlacierNumber, glacier: Glacier, courses: List<List<Node>> }

// The reaches that have been met so far, on a walk round the network from left to right.
data Walk {
  valleys: List<List<Node>> = [],
  trunks: List<List<Node>> = [],
  junctions: List<Junction> = [],
}

pub fn Atlas.new(number: GlacierNumber) -> Atlas {
  var rng = random.new(number)
  loop {
    nodes = streams.grow(edit rng, names.size) else continue
    var walk = Walk {}
    _ = walk.follow(nodes, 0)
    sizes = names.map(_ => supplies[rng.below(supplies.size)])
    glacier = Glacier.of(sizes, walk.junctions) else panic("the streams make a tree")
    atlas = Atlas { number, glacier, courses: walk.valleys + walk.trunks }
    if not atlas.is_crowded() { return atlas }
  }
}

fn Atlas.is_crowded(self) -> Bool {
  spots = List.filled_by(@courses.size, reach => @spot(reach))
  spots.any(one => spots.count(other => sheet.distance(one, other) < marker_spacing) > 1)
}

// Records the reach whose lowest node is `start`, after all those above it. Returns its number.
fn Walk.follow(edit self, nodes: [Node], start: Int) -> Int {
  var course: List<Node> = [nodes[start]]
  while course[0].above is [next] { course.insert(0, nodes[next]) }

  [left, right] = course[0].above else {
    @valleys.push(course)
    return @valleys.size - 1
  }

  junction = Junction { left: @follow(nodes, left), right: @follow(nodes, right) }
  @junctions.push(junction)
  @trunks.push(course)
  names.size + @trunks.size - 1
}

pub fn Atlas.name(self, reach: Int) -> Text {
  if reach == @glacier.foot() { return "The foot" }
  if @glacier.is_valley(reach) { return names[reach] }
  Reach { first, end, .. } = @glacier.reaches[reach]
  "{names[first]} {if end - first == 2 { "and" } else { "to" }} {names[end - 1]}"
}

// Where a reach's marker goes: at the head of a valley, and otherwise just short of halfway, since
// wide streams touch well before their middles meet.
pub fn Atlas.spot(self, reach: Int) -> Point {
  course = @courses[reach]
  if @glacier.is_valley(reach) { return course[0].at }
  course[(course.size - 2) / 2].at.mix(course[(course.size - 1) / 2].at, 0.5)
}

pub fn Atlas.snout(self) -> Point {
  course = @courses[@glacier.foot()]
  course[course.size - 1].at
}
