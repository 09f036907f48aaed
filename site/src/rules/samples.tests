// What the rules' tests share: a glacier that's small enough to work out by hand, and a few steps.
import ./bedrock { Bedrock }
import ./expedition { Expedition }
import ./glacier { Glacier, Junction }
import ./notebook { Notebook }
import ./stones { Color, Outcrop }

// Valley:  0    1    2    3    4
// Supply:  30   70   50   20   30
//           \  /     |     \  /
//            5       |      6
//            |        \    /
//            |          7
//             \        /
//                 8
pub fn five_valleys() -> Glacier {
  junctions = [(0, 1), (3, 4), (2, 6), (5, 7)].map(((left, right)) => Junction { left, right })
  Glacier.of([30, 70, 50, 20, 30], junctions) else panic("the sample is a glacier")
}

// These shed 24 blue stones in valley 0, 25 red in valley 2 and 6 blue in valley 4.
pub fn three_outcrops() -> Bedrock {
  [
    Outcrop { color: :blue, grade: :rich },
    none,
    Outcrop { color: :red, grade: :fair },
    none,
    Outcrop { color: :blue, grade: :small },
  ]
}

// Any reach of the five valleys' glacier.
pub type Place = Int where 0 <= it <= 8

// There are stops enough for every place.
pub fn after_counts(rock: Bedrock, reaches: [Int], ice: Glacier = five_valleys()) -> Notebook {
  var trip = Expedition(ice, rock, ice.reaches.size)
  for reach in reaches { trip.count(reach) }
  trip.notebook
}

// The valleys that have a cross of this color, from left to right.
pub fn crossed(trip: Expedition, color: Color) -> List<Int> {
  trip.crosses.filter(cross => cross.1 == color).map(cross => cross.0).sorted()
}
