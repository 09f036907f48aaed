// A glacier that's small enough to work out by hand.
import ./bedrock { Bedrock }
import ./glacier { Glacier, Junction }
import ./stones { Outcrop }

// Valley:  0    1    2    3    4
// Supply:  30   70   50   20   30
//           \  /     |     \  /
//            5       |      6
//            |        \    /
//            |          7
//             \        /
//                 8
pub fn five_valleys() -> Glacier {
  junctions = [(0, 1), (3, 4), (2, 6), (5, 7)].map(((left, right)) => Junction { left, right })
  Glacier.of([30, 70, 50, 20, 30], junctions) else panic("the sample is a glacier")
}

// These shed 24 blue stones in valley 0, 25 red in valley 2 and 6 blue in valley 4.
pub fn three_outcrops() -> Bedrock {
  [
    Outcrop { color: :blue, grade: :rich },
    none,
    Outcrop { color: :red, grade: :fair },
    none,
    Outcrop { color: :blue, grade: :small },
  ]
}
