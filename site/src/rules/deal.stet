// Hides the outcrops for a new game.
import random { Rng }
import ./bedrock { Bedrock }
import ./expedition { Expedition }
import ./glacier { Glacier }
import ./guide
import ./notebook { Wanted }
import ./stones { Grade, Outcrop }

pub table Level | title: Str | blue: Int | red: Int | stops: Size {
  stroll        | "Stroll"   | 1         | 1        | 9
  trek          | "Trek"     | 2         | 1        | 10
  survey        | "Survey"   | 3         | 2        | 12
}

// People reckon less finely than the guide does, so they get more stops than she needs.
const spare_stops = 2

// The same seed and level always give the same game. A deal is thrown back unless the guide can
// solve it, so none needs a lucky guess.
pub fn deal(glacier: Glacier, level: Level, seed: Int) -> Expedition {
  // The guide's trial run leaves no mark on the game that's handed over.
  claim result.notebook.glacier == glacier and result.stops_left() == level.stops
  claim not result.is_over and every flag in result.flags { flag is none }
  claim result.notebook.wanted == Wanted { blue: level.blue, red: level.red }

  // This holds only because each deal is checked below.
  claim guided_stops(result) is some(used) and used + 2 <= level.stops

  var rng = random.stream(seed, Int(level) + 1)
  loop {
    trip = Expedition(glacier, hide(edit rng, glacier.valley_count(), level), level.stops)
    if guided_stops(trip) is some(used) and used + spare_stops <= level.stops { return trip }
  }
}

// The stops that the guide would use from here to leave one answer, or none if she'd run out.
fn guided_stops(take trip: Expedition) -> Int? {
  var used = 0
  while guide.next_stop(trip.notebook) is some(reach) {
    if not trip.can_count(reach) { return none }
    trip.count(reach)
    used += 1
  }

  used
}

// How long the guide would take depends on where the outcrops are, so it's told only at the end.
pub fn guided_stops_once_over(opening: Expedition, trip: Expedition) -> Int? {
  claim if trip.is_over { result == guided_stops(opening) } else { result is none }

  if trip.is_over { guided_stops(opening) } else { none }
}

fn hide(edit rng: Rng, valley_count: Size, level: Level) -> Bedrock {
  claim result.count(outcrop => outcrop?.color == :blue) == level.blue
  claim result.count(outcrop => outcrop?.color == :red) == level.red

  var rock: Bedrock = List.filled(valley_count, none)
  for at in 0..level.blue + level.red {
    invariant rock.count(outcrop => outcrop?.color == :blue) == min(at, level.blue)
    invariant rock.count(outcrop => outcrop?.color == :red) == max(at - level.blue, 0)

    grade = Grade.all[rng.below(Grade.all.size)]
    rock[at] = Outcrop { color: if at < level.blue { :blue } else { :red }, grade }
  }

  rng.shuffle(edit rock)
  rock
}
