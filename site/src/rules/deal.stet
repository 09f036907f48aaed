// Hides the outcrops for a new game.
import random { Rng }
import ./bedrock { Bedrock }
import ./expedition { Expedition }
import ./glacier { Glacier }
import ./notebook { Wanted }
import ./stones { Grade, Outcrop }

pub table Level | title: Str | blue: Int | red: Int | stops: Size {
  stroll        | "Stroll"   | 1         | 1        | 9
  trek          | "Trek"     | 2         | 1        | 10
  survey        | "Survey"   | 3         | 2        | 12
}

// People reckon less finely than the guide does, so they get more stops than she needs.
const spare_stops = 2

// The same seed and level always give the same game. A deal is thrown back unless the guide can
// solve it, so none needs a lucky guess.
pub fn deal(glacier: Glacier, level: Level, seed: Int) -> Expedition {
  var rng = random.stream(seed, Int(level) + 1)
  loop {
    trip = Expedition(glacier, hide(edit rng, glacier.valley_count(), level), level.stops)
    if guided_stops(trip) is some(used) and used + spare_stops <= level.stops { return trip }
  }
}

// The stops that the guide would use from here to leave one answer, or none if she'd run out.
pub fn guided_stops(take trip: Expedition) -> Int? {
  var used = 0
  while trip.advice().suggestion is some(next) {
    if not trip.can_count(next.reach) { return none }
    trip.count(next.reach)
    used += 1
  }

  used
}

fn hide(edit rng: Rng, valley_count: Size, level: Level) -> Bedrock {
  var rock: Bedrock = List.filled(valley_count, none)
  for at in 0..level.blue + level.red {
    grade = Grade.all[rng.below(Grade.all.size)]
    rock[at] = Outcrop { color: if at < level.blue { :blue } else { :red }, grade }
  }

  rng.shuffle(edit rock)
  rock
}
