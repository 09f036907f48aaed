import ./bedrock { Bedrock }
import ./expedition { Expedition }
import ./samples { five_valleys }
import ./stones { Grade, Outcrop }

fn one_blue(valley: Int, grade: Grade) -> Expedition {
  var rock: Bedrock = List.filled(5, none)
  rock[valley] = Outcrop { color: :blue, grade }
  Expedition(five_valleys(), rock, 8)
}

test "the guide splits the suspects, whichever of them is the source" {
  // Both shed 10 blue stones, so the foot can't tell them apart.
  advice = one_blue(2, :small).advice()
  expect advice == one_blue(3, :fair).advice()
  expect advice.blue.odds == [0.0, 0.0, 0.5, 0.5, 0.0]

  suggestion = advice.suggestion else panic("there's still doubt")
  expect [2, 3, 6].has(suggestion.reach)
  expect (suggestion.blue_chance, suggestion.red_chance) == (0.5, 0.0)
}

test "the guide stops suggesting once there's one answer" {
  var trip = one_blue(3, :fair)
  trip.count(2)
  expect trip.advice().suggestion is none
  expect trip.advice().blue == Hunch { valleys: [3], odds: [0.0, 0.0, 0.0, 1.0, 0.0] }
}

test "a count that would only tell an outcrop's grade is worth nothing" {
  valley = Reach { first: 0, end: 1, junction: none }
  here = Theory { valleys: [0], yields: [[6], [15]] }
  elsewhere = Theory { valleys: [1], yields: [[14], [35]] }
  expect information([here], valley, 30) == 0.0
  expect information([here, elsewhere], valley, 30) == 1.0
}

test "following the guide leads to the outcrops" (rock: [Outcrop?; 5]) {
  var trip = Expedition(five_valleys(), rock, 8)
  while trip.advice().suggestion is some(next) {
    expect trip.can_count(next.reach)
    trip.count(next.reach)
  }

  advice = trip.advice()
  for valley, outcrop in rock {
    for color in Color.all {
      expect advice.hunch(color).valleys.has(valley) == (outcrop?.color == color)
    }
  }
}

test "blue gives up its likeliest valleys where that makes the whole guess likelier" {
  fitting = Theories {
    blue: [
      Theory { valleys: [0], yields: [[6], [15], [24]] },
      Theory { valleys: [1], yields: [[14], [35]] },
    ],
    red: [Theory { valleys: [2], yields: [[10]] }, Theory { valleys: [0], yields: [[6], [15]] }],
  }

  (blue, red) = likeliest(fitting)
  expect (blue.valleys, red.valleys) == ([1], [0])
}
