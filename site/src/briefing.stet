// All that the guide says and shows. The views only copy it onto the page.
import ./land/atlas { Atlas }
import ./land/sheet { Point }
import ./panel/words
import ./rules/expedition { Expedition }
import ./rules/guide { Advice }
import ./rules/stones { Color }

// Drawn beside a valley that she suspects, and wider the more she does.
pub data Fan { color: Color, valley: Text, spot: Point, radius: F64 }

// Marks the stop that she suggests.
pub data Beacon { reach: Int, spot: Point }

// The fields are readonly, so no other module can put words in her mouth.
pub type Briefing {
  pub readonly saying: Text,
  pub readonly is_in_doubt: Bool,
  pub readonly fans: List<Fan>,
  pub readonly beacon: Beacon?,
}

pub fn Briefing.new(trip: Expedition, land: Atlas) -> Briefing {
  // The beacon is at her suggested stop, and is lit just when the player can count there.
  claim if trip.advice().suggestion is some(it) and trip.can_count(it.reach) {
    result.beacon?.reach == it.reach
  } else {
    result.beacon is none
  }

  advice = trip.advice()
  has_stop = trip.stops_left() > 0 and not trip.is_over
  next = if has_stop { advice.suggestion } else { none }
  Briefing {
    saying: saying(advice, land, has_stop),
    is_in_doubt: advice.suggestion is not none,
    fans: fans(advice, land),
    beacon: next.map(it => Beacon { reach: it.reach, spot: land.spot(it.reach) }),
  }
}

// Move the outcrops anywhere that gives the same counts, and the flags anywhere at all. Her words,
// her fans and her beacon stay the same.
pub proof fn shows_nothing_of_the_outcrops(one: Expedition, other: Expedition, land: Atlas) {
  require identical(one.notebook, other.notebook)
  require one.stops == other.stops and one.is_over == other.is_over
  claim identical(Briefing(one, land), Briefing(other, land))
}

fn saying(advice: Advice, land: Atlas, has_stop: Bool) -> Text {
  suggestion =
    advice.suggestion else return "Only one answer fits your counts: {answer(advice, land)}."
  if not has_stop {
    return "With no stops left, I’d guess {answer(advice, land)}."
  }

  blue = words.forecast(suggestion.blue_chance)
  red = words.forecast(suggestion.red_chance)
  "{land.name(suggestion.reach)} should tell us the most. Blue is {blue} there, and red is {red}."
}

fn answer(advice: Advice, land: Atlas) -> Text {
  Color.all
    .map(color => {
      names = advice.hunch(color).valleys.map(valley => land.name(valley))
      "{color.name} in {words.listed(names)}"
    })
    .join("; ")
}

fn fans(advice: Advice, land: Atlas) -> List<Fan> {
  var found = List<Fan>()
  for color in Color.all {
    for valley, chance in advice.hunch(color).odds {
      if chance == 0.0 { continue }
      radius = (15.0 + 30.0 * chance.sqrt()).round()
      found.push(Fan { color, valley: land.name(valley), spot: land.spot(valley), radius })
    }
  }

  found
}
