// Proves what README.md promises of the sums, the check of flags and the guide: they don't peek at
// the hidden answer, and they never contradict it. That takes `bedrock` and `loads`, so this is a
// part of their module. It has only proofs, which never run, so it can't give the answer away.
part of expedition

// First, the guide, the sums and the check of flags know no more than the counts tell.

// The guide doesn't peek. Move the outcrops anywhere that gives the same counts, and the advice
// stays the same.
pub proof fn advice_ignores_the_outcrops(one: Expedition, other: Expedition) {
  require identical(one.notebook, other.notebook)
  claim identical(one.advice(), other.advice())
}

// Move the outcrops anywhere that gives the same counts, and cross off anything at all. The ranges,
// the arcs and the flags' lines stay the same.
pub proof fn sums_ignore_outcrops_and_crosses(one: Expedition, other: Expedition, color: Color) {
  require identical(one.notebook, other.notebook) and one.flags == other.flags
  claim identical(Sums(one.notebook), Sums(other.notebook))
  claim one.fit(color) == other.fit(color)
}

// Second, the sums and the check of flags never contradict the real outcrops.

// The sums never rule out the truth: a place's real load is in its range.
pub proof fn keeps_the_load_in_range(trip: Expedition, reach: Int, color: Color) {
  require trip.notebook.glacier.has(reach)
  claim if Sums(trip.notebook) returns found {
    found.range(reach, color).has(trip.loads[reach].of(color))
  }

  truth.could_be_the_loads(trip.notebook, trip.bedrock, trip.loads, color)
}

// An outcrop's valley keeps its arc, and lists its yield.
pub proof fn keeps_a_sources_arc(trip: Expedition, valley: Int, color: Color) {
  require trip.notebook.glacier.is_valley(valley) and trip.bedrock[valley]?.color == color
  claim if Sums(trip.notebook).has_arc(valley, color) returns has_arc { has_arc }
  claim if Sums(trip.notebook).amounts(valley, color) returns amounts {
    amounts.has(trip.loads[valley].of(color))
  }

  keeps_the_load_in_range(trip, valley, color)
}

// A player who has flagged just the real outcrops of a color is never told that they fail.
pub proof fn the_right_flags_fit(trip: Expedition, color: Color) {
  require every valley, flag in trip.flags {
    (flag == color) == (trip.bedrock[valley]?.color == color)
  }

  claim if trip.fit(color) returns fit { fit == Fit.fits }

  (rock, loads) = (trip.bedrock, trip.loads)
  truth.explains_the_counts(trip.notebook, rock, loads, color)
  truth.are_flagged(rock, trip.flags, color, rock.size)
  valleys = truth.sources(rock, color, rock.size)
  amounts = truth.amounts(rock, loads, color, rock.size)
  prove every counts in 0..=trip.notebook.samples.size {
    checking.gives_the_first(trip.notebook, color, valleys, amounts, counts)
  }
}

// Third, nor does the guide.

// The real outcrops are always among the answers that the guide considers.
pub proof fn never_loses_the_truth(trip: Expedition, color: Color) {
  claim if theories.fitting(trip.notebook) returns found {
    any theory in found.of(color) {
      every valley, outcrop in trip.bedrock {
        theory.valleys.has(valley) == (outcrop?.color == color)
      }
    }
  }

  // The real outcrops of each color explain the counts, and she considers all that does.
  (rock, loads) = (trip.bedrock, trip.loads)
  truth.explains_the_counts(trip.notebook, rock, loads, :blue)
  truth.explains_the_counts(trip.notebook, rock, loads, :red)
  blue = Layout {
    valleys: truth.sources(rock, :blue, rock.size),
    amounts: truth.amounts(rock, loads, :blue, rock.size),
  }

  red = Layout {
    valleys: truth.sources(rock, :red, rock.size),
    amounts: truth.amounts(rock, loads, :red, rock.size),
  }

  theories.considers(trip.notebook, blue, red)
}

// A player who flags what the guide calls the only answer finds every outcrop.
pub proof fn her_only_answer_is_right(trip: Expedition, valley: Int, color: Color) {
  require trip.notebook.glacier.is_valley(valley)
  claim if trip.advice() returns advice and advice.suggestion is none {
    advice.hunch(color).valleys.has(valley) == (trip.bedrock[valley]?.color == color)
  }

  // She also has no suggestion once every place has been counted, and then this valley has been.
  guess = trip.advice().hunch(color).valleys
  if trip.notebook.samples.first_where(it => it.reach == valley) is some(count) {
    prove every amounts: List<Int> {
      if explanations.explains(trip.notebook, color, guess, amounts) {
        guess.has(valley) == (count.shares.of(color) > 0)
      }
    } by {
      explanations.leaves_a_trace(
        trip.notebook.glacier.reaches[valley],
        trip.notebook.glacier.supplies,
        guess,
        amounts,
      )
    }
  } else {
    guide.is_down_to_one(trip.notebook, valley, color)
    never_loses_the_truth(trip, color)
  }
}
