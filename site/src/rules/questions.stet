// How often the guide has been asked in one game.
import ./expedition { Expedition }

// `counts_when_asked` is how many counts the notebook had at the last question. The foot's is
// always there, so 0 means that no question is known of.
pub data Questions { times: Size = 0, counts_when_asked: Size = 0 }

pub fn Questions.after_asking(self, trip: Expedition) -> Questions {
  // The numbers come from a saved game, so they could be anything.
  claim never panics

  counts = trip.notebook.samples.size
  if counts <= @counts_when_asked { return self }

  // The tally stops at the most that a journal can hold, and the game can still be read back.
  Questions { times: Size.of(@times + 1) else @times, counts_when_asked: counts }
}

// The first question counts, and the next counts just when a stop has been spent in between.
pub proof fn counts_the_first_and_after_a_stop(first: Expedition, next: Expedition) {
  require first.stops == next.stops

  spec is_new = next.stops_left() < first.stops_left()
  claim Questions {}.after_asking(first).times == 1
  claim Questions {}.after_asking(first).after_asking(next).times == if is_new { 2 } else { 1 }
}

// Whatever was asked before, asking again with no stop spent adds nothing.
pub proof fn asking_again_is_free(earlier: Questions, trip: Expedition, again: Expedition) {
  require trip.stops == again.stops and trip.stops_left() == again.stops_left()
  claim earlier.after_asking(trip).after_asking(again) == earlier.after_asking(trip)
}
