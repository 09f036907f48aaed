import ./rules/samples { five_valleys, three_outcrops }

fn stroll(number: Int) -> Puzzle { Puzzle { number, level: :stroll } }

test "any moves replay to a game, which saves and replays as itself" (moves: Moves) {
  opening = Expedition(five_valleys(), three_outcrops(), 3)
  trip = moves.replay(opening)
  expect Moves.of(moves.puzzle, trip, Questions {}).replay(opening) == trip
}

test "a saved cross is replayed once, and only on an arc with no flag of its color" {
  crosses: List<Cross> = [(4, :blue), (2, :blue), (0, :blue), (4, :blue), (-1, :red), (5, :red)]
  moves = Moves {
    puzzle: stroll(1),
    stops: [7],
    flags: [:blue],
    crosses,
    is_over: each(false, true),
  }

  expect moves.replay(Expedition(five_valleys(), three_outcrops(), 3)).crosses == [(4, :blue)]
}

test "the journal keeps the twenty latest games, once each" {
  var journal = Journal {}
  for number in 1..=21 {
    journal.keep(Moves { puzzle: stroll(number), stops: [number] })
  }

  journal.keep(Moves { puzzle: stroll(5), stops: [5, 0] })
  expect journal.games.size == 20
  expect [1, 2, 5].map(number => journal.moves_in(stroll(number)).stops) == [[], [2], [5, 0]]
}

test "a finished game isn't saved over, but becomes the latest" {
  ended = Moves { puzzle: stroll(1), stops: [3], is_over: true }
  other = Moves { puzzle: stroll(2), stops: [7] }
  var journal = Journal { games: [ended, other] }
  journal.keep(Moves { puzzle: stroll(1), stops: [4], is_over: each(false, true) })
  expect journal.games == [other, ended]
}

test "looking at twenty maps doesn't forget a game" {
  var journal = Journal { games: [Moves { puzzle: stroll(99), stops: [3] }] }
  for number in 1..=20 { journal.keep(Moves { puzzle: stroll(number) }) }
  expect journal.moves_in(stroll(99)).stops == [3]
  expect journal.games.last()?.puzzle == stroll(20)
}

test "one move of any kind keeps a game in a full journal, until a move is made in a new one" {
  begun = each(
    Moves { puzzle: stroll(99), stops: [3] },
    Moves { puzzle: stroll(99), flags: [none, :red] },
    Moves { puzzle: stroll(99), crosses: [(1, :red)] },
    Moves { puzzle: stroll(99), times_asked: 1 },
    Moves { puzzle: stroll(99), counts_when_asked: 1 },
    Moves { puzzle: stroll(99), is_over: true },
  )
  games = List.filled_by(20, at => Moves { ..begun, puzzle: stroll(at + 1) })
  var journal = Journal { games }
  for number in 97..=99 {
    look = Moves { puzzle: stroll(number), flags: [none, none] }
    journal.keep(look)
    expect journal.games == games + [look]
  }

  journal.keep(begun)
  expect journal.games == games[1..] + [begun]
}
