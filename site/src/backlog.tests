import ./journal { Puzzle }
import ./rules/stones { Color }

fn stroll(number: Int) -> Puzzle { Puzzle { number, level: :stroll } }

test "a flag that was taken back stays so, though its game is left with no move in it" {
  (flagged, next) = (Moves { puzzle: stroll(1), flags: [:red] }, Moves { puzzle: stroll(2) })
  var known = Backlog(Journal { games: [flagged] })
  known.add(Moves { ..flagged, flags: [none] })
  known.add(next)
  known.hear(Journal { games: [flagged] })
  expect known.journal().games == [next]
}

test "another tab's flags stand, unless this one has moved a flag or ended the game" {
  before = Moves { puzzle: stroll(1), flags: [:red] }
  theirs = Moves { ..before, flags: [:red, :blue] }
  (ours, is_theirs) = each(
    (Moves { ..before, stops: [3], flags: [:red, none] }, true),
    (Moves { ..before, flags: [none, :red] }, false),
    (Moves { ..before, is_over: true }, false),
  )
  flags = if is_theirs { theirs.flags } else { ours.flags }
  var known = Backlog(Journal { games: [before] })
  known.add(ours)
  for _ in 0..2 {
    known.hear(Journal { games: [theirs] })
    expect known.journal().games == [Moves { ..ours, flags }]
  }
}

test "each cross is as the tab that changed it left it" {
  before = Moves { puzzle: stroll(1), crosses: [(0, :red), (1, :red), (2, :red)] }
  theirs = Moves { ..before, crosses: [(0, :red), (1, :red), (3, :red), (5, :red)] }
  var known = Backlog(Journal { games: [before] })
  known.add(Moves { ..before, crosses: [(0, :red), (2, :red), (3, :blue), (5, :red)] })
  for _ in 0..2 {
    known.hear(Journal { games: [theirs] })
    expect known.journal().games[0].crosses == [(0, :red), (3, :blue), (5, :red), (3, :red)]
  }
}

test "another tab's flag rubs out an unsaved cross for good, and leaves the rest" {
  ours = Moves { puzzle: stroll(1), crosses: [(0, :red), (0, :blue), (1, :red)] }
  var known = Backlog(Journal {})
  known.add(ours)
  for flag in [some(Color.red), none] {
    known.hear(Journal { games: [Moves { puzzle: stroll(1), flags: [flag] }] })
    expect known.journal().games == [Moves { ..ours, flags: [flag], crosses: ours.crosses[1..] }]
  }
}

test "an unsaved game keeps its flags when the stored copy is gone" {
  before = Moves { puzzle: stroll(1), flags: [:red] }
  var known = Backlog(Journal { games: [before] })
  known.add(Moves { ..before, stops: [3] })
  known.hear(Journal {})
  expect known.journal().games == [Moves { ..before, stops: [3] }]
}

test "hearing another tab's question never makes ours look older, even in an edited journal" {
  var known = Backlog(Journal {})
  known.add(Moves { puzzle: stroll(1), counts_when_asked: 2 })
  known.hear(Journal { games: [Moves { puzzle: stroll(1), times_asked: 1, counts_when_asked: 1 }] })
  expect known.journal().moves_in(stroll(1)).counts_when_asked == 2
}

// With three puzzles, two tabs often play the same one.
type Number = Int where 1 <= it <= 3
type Save = ours(Number, Moves) | theirs(Number, Moves)

test "a backlog has the last counts, questions and end that either tab had in each game" (
  saves: List<Save>,
) {
  var stored = Journal {}, known = Backlog(Journal {}), last_unsaved = Map<Int, Moves>()
  for save in saves {
    match save {
      :ours(number, moves) => {
        last_unsaved[number] = Moves { ..moves, puzzle: stroll(number) }
        known.add(last_unsaved[number])
      }
      :theirs(number, moves) => {
        stored.keep(Moves { ..moves, puzzle: stroll(number) })
        known.hear(stored)
      }
    }

    merged = known.journal()
    for game in stored.games + last_unsaved.values() {
      expect not merged.moves_in(game.puzzle).is_behind(game)
    }
  }
}
