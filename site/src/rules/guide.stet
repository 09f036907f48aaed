// The guide, who reads the notebook and suggests the stop that should tell the most.
import ./explanations { explains }
import ./glacier { Reach }
import ./notebook { Notebook }
import ./stones { Color }
import ./theories { Theories, Theory }

// A place to count, and the chance that each color turns up there.
pub data Suggestion { reach: Int, blue_chance: F64, red_chance: F64 }

// For one color, the likeliest valleys to flag, and each valley's chance of holding an outcrop.
pub data Hunch { valleys: List<Int>, odds: List<F64> }

// There's no suggestion once the counts leave only one answer.
pub data Advice { suggestion: Suggestion?, blue: Hunch, red: Hunch }

pub fn Advice.hunch(self, color: Color) -> read Hunch {
  if color == :blue { @blue } else { @red }
}

pub fn advise(notebook: Notebook) -> Advice {
  // The guide never sends anyone off the glacier, or back to a place that they've counted.
  claim if result.suggestion is some(it) {
    notebook.glacier.has(it.reach) and not notebook.has_sampled(it.reach)
  }

  // She has a stop to suggest until one answer is left, or there's nowhere left to count.
  spec answers = theories.fitting(notebook)
  claim (result.suggestion is none)
    == ((answers.blue.size == 1 and answers.red.size == 1)
      or every reach in 0..notebook.glacier.reaches.size { notebook.has_sampled(reach) })

  // Her guess never puts both colors in one valley.
  claim every valley in result.blue.valleys { not result.red.valleys.has(valley) }

  // Her guess could be true: outcrops in those valleys would give every count in the notebook.
  claim every color: Color {
    any amounts: List<Int> {
      explains(notebook, color, result.hunch(color).valleys, amounts)
    }
  }

  // Her guess is one of the answers that fit the counts, and none of them is likelier.
  claim any blue in answers.blue {
    any red in answers.red {
      blue.valleys == result.blue.valleys
        and red.valleys == result.red.valleys
        and none_has_more_ways(answers.blue, answers.red, blue.yields.size * red.yields.size)
    }
  }

  fitting = theories.fitting(notebook)
  (blue, red) = likeliest(fitting)
  valley_count = notebook.glacier.valley_count()
  Advice {
    suggestion: suggest(notebook, fitting),
    blue: Hunch { valleys: blue.valleys, odds: odds(fitting.blue, valley_count) },
    red: Hunch { valleys: red.valleys, odds: odds(fitting.red, valley_count) },
  }
}

// If she suggests nothing while some place is uncounted, then her guess is the only theory left.
pub proof fn is_down_to_one(notebook: Notebook, uncounted: Int, color: Color) {
  require notebook.glacier.has(uncounted) and not notebook.has_sampled(uncounted)
  claim if advise(notebook) returns advice and advice.suggestion is none {
    theories.fitting(notebook) returns _ and every theory in theories.fitting(notebook).of(color) {
      theory.valleys == advice.hunch(color).valleys
    }
  }
}

fn suggest(notebook: Notebook, fitting: Theories) -> Suggestion? {
  if fitting.blue.size == 1 and fitting.red.size == 1 { return none }

  ice = notebook.glacier
  unvisited = range_of(ice.reaches.size).filter(at => not notebook.has_sampled(at))
  best = try unvisited.max_by(at => {
    (reach, total) = (ice.reaches[at], ice.total(at))
    information(fitting.blue, reach, total) + information(fitting.red, reach, total)
  })

  Suggestion {
    reach: best,
    blue_chance: chance(fitting.blue, theory => theory.touches(ice.reaches[best])),
    red_chance: chance(fitting.red, theory => theory.touches(ice.reaches[best])),
  }
}

fn range_of(size: Size) -> List<Int> { List.filled_by(size, at => at) }

// The colors are weighed together, since the likeliest place for blue may be one that red needs.
fn likeliest(fitting: Theories) -> (read Theory, read Theory) {
  claim fitting.blue.has(result.0) and fitting.red.has(result.1)
  claim result.0.is_apart_from(result.1)
  claim none_has_more_ways(fitting.blue, fitting.red, result.0.yields.size * result.1.yields.size)

  most_for_red = fitting.red.map(red => red.yields.size).max() else 0
  var best: (read Theory, read Theory)? = none, most_ways = 0
  for blue_at, blue in fitting.blue {
    invariant if best is some(it) { most_ways == it.0.yields.size * it.1.yields.size }
    invariant none_has_more_ways(fitting.blue[..blue_at], fitting.red, most_ways)

    if blue.yields.size * most_for_red <= most_ways { continue }
    for red_at, red in fitting.red {
      invariant none_has_more_ways([blue], fitting.red[..red_at], most_ways)

      ways = blue.yields.size * red.yields.size
      if ways > most_ways and blue.is_apart_from(red) {
        best = (blue, red)
        most_ways = ways
      }
    }
  }

  best else panic("a true notebook fits some answer")
}

// An answer is as likely as the number of ways to grade its outcrops that fit the counts.
spec fn none_has_more_ways(blues: [Theory], reds: [Theory], ways: Int) -> Bool {
  every blue in blues {
    every red in reds {
      blue.yields.size * red.yields.size <= ways or any it in blue.valleys { red.valleys.has(it) }
    }
  }
}

fn odds(fitting: [Theory], valley_count: Size) -> List<F64> {
  List.filled_by(valley_count, valley => chance(fitting, theory => theory.valleys.has(valley)))
}

// Each way of grading the outcrops that fits the counts is taken to be as likely as any other.
fn chance(fitting: [Theory], is_so: fn(Theory) -> Bool) -> F64 {
  favorable = fitting.sum(theory => if is_so(theory) { theory.yields.size } else { 0 })
  F64(favorable) / F64(fitting.sum(theory => theory.yields.size))
}

// The bits that a count here should give about *where* one color's outcrops are. That's the doubt
// about what it will show, less the doubt that would remain if the valleys were known, which is
// only about their grades.
fn information(fitting: [Theory], reach: Reach, total: Int) -> F64 {
  var all_shares = Map<Int, Int>(), cases = 0, about_grades = 0.0
  for theory in fitting {
    cases += theory.yields.size
    if not theory.touches(reach) {
      all_shares.get_or_insert(0, 0) += theory.yields.size
      continue
    }

    var own_shares = Map<Int, Int>()
    for amounts in theory.yields {
      share = stones.percent(theories.stones_along(reach, theory.valleys, amounts), total)
      own_shares.get_or_insert(share, 0) += 1
      all_shares.get_or_insert(share, 0) += 1
    }

    about_grades += F64(theory.yields.size) * entropy(own_shares, theory.yields.size)
  }

  entropy(all_shares, cases) - about_grades / F64(cases)
}

// The doubt, in bits, about an outcome that came up this many times in so many cases.
fn entropy(tally: Map<Int, Int>, cases: Int) -> F64 {
  var bits = 0.0
  for _, times in tally {
    part = F64(times) / F64(cases)
    bits -= part * part.log2()
  }

  bits
}
