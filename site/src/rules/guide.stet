// The guide, who reads the notebook and suggests the stop that should tell the most.
import ./explanations { explains }
import ./glacier { Reach }
import ./notebook { Notebook }
import ./stones { Color }
import ./theories { Theories, Theory }

// A place to count, and the chance that each color turns up there.
pub data Suggestion { reach: Int, blue_chance: F64, red_chance: F64 }

// For one color, the likeliest valleys to flag, and each valley's chance of holding an outcrop.
pub data Hunch { valleys: List<Int>, odds: List<F64> }

// There's no suggestion once the counts leave only one answer.
pub data Advice { suggestion: Suggestion?, blue: Hunch, red: Hunch }

// One color's theory, and the ways that all the outcrops could lie if it's true. Each way that fits
// the counts is taken to be as likely as any other.
data Weighed { theory: read Theory, ways: Int }

pub fn Advice.hunch(self, color: Color) -> read Hunch {
  if color == :blue { @blue } else { @red }
}

pub fn advise(notebook: Notebook) -> Advice {
  // The guide never sends anyone off the glacier, or back to a place that they've counted.
  claim if result.suggestion is some(it) {
    notebook.glacier.has(it.reach) and not notebook.has_sampled(it.reach)
  }

  // She suggests the same stops as in the trial run that the deal had to pass.
  claim result.suggestion?.reach == next_stop(notebook)

  // She has a stop to suggest until one answer is left, or there's nowhere left to count.
  spec answers = theories.fitting(notebook)
  claim (result.suggestion is none)
    == ((answers.blue.size == 1 and answers.red.size == 1)
      or every reach in 0..notebook.glacier.reaches.size { notebook.has_sampled(reach) })

  // Her guess never puts both colors in one valley.
  claim every valley in result.blue.valleys { not result.red.valleys.has(valley) }

  // Her guess could be true: outcrops in those valleys would give every count in the notebook.
  claim every color: Color {
    any amounts: List<Int> {
      explains(notebook, color, result.hunch(color).valleys, amounts)
    }
  }

  // Her guess is one of the answers that fit the counts, and none of them is likelier.
  claim any blue in answers.blue {
    any red in answers.red {
      blue.valleys == result.blue.valleys
        and red.valleys == result.red.valleys
        and none_has_more_ways(answers.blue, answers.red, blue.yields.size * red.yields.size)
    }
  }

  fitting = theories.fitting(notebook)
  (blue, red) = likeliest(fitting)
  (blues, reds) = (weigh(fitting.blue, fitting.red), weigh(fitting.red, fitting.blue))
  ice = notebook.glacier
  Advice {
    suggestion: best_stop(notebook, fitting).map(reach => Suggestion {
      reach,
      blue_chance: chance(blues, theory => theory.touches(ice.reaches[reach])),
      red_chance: chance(reds, theory => theory.touches(ice.reaches[reach])),
    }),
    blue: Hunch { valleys: blue.valleys, odds: odds(blues, ice.valley_count()) },
    red: Hunch { valleys: red.valleys, odds: odds(reds, ice.valley_count()) },
  }
}

// Just the stop that she'd suggest, which is quicker to find than all her advice.
pub fn next_stop(notebook: Notebook) -> Int? { best_stop(notebook, theories.fitting(notebook)) }

// If she suggests nothing while some place is uncounted, then her guess is the only theory left.
pub proof fn is_down_to_one(notebook: Notebook, uncounted: Int, color: Color) {
  require notebook.glacier.has(uncounted) and not notebook.has_sampled(uncounted)
  claim if advise(notebook) returns advice and advice.suggestion is none {
    theories.fitting(notebook) returns _ and every theory in theories.fitting(notebook).of(color) {
      theory.valleys == advice.hunch(color).valleys
    }
  }
}

// This weighs each color by itself. Deals depend on its choices, so it has to go on doing so.
fn best_stop(notebook: Notebook, fitting: Theories) -> Int? {
  if fitting.blue.size == 1 and fitting.red.size == 1 { return none }

  ice = notebook.glacier
  unvisited = range_of(ice.reaches.size).filter(at => not notebook.has_sampled(at))
  unvisited.max_by(at => {
    (reach, total) = (ice.reaches[at], ice.total(at))
    information(fitting.blue, reach, total) + information(fitting.red, reach, total)
  })
}

fn range_of(size: Size) -> List<Int> { List.filled_by(size, at => at) }

// The colors are weighed together, since the likeliest place for blue may be one that red needs.
fn likeliest(fitting: Theories) -> (read Theory, read Theory) {
  claim fitting.blue.has(result.0) and fitting.red.has(result.1)
  claim result.0.is_apart_from(result.1)
  claim none_has_more_ways(fitting.blue, fitting.red, result.0.yields.size * result.1.yields.size)

  most_for_red = fitting.red.map(red => red.yields.size).max() else 0
  var best: (read Theory, read Theory)? = none, most_ways = 0
  for blue_at, blue in fitting.blue {
    invariant if best is some(it) { most_ways == it.0.yields.size * it.1.yields.size }
    invariant none_has_more_ways(fitting.blue[..blue_at], fitting.red, most_ways)

    if blue.yields.size * most_for_red <= most_ways { continue }
    for red_at, red in fitting.red {
      invariant none_has_more_ways([blue], fitting.red[..red_at], most_ways)

      ways = blue.yields.size * red.yields.size
      if ways > most_ways and blue.is_apart_from(red) {
        best = (blue, red)
        most_ways = ways
      }
    }
  }

  best else panic("a true notebook fits some answer")
}

// An answer is as likely as the number of ways to grade its outcrops that fit the counts.
spec fn none_has_more_ways(blues: [Theory], reds: [Theory], ways: Int) -> Bool {
  every blue in blues {
    every red in reds {
      blue.yields.size * red.yields.size <= ways or any it in blue.valleys { red.valleys.has(it) }
    }
  }
}

// A theory is likelier the more room it leaves for the other color.
fn weigh(fitting: [Theory], others: [Theory]) -> List<Weighed> {
  fitting.map(theory => {
    room = others.sum(other => if theory.is_apart_from(other) { other.yields.size } else { 0 })
    Weighed { theory, ways: theory.yields.size * room }
  })
}

fn odds(weighed: [Weighed], valley_count: Size) -> List<F64> {
  List.filled_by(valley_count, valley => chance(weighed, theory => theory.valleys.has(valley)))
}

fn chance(weighed: [Weighed], is_so: fn(Theory) -> Bool) -> F64 {
  favorable = weighed.sum(it => if is_so(it.theory) { it.ways } else { 0 })
  F64(favorable) / F64(weighed.sum(it => it.ways))
}

// The bits that a count here should give about *where* one color's outcrops are. That's the doubt
// about what it will show, less the doubt that would remain if the valleys were known, which is
// only about their grades.
fn information(fitting: [Theory], reach: Reach, total: Int) -> F64 {
  var all_shares = Map<Int, Int>(), cases = 0, about_grades = 0.0
  for theory in fitting {
    cases += theory.yields.size
    if not theory.touches(reach) {
      all_shares.get_or_insert(0, 0) += theory.yields.size
      continue
    }

    var own_shares = Map<Int, Int>()
    for amounts in theory.yields {
      share = stones.percent(theories.stones_along(reach, theory.valleys, amounts), total)
      own_shares.get_or_insert(share, 0) += 1
      all_shares.get_or_insert(share, 0) += 1
    }

    about_grades += F64(theory.yields.size) * entropy(own_shares, theory.yields.size)
  }

  entropy(all_shares, cases) - about_grades / F64(cases)
}

// The doubt, in bits, about an outcome that came up this many times in so many cases.
fn entropy(tally: Map<Int, Int>, cases: Int) -> F64 {
  var bits = 0.0
  for _, times in tally {
    part = F64(times) / F64(cases)
    bits -= part * part.log2()
  }

  bits
}
