// One game: the counts that have been made, the flags and crosses, and the hidden answer.
//
// The answer is in `bedrock` and `loads`, which are private. Claims and proofs aside, just three
// functions touch them. `Expedition.new` sets them, and tells how many outcrops there are and the
// shares at the foot. `count` tells the shares at one more place, for a stop. `findings` hands them
// over, once the game has ended.
import ./bedrock { Bedrock, carry }
import ./checking { Fit }
import ./explanations
import ./glacier { Glacier }
import ./guide { Advice }
import ./notebook { Notebook, Sample, Wanted }
import ./stones { Color, Load }
import ./sums { Sums }
import ./theories { Layout }
import ./truth

part expedition_proofs

// A valley, and the color that the player guesses isn't there.
pub type Cross = (Int, Color)

pub type Expedition {
  bedrock: Bedrock,
  loads: List<Load>,
  pub readonly notebook: Notebook,
  pub readonly stops: Size,
  pub readonly flags: List<Color?>,
  pub readonly crosses: List<Cross>,
  pub readonly is_over: Bool,
}
  claim bedrock.are_balanced(@notebook.glacier, @bedrock, @loads)
  claim @flags.size == @bedrock.size
  // The count at the foot is free, and each other one takes a stop.
  claim 1 <= @notebook.samples.size <= @stops + 1
  // No place is paid for twice.
  claim every later in 0..@notebook.samples.size {
    every earlier in 0..later {
      @notebook.samples[earlier].reach != @notebook.samples[later].reach
    }
  }
  // Every count in the notebook is true.
  claim every it in @notebook.samples {
    @notebook.glacier.has(it.reach) and truth.shows(it.shares, @loads[it.reach])
  }
  // No count misses a trace, or shows one that isn't there.
  claim every it in @notebook.samples {
    every color: Color {
      (it.shares.of(color) > 0) == (@loads[it.reach].of(color) > 0)
    }
  }
  // There's a flag for each outcrop and no more, so flagging every valley can't win.
  claim every color: Color { @notebook.wanted.of(color) == outcrop_count(@bedrock, color) }
  claim every color: Color {
    @flags.count(flag => flag == color) <= @notebook.wanted.of(color)
  }
  // A cross is always on an arc, and never under a flag of its own color.
  claim every it in @crosses { can_cross(Sums(@notebook), @flags, it) }
  // A finished game stays just as it ended.
  claim every method {
    if old @is_over { identical(self, old self) }
  }
  // No move shifts an outcrop, adds a stop or rubs out a count.
  claim every method {
    @bedrock == old @bedrock
      and @stops == old @stops
      and @notebook.glacier == old @notebook.glacier
      and @notebook.samples.starts_with(old @notebook.samples)
  }

// The start.

fn outcrop_count(bedrock: Bedrock, color: Color) -> Int {
  claim result == bedrock.count(outcrop => outcrop is some(it) and it.color == color)

  bedrock.count(outcrop => outcrop?.color == color)
}

fn sample(loads: [Load], reach: Int) -> Sample {
  claim result.reach == reach and result.shares == loads[reach].shares()

  Sample { reach, shares: loads[reach].shares() }
}

pub fn Expedition.new(glacier: Glacier, bedrock: Bedrock, stops: Size) -> Expedition {
  require bedrock.size == glacier.valley_count()
  claim result.notebook.glacier == glacier and result.stops_left() == stops
  claim result.notebook.samples == [sample(result.loads, glacier.foot())]
  claim result.bedrock == bedrock and result.stops == stops
  claim not result.is_over and every flag in result.flags { flag is none }
  claim result.crosses.is_empty()

  loads = carry(glacier, bedrock)
  wanted = Wanted { blue: outcrop_count(bedrock, :blue), red: outcrop_count(bedrock, :red) }
  notebook = Notebook { glacier, wanted, samples: [sample(loads, glacier.foot())] }
  Expedition {
    bedrock,
    loads,
    notebook,
    stops,
    flags: List.filled(bedrock.size, none),
    crosses: [],
    is_over: false,
  }
}

// Counts.

pub fn Expedition.stops_left(self) -> Int {
  claim result == @stops - @notebook.samples[1..].size

  @stops + 1 - @notebook.samples.size
}

pub fn Expedition.can_count(self, reach: Int) -> Bool {
  claim result
    == (not @is_over
      and 0 <= reach < @loads.size
      and @notebook.samples.size <= @stops
      and every it in @notebook.samples { it.reach != reach })

  is_new = @notebook.glacier.has(reach) and not @notebook.has_sampled(reach)
  is_new and not @is_over and @stops_left() > 0
}

// Spends a stop on a count. A place that has been counted already costs nothing.
pub fn Expedition.count(edit self, reach: Int) {
  claim if not old @can_count(reach) { identical(self, old self) }

  // The notebook learns the shares at that place, and nothing else.
  claim if old @can_count(reach) {
    samples = old @notebook.samples + [sample(@loads, reach)]
    @notebook.samples == samples and @notebook.glacier == old @notebook.glacier
  }

  claim identical(self, Expedition { ..old self, notebook: @notebook, crosses: @crosses })

  // A cross goes just when its arc does.
  claim every it: Cross {
    @crosses.has(it) == ((old @crosses).has(it) and Sums(@notebook).has_arc(it.0, it.1))
  }

  if not @can_count(reach) { return }
  @notebook.samples.push(sample(@loads, reach))
  narrowed = Sums(@notebook)
  @crosses.retain(((valley, color)) => narrowed.has_arc(valley, color))
}

// Flags.

pub fn Expedition.flags_left(self, color: Color) -> Int {
  claim result == outcrop_count(@bedrock, color) - @flags.count(flag => flag == color)

  @notebook.wanted.of(color) - @flags.count(flag => flag == color)
}

// Whether this flag can be planted in a valley, or taken back from it.
pub fn Expedition.can_toggle_flag(self, valley: Int, color: Color) -> Bool {
  claim result
    == (not @is_over
      and 0 <= valley < @flags.size
      and (@flags[valley] == color or @flags_left(color) > 0))

  if @is_over or not @notebook.glacier.is_valley(valley) { return false }
  @flags[valley] == color or @flags_left(color) > 0
}

pub fn Expedition.toggle_flag(edit self, valley: Int, color: Color) {
  claim if not old @can_toggle_flag(valley, color) { identical(self, old self) }
  claim identical(self, Expedition { ..old self, flags: @flags, crosses: @crosses })

  // The flag is planted, or taken back if it was there, and no other flag moves.
  claim if old @can_toggle_flag(valley, color) {
    if (old @flags)[valley] == color { @flags[valley] is none } else { @flags[valley] == color }
  }

  claim every other, flag in old @flags { other == valley or @flags[other] == flag }

  // It rubs out its own valley's cross of that color, and makes none.
  claim if old @can_toggle_flag(valley, color) {
    every it: Cross {
      @crosses.has(it) == ((old @crosses).has(it) and it != (valley, color))
    }
  }

  if not @can_toggle_flag(valley, color) { return }
  @flags[valley] = if @flags[valley] == color { none } else { color }
  @crosses.retain(cross => cross != (valley, color))
}

// Crosses.

fn can_cross(arcs: Sums, flags: [Color?], cross: Cross) -> Bool {
  (valley, color) = cross
  0 <= valley < flags.size and flags[valley] != color and arcs.has_arc(valley, color)
}

// The crosses that "Cross off" at this place would make, or rub out.
pub fn Expedition.crossable(self, reach: Int, color: Color) -> List<Cross> {
  require @notebook.glacier.has(reach)
  claim every it: Cross {
    result.has(it)
      == (not @is_over
        and it.1 == color
        and @notebook.glacier.reaches[reach].drains(it.0)
        and @flags[it.0] != color
        and Sums(@notebook).has_arc(it.0, color))
  }

  if @is_over { return [] }
  (arcs, drained) = (Sums(@notebook), @notebook.glacier.reaches[reach])
  var found = List<Cross>()
  for valley in drained.first..drained.end {
    if can_cross(arcs, @flags, (valley, color)) { found.push((valley, color)) }
  }

  found
}

pub fn Expedition.has_crosses(self, wanted: [Cross]) -> Bool {
  wanted.all(cross => @crosses.has(cross))
}

pub fn Expedition.toggle_crosses(edit self, reach: Int, color: Color) {
  require @notebook.glacier.has(reach)
  claim identical(self, Expedition { ..old self, crosses: @crosses })

  // They're all crossed, or all rubbed out if they were all crossed, and no other cross changes.
  spec targets = (old self).crossable(reach, color)
  spec were_crossed = every it in targets { (old @crosses).has(it) }
  claim every it: Cross {
    @crosses.has(it) == if targets.has(it) { not were_crossed } else { (old @crosses).has(it) }
  }

  chosen = @crossable(reach, color)
  if @has_crosses(chosen) { @remove_crosses(chosen) } else { @add_crosses(chosen) }
}

pub fn Expedition.remove_crosses(edit self, unwanted: [Cross]) {
  claim identical(self, Expedition { ..old self, crosses: @crosses })
  claim every it: Cross {
    @crosses.has(it) == ((old @crosses).has(it) and (@is_over or not unwanted.has(it)))
  }

  if @is_over { return }
  @crosses.retain(cross => not unwanted.has(cross))
}

// Makes those of these crosses that the rules allow.
pub fn Expedition.add_crosses(edit self, wanted: [Cross]) {
  claim identical(self, Expedition { ..old self, crosses: @crosses })
  claim every it: Cross {
    @crosses.has(it)
      == ((old @crosses).has(it)
        or (wanted.has(it) and not @is_over and can_cross(Sums(@notebook), @flags, it)))
  }

  if @is_over { return }
  arcs = Sums(@notebook)
  for cross in wanted {
    if can_cross(arcs, @flags, cross) and not @crosses.has(cross) { @crosses.push(cross) }
  }
}

// The check of flags and the guide, which are given the notebook and not the game.

pub fn Expedition.fit(self, color: Color) -> Fit? { checking.fit(@notebook, @flags, color) }

pub fn Expedition.advice(self) -> Advice { guide.advise(@notebook) }

// The end.

// What's shown when the game is over.
pub data Findings { bedrock: Bedrock, loads: List<Load>, found: Int }

pub fn Expedition.finish(edit self) {
  claim identical(self, Expedition { ..old self, is_over: true })

  @is_over = true
}

pub fn Expedition.findings(self) -> Findings? {
  claim (result is none) == not @is_over
  claim if result is some(it) { it.bedrock == @bedrock and it.loads == @loads }

  // An outcrop is found by a flag of its own color, in its own valley.
  claim if result is some(it) {
    it.found == range_list(0, @flags.size).count(valley => {
      @flags[valley] is not none and @flags[valley] == @bedrock[valley]?.color
    })
  }

  if not @is_over { return none }
  var found = 0
  for valley, flag in @flags {
    if flag is some(color) and @bedrock[valley]?.color == color { found += 1 }
  }

  Findings { bedrock: @bedrock, loads: @loads, found }
}
