// The kinds of stone, the loads that the ice carries, and the shares that a collector sees.

// The two rare kinds of stone. All the rest is plain.
pub table Color | title: Str {
  blue          | "Blue"
  red           | "Red"
}

// How many tenths of its valley's stones come from an outcrop.
pub table Grade | tenths: Int {
  small         | 2
  fair          | 5
  rich          | 8
}

pub data Outcrop { color: Color, grade: Grade }

// The stones that a valley sheds in a century. It's in tens, so that every tenth is whole.
pub type Supply = Int where 10 <= it <= 100 and it % 10 == 0

// The stones that pass a place in a century. Even a rich outcrop leaves a fifth of them plain.
pub data Load { blue: Int, red: Int, plain: Int }
  where blue >= 0 and red >= 0 and plain > 0 and blue + red <= 4 * plain

// A load as the collector sees it, in whole percents.
pub data Shares { blue: Int, red: Int, plain: Int }
  where blue >= 0 and red >= 0 and plain >= 0 and blue + red + plain == 100

pub fn Grade.stones(self, supply: Supply) -> Int { supply / 10 * @tenths }

// What a valley puts on the ice. An outcrop changes the color of its stones, but not their number.
pub fn shed(supply: Supply, outcrop: Outcrop?) -> Load {
  claim result.total() == supply
  claim every color: Color { (result.of(color) > 0) == (outcrop?.color == color) }
  claim if outcrop is some(it) { result.of(it.color) * 10 == supply * it.grade.tenths }

  source = outcrop else return Load { blue: 0, red: 0, plain: supply }
  rare = source.grade.stones(supply)
  match source.color {
    :blue => Load { blue: rare, red: 0, plain: supply - rare }
    :red => Load { blue: 0, red: rare, plain: supply - rare }
  }
}

pub fn Load.total(self) -> Int { @blue + @red + @plain }

pub fn Load.of(self, color: Color) -> Int {
  if color == :blue { @blue } else { @red }
}

pub fn Load.plus(self, other: Load) -> Load {
  Load { blue: @blue + other.blue, red: @red + other.red, plain: @plain + other.plain }
}

pub fn Load.shares(self) -> Shares {
  // A color shows just when it's there, however much it has been diluted.
  claim every color: Color { (result.of(color) > 0) == (@of(color) > 0) }
  claim every color: Color {
    result.of(color) == percent(@of(color), @blue + @red + @plain)
  }

  blue = percent(@blue, @total())
  red = percent(@red, @total())
  Shares { blue, red, plain: 100 - blue - red }
}

pub fn Shares.of(self, color: Color) -> Int {
  if color == :blue { @blue } else { @red }
}

// A share is rounded up, so that a trace is never missed.
pub fn percent(part: Int, whole: Int) -> Int {
  require 0 <= part and 0 < whole
  claim (result - 1) * whole < 100 * part <= result * whole

  (100 * part + whole - 1) / whole
}

// The fewest and the most stones, out of `whole`, that would show as this share.
pub fn stones_behind(share: Int, whole: Int) -> (Int, Int) {
  require 0 <= share and 0 < whole
  claim every part in 0..=whole {
    (result.0 <= part <= result.1) == (percent(part, whole) == share)
  }

  claim result.0 >= 0 and every part: Int {
    if part >= 0 {
      (result.0 <= part <= result.1) == ((share - 1) * whole < 100 * part <= share * whole)
    }
  }

  if share == 0 { return (0, 0) }
  ((share - 1) * whole / 100 + 1, share * whole / 100)
}
