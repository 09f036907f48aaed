// All that the collector knows. It has no outcrops in it, and it's all that the guide is given.
import ./glacier { Glacier }
import ./stones { Color, Shares }

pub data Sample { key reach: Int, shares: Shares }

// How many outcrops of each color there are to find.
pub data Wanted { blue: Int, red: Int } where blue >= 0 and red >= 0

pub data Notebook { glacier: Glacier, wanted: Wanted, samples: List<Sample> }

pub fn Wanted.of(self, color: Color) -> Int {
  if color == :blue { @blue } else { @red }
}

pub fn Wanted.total(self) -> Int { @blue + @red }

pub fn Notebook.has_sampled(self, reach: Int) -> Bool {
  @samples.any(sample => sample.reach == reach)
}

pub fn Notebook.shares_at(self, reach: Int) -> Shares? {
  // A place shows its own count, and shows none until it's been counted.
  claim (result is none) == every sample in @samples { sample.reach != reach }
  claim if result is some(shares) { @samples.has(Sample { reach, shares }) }

  @samples.first_where(sample => sample.reach == reach)?.shares
}
