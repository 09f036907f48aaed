// Where every boulder is on the map, in a given month of the descent.
import ../rules/bedrock { Bedrock }
import ../rules/descent { Month, Progress, months_a_step }
import ./atlas { Atlas }
import ./lanes { Lane }
import ./rubble { Scatter }
import ./sheet { Point }

pub data Procession { on_ice: Scatter, at_foot: Scatter }

pub fn procession(atlas: Atlas, lanes: [Lane], rock: Bedrock, month: Month) -> Procession {
  var on_ice = Scatter {}, at_foot = Scatter {}
  snout = atlas.snout()
  for valley, lane in lanes {
    supply = atlas.glacier.supplies[valley]
    steps = lane.points.size - 1
    for boulder in 0..descent.fallen(supply, month) {
      color = descent.color_of(u16(boulder), rock[valley])
      number = boulder * lanes.size + valley
      months = descent.travelled(supply, u16(boulder), u16(steps), month)
      if months == steps * months_a_step {
        at_foot.add(color, rubble.resting_place(snout, number))
      } else {
        on_ice.add(color, place_on(lane, months, 1.5 * (sheet.jitter(number) - 0.5)))
      }
    }
  }

  Procession { on_ice, at_foot }
}

// `sideways` goes from -1 at the lane's left edge to 1 at its right.
fn place_on(lane: Lane, months: Int, sideways: F64) -> Point {
  Progress { step, part } = descent.progress(months)
  middle = lane.points[step].mix(lane.points[step + 1], part)
  middle + lane.across[step].mix(lane.across[step + 1], part) * sideways
}

// The part of a lane that its first boulder has come down, and so has left a trail on.
pub fn trail(lane: Lane, month: Month) -> List<Point> {
  step = month / months_a_step
  if step >= lane.points.size - 1 { return lane.points }
  lane.points[..=step] + [place_on(lane, month, 0.0)]
}
