// The mountains round the ice, as flat triangles that are lit from the north-west.
import random
import vectors { Vec3, vec2, vec3 }
import extra/perlin
import ./atlas { Atlas }
import ./sheet { Point }

const spacing = 15.0
const shades = 16

// The ground's colors from the lowlands up, in full light.
const tints: List<Vec3<F64>> = [
  vec3(166.0, 196.0, 136.0),
  vec3(186.0, 202.0, 144.0),
  vec3(206.0, 204.0, 156.0),
  vec3(218.0, 204.0, 168.0),
  vec3(222.0, 204.0, 176.0),
  vec3(222.0, 208.0, 190.0),
  vec3(226.0, 218.0, 208.0),
  vec3(252.0, 252.0, 252.0),
]

// All the triangles of one color, as one path.
pub data Patch { red: Int, green: Int, blue: Int, path: Text }

pub fn patches(atlas: Atlas) -> List<Patch> {
  rows = survey(atlas)
  var paths = Map<(Int, Int), Text>()
  for row in 1..rows.size {
    // Every other row is set half a triangle to the right.
    shifted = rows[if row % 2 == 1 { row } else { row - 1 }]
    square = rows[if row % 2 == 1 { row - 1 } else { row }]
    for at in 1..square.size {
      add_facet(edit paths, [square[at - 1], square[at], shifted[at - 1]])
      add_facet(edit paths, [shifted[at - 1], shifted[at], square[at]])
    }
  }

  paths.map(((tint, shade), path) => {
    color = vec3(58.0, 72.0, 88.0).mix(tints[tint], 0.36 + 0.64 * F64(shade) / F64(shades))
    Patch { red: channel(color.x), green: channel(color.y), blue: channel(color.z), path }
  })
}

fn channel(level: F64) -> Int { level.to_int_clamped(0, 255) }

// A jittered grid of points on the ground, which reaches just past the sheet's edges.
fn survey(atlas: Atlas) -> List<List<Vec3<F64>>> {
  ice = atlas.courses.flat_map(course => course.map(node => node.at))
  crags = perlin.Noise { grid_spacing: 130.0, seed: u64(atlas.number), octaves: 2 }
  var rng = random.new(atlas.number), rows = List<List<Vec3<F64>>>()
  for row in 0..(sheet.height / spacing).to_int_clamped() + 4 {
    var points = List<Vec3<F64>>()
    for column in 0..(sheet.width / spacing).to_int_clamped() + 5 {
      x = F64(column) + 0.5 * F64(row % 2) + 0.55 * rng.float() - 2.0
      at = vec2(x, F64(row) + 0.55 * rng.float() - 1.5) * spacing
      points.push(Vec3.of(at, altitude(at, ice, atlas.snout(), crags.sample(at.x, at.y))))
    }

    rows.push(points)
  }

  rows
}

// The land rises with its distance from the snout, and ridges stand between the valleys.
fn altitude(at: Point, ice: [Point], snout: Point, roughness: F64) -> F64 {
  var nearest = F64.infinity()
  for point in ice { nearest = min(nearest, (point - at).length_squared()) }

  from_lowland = (at - snout - vec2(0.0, 110.0)).times(vec2(0.55, 1.0)).length()
  ruggedness = ((from_lowland - 70.0) / 260.0).clamp(0.12, 1.0)
  ridge = 85.0 * (max(nearest.sqrt() - 10.0, 0.0) / 85.0).tanh()
  from_lowland * 0.115 + ruggedness * ridge * (1.1 - 0.55 * roughness.abs())
}

fn add_facet(edit paths: Map<(Int, Int), Text>, corners: [Vec3<F64>; 3]) {
  [a, b, c] = corners
  normal = (b - a).cross(c - a).normalize_or_zero()
  light = normal.dot(vec3(-0.55, -0.55, 0.63)) * normal.z.sign()
  shade = (light * F64(shades + 1)).to_int_clamped(0, shades)
  tint = ((a.z + b.z + c.z) / 3.0 / 14.5).to_int_clamped(0, tints.size - 1)
  paths.get_or_insert((tint, shade), "").add(sheet.line([a.xy(), b.xy(), c.xy()]) + "Z")
}
