// Wording that several parts of the panel share.
import ../land/atlas { Atlas }
import ../rules/checking { Fit }
import ../rules/stones { Color }

// The number of stones that a share stands for, such as "15" or "54–71".
pub fn stone_range(share: Int, total: Int) -> Text {
  (least, most) = stones.stones_behind(share, total)
  span(least, most)
}

pub fn span(least: Int, most: Int) -> Text {
  if least == most { "{least}" } else { "{least}–{most}" }
}

pub fn either(amounts: [Int]) -> Text {
  listed(amounts.map(amount => if amount == 0 { "none" } else { "{amount}" }), last: "or")
}

pub fn fit_line(color: Color, fit: Fit, land: Atlas) -> Text {
  match fit {
    :fits => "{color.title} fits every count."
    :fails_at(reach) if reach == land.glacier.foot() => "{color.title} fails at the foot."
    :fails_at(reach) => "{color.title} fails at {land.name(reach)}."
  }
}

// A chance that isn't quite 0 or 1 is never rounded to either.
pub fn forecast(chance: F64) -> Text {
  if chance == 0.0 { return "ruled out" }
  if chance == 1.0 { return "certain" }
  "about {(chance * 100.0).round().to_int_clamped(1, 99)}% likely"
}

pub fn listed(names: [Text], last: Str = "and") -> Text {
  if names.size <= 1 { return names.join("") }
  "{names[..names.size - 1].join(", ")} {last} {names[names.size - 1]}"
}

expect forecast(0.0) == "ruled out" and forecast(1.0) == "certain"
expect forecast(0.001) == "about 1% likely" and forecast(0.999) == "about 99% likely"
expect listed(["Elk"]) == "Elk" and listed(["Elk", "Fox", "Owl"]) == "Elk, Fox and Owl"
expect either([0]) == "none" and either([0, 14, 35]) == "none, 14 or 35"
