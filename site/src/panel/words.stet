// Wording that several parts of the panel share.
import ../rules/stones

// The number of stones that a share stands for, such as "15" or "54–71".
pub fn stone_range(share: Int, total: Int) -> Text {
  (least, most) = stones.stones_behind(share, total)
  if least == most { "{least}" } else { "{least}–{most}" }
}
