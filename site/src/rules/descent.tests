import ./stones { Grade }

test "a century's boulders stand for the valley's supply" (supply: Supply) {
  expect fallen(supply, 0) == 0
  expect fallen(supply, 3 * months_in_a_century) * stones_in_a_boulder == 3 * supply
}

test "any ten boulders in a row have their outcrop's share of color" (start: u8, grade: Grade) {
  colors = List.filled_by(10, at => color_of(u16(start + at), Outcrop { color: :red, grade }))
  expect colors.count(color => color == :red) == grade.tenths
}

test "a boulder waits to fall, rides the ice and stops at the end" {
  // With 60 stones a century, a boulder falls every 100 months. Two steps take 180.
  months: List<Month> = [0, 300, 350, 480, 8400]
  expect months.map(month => travelled(60, 3, 2, month)) == [0, 0, 50, 180, 180]
}
