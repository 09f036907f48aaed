import ./samples { five_valleys, three_outcrops }

test "stones add up at each junction, and stay out of other valleys" {
  loads = carry(five_valleys(), three_outcrops())
  expect loads.map(load => load.blue) == [24, 0, 0, 0, 6, 24, 6, 6, 30]
  expect loads.map(load => load.red) == [0, 0, 25, 0, 0, 0, 0, 25, 25]
  expect loads.map(load => load.plain) == [6, 70, 25, 20, 24, 76, 44, 69, 145]
}

test "a larger source far up and a small one nearby can leave the same trace" {
  far = carry(five_valleys(), [none, none, none, Outcrop { color: :blue, grade: :fair }, none])
  near = carry(five_valleys(), [none, none, Outcrop { color: :blue, grade: :small }, none, none])
  expect far[7].shares() == near[7].shares()
  expect far[6].shares().blue == 20 and near[6].shares().blue == 0
}
