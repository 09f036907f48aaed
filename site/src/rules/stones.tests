test "an outcrop colors its share of the valley's stones" {
  expect shed(60, none) == Load { blue: 0, red: 0, plain: 60 }
  expect shed(60, Outcrop { color: :blue, grade: :small }) == Load { blue: 12, red: 0, plain: 48 }
  expect shed(30, Outcrop { color: :red, grade: :fair }) == Load { blue: 0, red: 15, plain: 15 }
  expect shed(90, Outcrop { color: :red, grade: :rich }) == Load { blue: 0, red: 72, plain: 18 }
}

test "one stone in thousands still shows" {
  expect Load { blue: 1, red: 0, plain: 2999 }.shares() == Shares { blue: 1, red: 0, plain: 99 }
}

test "a share that's already whole isn't rounded" {
  expect Load { blue: 20, red: 21, plain: 159 }.shares() == Shares { blue: 10, red: 11, plain: 79 }
}

test "a share stands for a range of stones" {
  expect stones_behind(3, 1800) == (37, 54)
  expect stones_behind(20, 60) == (12, 12)
  expect stones_behind(0, 1800) == (0, 0)
}
