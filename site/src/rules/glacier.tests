import ./samples { five_valleys }

fn joined(pairs: [(Int, Int)]) -> Glacier? {
  Glacier.of([10, 10, 10], pairs.map(((left, right)) => Junction { left, right }))
}

test "each reach carries the stones of the valleys above it" {
  glacier = five_valleys()
  expect List.filled_by(9, at => glacier.total(at)) == [30, 70, 50, 20, 30, 100, 50, 100, 200]
}

test "each reach but the foot flows into another" {
  glacier = five_valleys()
  expect List.filled_by(8, at => glacier.below(at) else -1) == [5, 5, 7, 6, 6, 8, 7, 8]
  expect glacier.below(glacier.foot()) is none
}

test "only junctions that make one tree are a glacier" {
  expect joined([(0, 1), (3, 2)]) is not none
  expect joined([(0, 1)]) is none          // A valley is left out.
  expect joined([(0, 2), (3, 1)]) is none  // Two valleys cross a third.
  expect joined([(0, 1), (1, 2)]) is none  // A valley flows two ways.
  expect joined([(0, 4), (3, 2)]) is none  // Ice flows in a circle.
  expect Glacier.of([], []) is none
}
