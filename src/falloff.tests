// Takes the costs of 1 bit, 2 bits and so on, and returns the bits on either side of each fall.
fn falls(costs: [Int]) -> List<(Int, Int)> {
  curve = List.filled_by(costs.size, i => Choice { bits: i + 1, method: :direct, cost: costs[i] })
  find(curve).map(falloff => (falloff.fastest.bits, falloff.slower.bits))
}

test "each level of cache has its own fall" {
  expect falls([10, 9, 10, 20, 21, 19, 60]) == [(2, 4), (6, 7)]
}

test "a long slide is one fall" {
  expect falls([10, 10, 20, 40, 80]) == [(1, 3)]
  expect falls([10, 20, 40, 41, 80]) == [(1, 2), (3, 5)]
}

test "a slow start or one slow measurement isn't a fall" {
  expect falls([30, 10, 10, 11]) == []
  expect falls([10, 50, 11, 12]) == []
}

test "speed has to drop by more than a quarter" {
  expect falls([30, 40]) == []
  expect falls([30, 41]) == [(1, 2)]
}

test "no measurements, or none that took any time" {
  expect falls([]) == [] and falls([0, 0]) == []
}
