test "a quorum is one meter in five, rounded up, and at least eight" {
  (fleet, meters) = each((0, 8), (40, 8), (41, 9), (100, 20))
  expect Quorum.of(fleet).is_met_by(meters) and not Quorum.of(fleet).is_met_by(meters - 1)
}

test "a part of a quorum is rounded up too" {
  (part, meters) = each((Part.quarter, 3), (Part.half, 5), (Part.three_quarters, 7))
  quorum = Quorum { meters: 9 }
  expect quorum.is_met_by(meters, part) and not quorum.is_met_by(meters - 1, part)
}
