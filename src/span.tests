import ./fixtures { hour, hours }

// The rules on windows are all claimed in these two terms, so a slip in one would weaken them all.
test "spans are apart only if they're in order, with a gap between each and the next" {
  expect are_apart([]) and are_apart([hours(0, 1), hours(2, 3), hours(4, 5)])
  expect not are_apart([hours(0, 1), hours(2, 3), hours(3, 4)])
  expect not are_apart([hours(0, 2), hours(1, 3)])
  expect not are_apart([hours(2, 3), hours(0, 1)])
}

test "spans are inside others only if each is wholly in one of them, to the second" {
  wholes = [hours(0, 4), hours(6, 10)]
  expect are_inside([], []) and are_inside([hours(0, 4), hours(7, 8)], wholes)
  expect not are_inside([hours(1, 2)], [])
  expect not are_inside([hours(1, 2), hours(3, 7)], wholes)
  expect not are_inside([Span { start: -1, end: hour }], wholes)
  expect not are_inside([Span { start: 0, end: 4 * hour + 1 }], wholes)
}

test "two lists overlap where both have time, and not where they only touch" {
  expect overlaps([hours(0, 4), hours(6, 10)], [hours(-2, 1), hours(3, 7)])
    == [hours(0, 1), hours(3, 4), hours(6, 7)]
  expect overlaps([hours(2, 4)], [hours(0, 2), hours(4, 6)]).is_empty()
  expect overlaps([hours(2, 4)], []).is_empty()
}
