import ./fixtures { hours }

test "two lists overlap where both have time, and not where they only touch" {
  expect overlaps([hours(0, 4), hours(6, 10)], [hours(-2, 1), hours(3, 7)])
    == [hours(0, 1), hours(3, 4), hours(6, 7)]
  expect overlaps([hours(2, 4)], [hours(0, 2), hours(4, 6)]).is_empty()
  expect overlaps([hours(2, 4)], []).is_empty()
}
