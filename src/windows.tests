const hour = 3600

fn hours(start: Int, end: Int) -> Span { Span { start: start * hour, end: end * hour } }

test "a window is cut short by dusk or dawn" {
  expect windows_in(hours(0, 10), 5 * hour, 2 * hour) == [hours(3, 7)]
  expect windows_in(hours(0, 10), 1 * hour, 2 * hour) == [hours(0, 3)]
  expect windows_in(hours(0, 10), 9 * hour, 2 * hour) == [hours(7, 10)]
}

test "an object that's only up outside the darkness, or for no time, has no window" {
  expect windows_in(hours(0, 10), 12 * hour, 2 * hour).is_empty()
  expect windows_in(hours(0, 10), -2 * hour, 2 * hour).is_empty()
  expect windows_in(hours(0, 10), 5 * hour, 0).is_empty()
}

test "an object that dips behind the trees and comes back has two windows" {
  second = Span { start: sidereal_day - 14 * hour, end: 12 * hour }
  expect windows_in(hours(0, 12), -6 * hour, 8 * hour) == [hours(0, 2), second]
}

test "an object that's always up has the whole darkness as one window" {
  expect windows_in(hours(0, 24), 0, sidereal_day / 2) == [hours(0, 24)]
}

test "the air lifts an object over the trees, and less on a mountain" {
  // Refraction tables give 5.3 minutes of arc at 10 degrees, and 0.6 times that at 4,200 m.
  expect (lowest_usable_altitude(10.0, 0.0) - 9_911_000).abs() < 2_000
  expect (lowest_usable_altitude(10.0, 4200.0) - 9_946_000).abs() < 2_000
  expect lowest_usable_altitude(0.0, -500.0) == horizon
  expect lowest_usable_altitude(90.0, 0.0) == 90_000_000
}

test "two lists overlap where both have time, and not where they only touch" {
  expect overlaps([hours(0, 4), hours(6, 10)], [hours(-2, 1), hours(3, 7)])
    == [hours(0, 1), hours(3, 4), hours(6, 7)]
  expect overlaps([hours(2, 4)], [hours(0, 2), hours(4, 6)]).is_empty()
  expect overlaps([hours(2, 4)], []).is_empty()
}
