import ./fixtures { hour, hours }

test "a window is cut short by dusk or dawn" {
  expect windows_in(hours(0, 10), 5 * hour, 2 * hour) == [hours(3, 7)]
  expect windows_in(hours(0, 10), 1 * hour, 2 * hour) == [hours(0, 3)]
  expect windows_in(hours(0, 10), 9 * hour, 2 * hour) == [hours(7, 10)]
}

test "an object that's only up outside the darkness, or for no time, has no window" {
  expect windows_in(hours(0, 10), 12 * hour, 2 * hour).is_empty()
  expect windows_in(hours(0, 10), -2 * hour, 2 * hour).is_empty()
  expect windows_in(hours(0, 10), 5 * hour, 0).is_empty()
}

test "an object that dips behind the trees and comes back has two windows" {
  second = Span { start: sidereal_day - 14 * hour, end: 12 * hour }
  expect windows_in(hours(0, 12), -6 * hour, 8 * hour) == [hours(0, 2), second]
}

test "an object that's always up has the whole darkness as one window" {
  expect windows_in(hours(0, 24), 0, sidereal_day / 2) == [hours(0, 24)]
}

test "the air lifts an object over the trees, and less on a mountain" {
  // Refraction tables give 5.3 minutes of arc at 10 degrees, and 0.6 times that at 4,200 m.
  expect (lowest_usable_altitude(10.0, 0.0) - 9_911_000).abs() < 2_000
  expect (lowest_usable_altitude(10.0, 4200.0) - 9_946_000).abs() < 2_000
  expect lowest_usable_altitude(0.0, -500.0) == horizon
  expect lowest_usable_altitude(90.0, 0.0) == 90_000_000
}

test "an object is highest at a transit, or else in the first or the last second of a stretch" {
  transit = 5 * hour + each(-1, 0, 1) * sidereal_day
  expect highest_in([hours(0, 2), hours(4, 10)], transit) == 5 * hour
  expect highest_in([hours(0, 2), hours(6, 10)], transit) == 6 * hour
  expect highest_in([hours(0, 4), hours(7, 10)], transit) == 4 * hour - 1
  expect highest_in([hours(0, 5)], transit) == 5 * hour - 1
  expect highest_in([], transit) is none
}

test "an object that sinks and climbs again is highest at the end that's nearer to a transit" {
  expect highest_in([hours(5, 18)], 0) == 5 * hour
  expect highest_in([hours(7, 18)], 0) == 18 * hour - 1
}

test "of two seconds that are as high, the earlier is taken" {
  expect highest_in([Span { start: 100, end: sidereal_day - 99 }], 0) == 100
  expect highest_in([Span { start: 100, end: sidereal_day - 98 }], 0) == sidereal_day - 99
  expect highest_in([hours(0, 24)], sidereal_day + 60) == 60

  (before, after) = (Span { start: -500, end: -99 }, Span { start: 100, end: 500 })
  expect highest_in([before, after], 0) == -100 and highest_in([after, before], 0) == -100
}
