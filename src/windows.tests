import ./fixtures { hour, hours }

test "a window is cut short by dusk or dawn" {
  expect windows_in(hours(0, 10), 5 * hour, 2 * hour) == [hours(3, 7)]
  expect windows_in(hours(0, 10), 1 * hour, 2 * hour) == [hours(0, 3)]
  expect windows_in(hours(0, 10), 9 * hour, 2 * hour) == [hours(7, 10)]
}

test "an object that's only up outside the darkness, or for no time, has no window" {
  expect windows_in(hours(0, 10), 12 * hour, 2 * hour).is_empty()
  expect windows_in(hours(0, 10), -2 * hour, 2 * hour).is_empty()
  expect windows_in(hours(0, 10), 5 * hour, 0).is_empty()
}

test "an object that dips behind the trees and comes back has two windows" {
  second = Span { start: sidereal_day - 14 * hour, end: 12 * hour }
  expect windows_in(hours(0, 12), -6 * hour, 8 * hour) == [hours(0, 2), second]
}

test "an object that's always up has the whole darkness as one window" {
  expect windows_in(hours(0, 24), 0, sidereal_day / 2) == [hours(0, 24)]
}
