import ./model { clocks_of, utc }

test "when the clocks go back, the repeated hour's times can be told apart" {
  clock = WallClock.new(clocks_of("Europe/London"), utc("2027-10-30T12:00:00Z"))
  expect clock.show(utc("2027-10-31T00:30:00Z")) == "Sun 01:30"
  expect clock.show(utc("2027-10-31T01:30:00Z")) == "Sun 01:30 GMT"
}

test "a time is shown at the nearest minute, and a half rounds up" {
  clock = WallClock.new(clocks_of("Europe/London"), utc("2027-01-07T12:00:00Z"))
  expect clock.show(utc("2027-01-07T23:59:29Z")) == "Thu 23:59"
  expect clock.show(utc("2027-01-07T23:59:30Z")) == "Fri 00:00"
}

test "times round to the site's minute, even when Dublin's clocks were 25:21 behind Greenwich's" {
  dublin = clocks_of("Europe/Dublin")
  clock = WallClock.new(dublin, utc("1910-01-07T12:00:00Z"))
  expect clock.show(utc("1910-01-07T20:25:50Z")) == "Fri 20:00"
  expect clock.show(utc("1910-01-07T20:25:51Z")) == "Fri 20:01"

  // On this night, they gave that up.
  last_night = WallClock.new(dublin, utc("1916-09-30T12:00:00Z"))
  expect last_night.show(utc("1916-10-01T04:00:00Z")) == "Sun 04:00:21 GMT"
}
