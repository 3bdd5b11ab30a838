import ./fixtures { night_at }
import ./model {
  DrawnDay, DrawnLatitude, DrawnLongitude, clocks_of, date, hundredths, tolerance, utc,
}

fn darkness_at(day_text: Str, latitude: F64, longitude: F64) -> Span? {
  darkness_in(night_at(date(day_text), longitude), latitude, longitude)
}

fn is_within_a_minute(at: Instant, expected: Str) -> Bool { (at - utc(expected)).abs() <= 60 }

test "a night runs from the Sun's transit, which in early November is 16 minutes before noon" {
  night = night_at(date("2027-11-03"), 0.0)
  expect is_within_a_minute(night.start, "2027-11-03T11:43:35Z")
  expect night.end == night_at(date("2027-11-04"), 0.0).start
}

test "a night begins on its date by the site's calendar, on both sides of the date line" {
  (zone_name, longitude) = each(
    ("Pacific/Auckland", 174.8),
    ("Pacific/Honolulu", -157.9),
    ("Pacific/Kiritimati", -157.4),
    ("Pacific/Apia", -171.8),
    ("America/Adak", 173.2),
  )

  clocks = clocks_of(zone_name)
  start = night_at(date("2027-03-01"), longitude, zone_name).start
  expect clocks.to_local(Moment.from_seconds(start)).date == date("2027-03-01")
}

test "180 degrees east and west are one place, and have the same night" {
  expect night_at(date("2027-03-01"), 180.0) == night_at(date("2027-03-01"), -180.0)
}

test "all year, each date's night starts where the last one ended, so none is lost or repeated" {
  (zone_name, longitude) = each(
    ("Europe/London", -0.1),
    ("Pacific/Chatham", -176.5),
    ("America/Adak", 173.2),
    ("Antarctica/South_Pole", 0.0),
    ("Antarctica/South_Pole", -44.7),
    ("Antarctica/South_Pole", 139.3),
    ("UTC", 180.0),
    ("UTC", -180.0),
  )

  dates = date("2027-01-01").through(date("2027-12-31"))
  nights = dates.map(night_date => night_at(night_date, longitude, zone_name))
  for i in 1..nights.size { expect nights[i].start == nights[i - 1].end }
}

test "London's sky is dark from about 17:57 to 06:00 at midwinter, and never at midsummer" {
  dark = darkness_at("2026-12-21", 51.5074, -0.1278) else panic("it gets dark")
  expect is_within_a_minute(dark.start, "2026-12-21T17:57:30Z")
  expect is_within_a_minute(dark.end, "2026-12-22T06:00:00Z")
  expect darkness_at("2027-06-21", 51.5074, -0.1278) is none
}

test "at the South Pole it's dark all day in June, and never in December" {
  expect darkness_at("2027-06-21", -90.0, 0.0) == night_at(date("2027-06-21"), 0.0)
  expect darkness_at("2027-12-21", -90.0, 0.0) is none
}

fn check_darkness(night_date: time.Date, latitude: F64, longitude: F64) {
  night = night_at(night_date, longitude)
  expect (night.end - night.start - day).abs() <= 31

  dark = darkness_in(night, latitude, longitude)
  var times = List<Instant>()
  for at in night.start..night.end by 300 { times.push(at) }
  if dark is some(span) {
    times += [span.start - 1, span.start, span.end - 1, span.end]
  }

  for at in times.filter(at => night.start <= at < night.end) {
    altitude = model.sun_altitude(latitude, longitude, at)
    if dark is some(span) and span.start <= at < span.end {
      expect altitude < -18.0 + tolerance
    } else {
      expect altitude > -18.0 - tolerance
    }
  }
}

test "it's dark just when the model's Sun is 18 degrees down" (
  day_number: DrawnDay,
  latitude: DrawnLatitude,
  longitude: DrawnLongitude,
) {
  check_darkness(time.Date.from_day_number(day_number), hundredths(latitude), hundredths(longitude))
}

test "the darkness agrees with the model through the weeks when it comes and goes near a pole" {
  latitude = each(78.2, 84.6, 89.0, 89.9, 89.97, 90.0)
  for night_date in date("2026-11-08").through(date("2026-11-20"))
      + date("2027-01-22").through(date("2027-02-03")) {
    check_darkness(night_date, latitude, 15.6)
  }
}

// How far past the limit the program's own Sun gets, at the night's minutes outside its darkness.
// The model's tolerance is too wide to show this.
fn depth_left_out(night: Span, latitude: F64, longitude: F64) -> F64 {
  dark = darkness_in(night, latitude, longitude)
  var depth = 0.0
  for at in night.start..night.end by 60 {
    altitude = sun_altitude(latitude, longitude, at)
    if dark is some(span) and span.start <= at < span.end {
      expect altitude < -18.0
    } else {
      depth = max(depth, -18.0 - altitude)
    }
  }

  depth
}

test "no dark minute is left out, unless it's barely dark and within 6 degrees of a pole" (
  day_number: DrawnDay,
  north: DrawnLatitude,
  east: DrawnLongitude,
) {
  (latitude, longitude) = (hundredths(north), hundredths(east))
  night = night_at(time.Date.from_day_number(day_number), longitude)
  depth = depth_left_out(night, latitude, longitude)
  expect if latitude.abs() <= 84.0 { depth == 0.0 } else { depth < 0.02 }
}

test "near a pole, a night can have a second dark stretch, which is left out" {
  (day_text, latitude, longitude) =
    each(("2027-01-25", 89.0, 80.0), ("2026-11-12", 89.94, -56.0), ("2027-01-28", 89.95, -150.0))

  expect 0.0 < depth_left_out(night_at(date(day_text), longitude), latitude, longitude) < 0.02
}
