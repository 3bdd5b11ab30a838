import ./fixtures { viewpoint_at }
import ./model {
  DrawnDay, DrawnHours, DrawnLatitude, DrawnLongitude, hundredths, is_within, moon_tolerance, utc,
}

// Meeus gives it in uniform time.
fn example_time() -> Instant { utc("1992-04-12T00:00:00Z") - uniform_time_lead }

test "the Moon's place matches Meeus's example 47.a" {
  place = ecliptic_place(example_time())
  center = sky.from_ecliptic(place.longitude, place.latitude, example_time())
  expect center.distance_to(Direction { right_ascension: 134.68847, declination: 13.768368 }) < 0.01
  expect is_within(30.0, place.distance, 368_409.7)
}

test "the Moon's phase matches Meeus's example 48.a" {
  expect is_within(0.0002, phase(example_time()).lit, 0.6786) and phase(example_time()).is_waxing
}

test "the Moon begins to wax in Meeus's example 49.a, and to wane at the eclipse of January 2019" {
  (new, full) = (utc("1977-02-18T03:36:54Z"), utc("2019-01-21T05:16:00Z"))
  expect not phase(new - 180).is_waxing and phase(new + 180).is_waxing
  expect phase(full - 180).is_waxing and not phase(full + 180).is_waxing
  expect phase(new).lit < 0.005 and phase(full).lit > 0.995
}

// Each is the time and place of greatest eclipse, as NASA gives them. None of the program's
// formulas or the model's went into these.
test "from the middle of a total eclipse, the Moon is seen on the Sun" {
  (time, latitude, longitude) = each(
    ("1919-05-29T13:08:34Z", 4.4, -16.7),
    ("1999-08-11T11:03:05Z", 45.1, 24.3),
    ("2017-08-21T18:25:32Z", 37.0, -87.7),
    ("2021-12-04T07:33:28Z", -76.8, -46.2),
    ("2024-04-08T18:17:20Z", 25.3, -104.1),
    ("2027-08-02T10:06:38Z", 25.5, 33.2),
    ("2186-07-16T15:08:00Z", 7.4, -46.5),
  )

  viewpoint = viewpoint_at(latitude, longitude, 0.0)
  seen = seen_from(viewpoint, utc(time))
  expect seen.center.distance_to(sky.sun(utc(time))) < if time < "2100" { 0.02 } else { 0.1 }
  expect 0.26 < seen.radius < 0.29
}

test "the model agrees on the Moon's phase, and on how far it's seen from any star" (
  day_number: DrawnDay,
  hour: DrawnHours,
  north: DrawnLatitude,
  east: DrawnLongitude,
  hours: DrawnHours,
  degrees: DrawnLatitude,
) {
  at = day_number * 86_400 + hour * 36
  expect is_within(0.25, 100.0 * phase(at).lit, model.percent_lit(at))

  growth = model.percent_lit(at + 3600) - model.percent_lit(at - 3600)
  if growth.abs() > 0.02 { expect phase(at).is_waxing == (growth > 0.0) }

  (latitude, longitude) = (hundredths(north), hundredths(east))
  seen = seen_from(viewpoint_at(latitude, longitude, 0.0), at)
  star = Direction { right_ascension: 15.0 * hundredths(hours), declination: hundredths(degrees) }
  expect is_within(
    moon_tolerance,
    seen.center.distance_to(star.precessed_to(at)),
    model.moon_distance(hundredths(hours), hundredths(degrees), latitude, longitude, at),
  )
}
