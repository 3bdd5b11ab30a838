import time
import ./fixtures { night_at }
import ./model { DrawnDay, DrawnHours, DrawnLatitude, DrawnLongitude, hundredths, tolerance }

fn course_at(latitude: F64, declination: F64) -> Course {
  Track { latitude: angle_of(latitude), declination: angle_of(declination), transit: 0 }.course()
}

test "the classes change 34 minutes of arc below the horizon, in both hemispheres" {
  side = each(1.0, -1.0)
  expect course_at(50.0 * side, 39.44 * side) is :circumpolar(_)
  expect course_at(50.0 * side, 39.43 * side) is :rises_and_sets(_, _, _)
  expect course_at(50.0 * side, -40.56 * side) is :rises_and_sets(_, _, _)
  expect course_at(50.0 * side, -40.57 * side) is :never_rises
}

test "at a pole, nothing rises or sets" (declination: Angle) {
  latitude = each(right_angle, -right_angle)
  expect Track { latitude, declination, transit: 0 }.course() is not :rises_and_sets(_, _, _)
}

test "an object that only touches the horizon doesn't rise, or else sets for no time" {
  expect course_at(50.0, -40.566667) == :never_rises
  expect course_at(90.0, -0.566667) == :never_rises
  expect course_at(50.0, 39.433333) == :rises_and_sets(-43_082, 0, 43_082)
}

test "on the equator, an object overhead is up for half a turn and four and a half minutes" {
  expect course_at(0.0, 0.0) == :rises_and_sets(-21_677, 0, 21_677)
}

test "the air lifts an object over the trees, and less on a mountain" {
  // Refraction tables give 5.3 minutes of arc at 10 degrees, and 0.6 times that at 4,200 m.
  expect (lowest_usable_altitude(10.0, 0.0) - 9_911_000).abs() < 2_000
  expect (lowest_usable_altitude(10.0, 4200.0) - 9_946_000).abs() < 2_000
  expect lowest_usable_altitude(0.0, -500.0) == horizon
  expect lowest_usable_altitude(90.0, 0.0) == 90_000_000
}

test "every track has a half arc, even where it grazes an altitude" (
  track: Track,
  altitude: Angle,
) {
  for near in [altitude, track.highest() - 1, track.lowest() + 1] {
    if Angle.of(near) is some(angle) { _ = track.half_arc_above(angle) }
  }
}

test "the model puts an object on the horizon as it rises and sets, and highest at its transit" (
  day_number: DrawnDay,
  north: DrawnLatitude,
  east: DrawnLongitude,
  hours: DrawnHours,
  degrees: DrawnLatitude,
) {
  (latitude, longitude) = (hundredths(north), hundredths(east))
  object = CatalogObject {
    name: "x",
    ra_hours: hundredths(hours),
    dec_degrees: hundredths(degrees),
  }

  span = night_at(time.Date.from_day_number(day_number), longitude)
  track = track_of(object, latitude, longitude, span)
  expect span.start <= track.transit < span.end

  level = -34.0 / 60.0
  peak = altitude_at(object, latitude, longitude, track.transit)
  all_day = List.filled_by(288, i => altitude_at(object, latitude, longitude, span.start + i * 300))
  expect all_day.all(altitude => altitude < peak + tolerance)

  match track.course() {
    :never_rises => expect peak < level + tolerance
    :circumpolar(transit) => {
      expect transit == track.transit and all_day.all(altitude => altitude > level - tolerance)
    }
    :rises_and_sets(rise, transit, set) => {
      expect transit == track.transit
      expect [rise, set].all(
        at => (altitude_at(object, latitude, longitude, at) - level).abs() < tolerance
      )
    }
  }
}

fn altitude_at(object: CatalogObject, latitude: F64, longitude: F64, at: Instant) -> F64 {
  model.star_altitude(object.ra_hours, object.dec_degrees, latitude, longitude, at)
}
