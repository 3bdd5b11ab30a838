import time
import ./catalog { CatalogObject }
import ./fixtures { hour, hours, m13, plan_on, viewpoint_at }
import ./model {
  DrawnAltitude, DrawnDay, DrawnHours, DrawnLatitude, DrawnLongitude, date, hundredths, tolerance,
}
import ./site { Viewpoint }

test "a window is cut short by dusk or dawn" {
  expect windows_in(hours(0, 10), 5 * hour, 2 * hour) == [hours(3, 7)]
  expect windows_in(hours(0, 10), 1 * hour, 2 * hour) == [hours(0, 3)]
  expect windows_in(hours(0, 10), 9 * hour, 2 * hour) == [hours(7, 10)]
}

test "an object that's only up outside the darkness, or for no time, has no window" {
  expect windows_in(hours(0, 10), 12 * hour, 2 * hour).is_empty()
  expect windows_in(hours(0, 10), -2 * hour, 2 * hour).is_empty()
  expect windows_in(hours(0, 10), 5 * hour, 0).is_empty()
}

test "an object that dips behind the trees and comes back has two windows" {
  second = Span { start: sidereal_day - 14 * hour, end: 12 * hour }
  expect windows_in(hours(0, 12), -6 * hour, 8 * hour) == [hours(0, 2), second]
}

test "an object that's always up has the whole darkness as one window" {
  expect windows_in(hours(0, 24), 0, sidereal_day / 2) == [hours(0, 24)]
}

test "in December, London has M13 after dusk and again before dawn" {
  plan = plan_on(date("2026-12-10"), viewpoint_at(51.5, 0.0, 10.0), [m13])
  [evening, morning] = plan.sightings[0].windows else panic("there should be two windows")
  expect plan.dusk() == evening.start and plan.dawn() == morning.end
}

fn check_windows(night_date: time.Date, viewpoint: Viewpoint, object: CatalogObject) {
  Viewpoint { latitude, longitude, min_altitude, .. } = viewpoint
  plan = plan_on(night_date, viewpoint, [object])
  found = plan.sightings[0].windows

  var times = found.flat_map(window => [window.start - 1, window.start, window.end - 1, window.end])
  for at in plan.night.start..plan.night.end by 300 { times.push(at) }

  for at in times.filter(at => plan.night.start <= at < plan.night.end) {
    altitude = model.star_altitude(object.ra_hours, object.dec_degrees, latitude, longitude, at)
    above_trees = model.seen_altitude(altitude) - min_altitude
    past_twilight = -18.0 - model.sun_altitude(latitude, longitude, at)
    if found.any(window => window.start <= at < window.end) {
      expect above_trees > -tolerance and past_twilight > -tolerance
    } else {
      expect above_trees < tolerance or past_twilight < tolerance
    }
  }

  // No window disagrees with the times beside it, even by a second, on this pass or its neighbors.
  if plan.sightings[0].course is :rises_and_sets(rise, _, set) {
    expect found.all(window => [-sidereal_day, 0, sidereal_day].any(turn => {
      rise + turn <= window.start and window.end <= set + turn
    }))
  }
}

test "the windows are just when the model has a dark sky, with the object above the trees" (
  day_number: DrawnDay,
  north: DrawnLatitude,
  east: DrawnLongitude,
  trees: DrawnAltitude,
  hours: DrawnHours,
  degrees: DrawnLatitude,
) {
  check_windows(
    time.Date.from_day_number(day_number),
    viewpoint_at(hundredths(north), hundredths(east), F64(trees)),
    CatalogObject { name: "x", ra_hours: hundredths(hours), dec_degrees: hundredths(degrees) },
  )
}

test "the windows agree with the model all over the sky, from the equator to the poles" {
  (latitude, trees) = each((0.0, 0.0), (-33.9, 30.0), (51.5, 20.0), (69.6, 0.0), (89.9, 20.0))
  for hours in 0..24 by 3 {
    for degrees in [-90.0, -60.0, -20.0, 0.0, 20.0, 60.0, 89.3] {
      check_windows(date("2027-01-07"), viewpoint_at(latitude, 151.2, trees), CatalogObject {
        name: "x",
        ra_hours: F64(hours),
        dec_degrees: degrees,
      })
    }
  }
}
