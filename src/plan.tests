import time
import ./fixtures { is_in, m13, m42, plan_on, viewpoint_at }
import ./model {
  DrawnAltitude, DrawnDay, DrawnHours, DrawnLatitude, DrawnLongitude, date, hundredths,
  moon_tolerance, tolerance,
}

test "on a midsummer night that never gets dark, objects have times but no windows" {
  plan = plan_on(date("2027-06-21"), viewpoint_at(51.5, 0.0, 0.0), [m13])
  expect plan.dusk() is none and plan.dawn() is none
  expect plan.sightings[0].course is :rises_and_sets(_, _, _)
  expect plan.sightings[0].windows.is_empty()
}

test "the polar night has no dusk or dawn, and what's up is in view for all of it" {
  plan = plan_on(date("2027-06-21"), viewpoint_at(-90.0, 0.0, 5.0), [m42, m13])
  expect plan.dusk() is none and plan.dawn() is none
  expect plan.sightings[0].course is :circumpolar(_) and plan.sightings[0].windows == [plan.night]
  expect plan.sightings[1].course is :never_rises and plan.sightings[1].windows.is_empty()
}

test "in December, London has M13 after dusk and again before dawn" {
  plan = plan_on(date("2026-12-10"), viewpoint_at(51.5, 0.0, 10.0), [m13])
  [evening, morning] = plan.sightings[0].windows else panic("there should be two windows")
  expect plan.dusk() == evening.start and plan.dawn() == morning.end
}

test "a plan reads back from JSON, unless a window has strayed into twilight" {
  plan = plan_on(date("2026-12-10"), viewpoint_at(51.5, 0.0, 10.0), [m13, m42])
  text = json.encode(plan)
  expect json.try_decode<Plan>(text) == plan

  dusk = plan.dusk() else panic("it gets dark")
  strayed = text.replace(`[{"start":` + "{dusk}", `[{"start":` + "{dusk - 1}")
  expect json.try_decode<Plan>(strayed) is none
}

fn check_windows(night_date: time.Date, viewpoint: Viewpoint, object: CatalogObject) {
  Viewpoint { latitude, longitude, min_altitude, .. } = viewpoint
  plan = plan_on(night_date, viewpoint, [object])
  found = plan.sightings[0].windows

  var times = found.flat_map(window => [window.start - 1, window.start, window.end - 1, window.end])
  for at in plan.night.start..plan.night.end by 300 { times.push(at) }

  for at in times.filter(at => plan.night.start <= at < plan.night.end) {
    altitude = model.star_altitude(object.ra_hours, object.dec_degrees, latitude, longitude, at)
    above_trees = model.seen_altitude(altitude) - min_altitude
    past_twilight = -18.0 - model.sun_altitude(latitude, longitude, at)
    if found.any(window => window.start <= at < window.end) {
      expect above_trees > -tolerance and past_twilight > -tolerance
    } else {
      expect above_trees < tolerance or past_twilight < tolerance
    }
  }

  // No window disagrees with the times beside it, even by a second, on this pass or its neighbors.
  if plan.sightings[0].course is :rises_and_sets(rise, _, set) {
    expect found.all(window => [-track.sidereal_day, 0, track.sidereal_day].any(turn => {
      rise + turn <= window.start and window.end <= set + turn
    }))
  }
}

test "the windows are just when the model has a dark sky, with the object above the trees" (
  day_number: DrawnDay,
  north: DrawnLatitude,
  east: DrawnLongitude,
  trees: DrawnAltitude,
  hours: DrawnHours,
  degrees: DrawnLatitude,
) {
  check_windows(
    time.Date.from_day_number(day_number),
    viewpoint_at(hundredths(north), hundredths(east), F64(trees)),
    CatalogObject { name: "x", ra_hours: hundredths(hours), dec_degrees: hundredths(degrees) },
  )
}

test "that holds all over the sky, from the equator to the poles" {
  (latitude, trees) = each((0.0, 0.0), (-33.9, 30.0), (51.5, 20.0), (69.6, 0.0), (89.9, 20.0))
  for hours in 0..24 by 3 {
    for degrees in [-90.0, -60.0, -20.0, 0.0, 20.0, 60.0, 89.3] {
      check_windows(date("2027-01-07"), viewpoint_at(latitude, 151.2, trees), CatalogObject {
        name: "x",
        ra_hours: F64(hours),
        dec_degrees: degrees,
      })
    }
  }
}

// Each limit is drawn around the number that it's compared with, so that ties are common.
type DrawnMargin = Int where -1 <= it <= 1

test "an object is Moon-free just when it's in view and the model has no Moon up that bothers it" (
  day_number: DrawnDay,
  north: DrawnLatitude,
  east: DrawnLongitude,
  hours: DrawnHours,
  degrees: DrawnLatitude,
  percent_margin: DrawnMargin,
  distance_margin: DrawnMargin?,
) {
  (latitude, longitude) = (hundredths(north), hundredths(east))
  (ra_hours, dec_degrees) = (hundredths(hours), hundredths(degrees))
  (night_date, viewpoint) =
    (time.Date.from_day_number(day_number), viewpoint_at(latitude, longitude, 0.0))
  object = CatalogObject { name: "x", ra_hours, dec_degrees }
  plain = plan_on(night_date, viewpoint, [object])
  (percent, distance) = (plain.moon.percent_lit, plain.sightings[0].moon_distance)
  middle = (plain.night.start + plain.night.end) / 2
  modeled = model.moon_distance(ra_hours, dec_degrees, latitude, longitude, middle)
  expect (F64(distance) - modeled).abs() < 0.5 + moon_tolerance

  max_moon_percent = (percent + percent_margin).clamp(0, 100)
  min_moon_distance = distance_margin.map(margin => MoonDistance((distance + margin).clamp(0, 180)))
  plan = plan_on(night_date, Viewpoint { ..viewpoint, max_moon_percent }, [
    CatalogObject { ..object, min_moon_distance },
  ])

  Sighting { windows: viewing, moon_free_windows: free, .. } = plan.sightings[0]
  expect viewing == plain.sightings[0].windows and plan.moonless == plain.moonless

  is_harmless =
    percent <= max_moon_percent or (min_moon_distance is some(limit) and distance >= limit)
  var times =
    (free + plan.moonless).flat_map(span => [span.start - 1, span.start, span.end - 1, span.end])
  for at in plan.night.start..plan.night.end by 300 { times.push(at) }
  for at in times {
    clearance = model.moon_clearance(latitude, longitude, at)
    (may_be_down, may_be_up) = (clearance < moon_tolerance, clearance > -moon_tolerance)
    if is_in(free, at) {
      expect is_in(viewing, at) and (is_harmless or may_be_down)
    } else {
      expect not is_in(viewing, at) or (may_be_up and not is_harmless)
    }

    is_dark = plan.darkness is some(dark) and dark.start <= at < dark.end
    expect if is_in(plan.moonless, at) { is_dark and may_be_down } else { not is_dark or may_be_up }
  }
}

test "in the polar night, a Moon that rises and sets splits the darkness and a window in two" {
  plan = plan_on(date("2026-12-16"), viewpoint_at(85.0, 0.0, 20.0), [m13])
  expect plan.sightings[0].windows == [plan.night]
  expect plan.moonless.size == 2 and plan.sightings[0].moon_free_windows == plan.moonless
}
