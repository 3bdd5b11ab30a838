import time
import ./fixtures { m13, m42, night_at, viewpoint_at }
import ./model {
  DrawnAltitude, DrawnDay, DrawnHours, DrawnLatitude, DrawnLongitude, date, hundredths,
  moon_tolerance, tolerance,
}

fn plan_on(night_date: time.Date, viewpoint: Viewpoint, objects: [CatalogObject]) -> Plan {
  plan_for(viewpoint, night_at(night_date, viewpoint.longitude), objects)
}

test "on a midsummer night that never gets dark, objects have times but no windows" {
  plan = plan_on(date("2027-06-21"), viewpoint_at(51.5, 0.0, 0.0), [m13])
  expect plan.dusk() is none and plan.dawn() is none
  expect plan.sightings[0].course is :rises_and_sets(_, _, _)
  expect plan.sightings[0].windows.is_empty()
}

test "the polar night has no dusk or dawn, and what's up is in view for all of it" {
  plan = plan_on(date("2027-06-21"), viewpoint_at(-90.0, 0.0, 5.0), [m42, m13])
  expect plan.dusk() is none and plan.dawn() is none
  expect plan.sightings[0].course is :circumpolar(_) and plan.sightings[0].windows == [plan.night]
  expect plan.sightings[1].course is :never_rises and plan.sightings[1].windows.is_empty()
}

test "in December, London has M13 after dusk and again before dawn" {
  plan = plan_on(date("2026-12-10"), viewpoint_at(51.5, 0.0, 10.0), [m13])
  [evening, morning] = plan.sightings[0].windows else panic("there should be two windows")
  expect plan.dusk() == evening.start and plan.dawn() == morning.end
}

test "a plan reads back from JSON, unless a window has strayed into twilight" {
  plan = plan_on(date("2026-12-10"), viewpoint_at(51.5, 0.0, 10.0), [m13, m42])
  text = json.encode(plan)
  expect json.try_decode<Plan>(text) == plan

  dusk = plan.dusk() else panic("it gets dark")
  strayed = text.replace(`[{"start":` + "{dusk}", `[{"start":` + "{dusk - 1}")
  expect json.try_decode<Plan>(strayed) is none
}

// Saemundsson's formula, which goes from true altitude to apparent, as the program's doesn't.
fn seen_altitude(altitude: F64) -> F64 {
  if altitude < -2.0 { return altitude }
  altitude + 1.02 / (altitude + 10.3 / (altitude + 5.11)).to_radians().tan() / 60.0
}

fn check_windows(night_date: time.Date, viewpoint: Viewpoint, object: CatalogObject) {
  Viewpoint { latitude, longitude, min_altitude, .. } = viewpoint
  plan = plan_on(night_date, viewpoint, [object])
  found = plan.sightings[0].windows

  var times = found.flat_map(window => [window.start - 1, window.start, window.end - 1, window.end])
  for at in plan.night.start..plan.night.end by 300 { times.push(at) }

  for at in times.filter(at => plan.night.start <= at < plan.night.end) {
    altitude = model.star_altitude(object.ra_hours, object.dec_degrees, latitude, longitude, at)
    above_trees = seen_altitude(altitude) - min_altitude
    past_twilight = -18.0 - model.sun_altitude(latitude, longitude, at)
    if found.any(window => window.start <= at < window.end) {
      expect above_trees > -tolerance and past_twilight > -tolerance
    } else {
      expect above_trees < tolerance or past_twilight < tolerance
    }
  }

  // No window disagrees with the times beside it, even by a second, on this pass or its neighbors.
  if plan.sightings[0].course is :rises_and_sets(rise, _, set) {
    expect found.all(window => [-track.sidereal_day, 0, track.sidereal_day].any(turn => {
      rise + turn <= window.start and window.end <= set + turn
    }))
  }
}

test "the windows are just when the model has a dark sky, with the object above the trees" (
  day_number: DrawnDay,
  north: DrawnLatitude,
  east: DrawnLongitude,
  trees: DrawnAltitude,
  hours: DrawnHours,
  degrees: DrawnLatitude,
) {
  check_windows(
    time.Date.from_day_number(day_number),
    viewpoint_at(hundredths(north), hundredths(east), F64(trees)),
    CatalogObject { name: "x", ra_hours: hundredths(hours), dec_degrees: hundredths(degrees) },
  )
}

test "that holds all over the sky, from the equator to the poles" {
  (latitude, trees) = each((0.0, 0.0), (-33.9, 30.0), (51.5, 20.0), (69.6, 0.0), (89.9, 20.0))
  for hours in 0..24 by 3 {
    for degrees in [-90.0, -60.0, -20.0, 0.0, 20.0, 60.0, 89.3] {
      check_windows(date("2027-01-07"), viewpoint_at(latitude, 151.2, trees), CatalogObject {
        name: "x",
        ra_hours: F64(hours),
        dec_degrees: degrees,
      })
    }
  }
}

fn is_in(spans: [Span], at: Instant) -> Bool { spans.any(span => span.start <= at < span.end) }

// Each limit is drawn around the number that it's compared with, so that ties are common.
type DrawnMargin = Int where -1 <= it <= 1

test "an object is Moon-free just when it's in view and the model has no Moon up that bothers it" (
  day_number: DrawnDay,
  north: DrawnLatitude,
  east: DrawnLongitude,
  hours: DrawnHours,
  degrees: DrawnLatitude,
  percent_margin: DrawnMargin,
  distance_margin: DrawnMargin?,
) {
  (latitude, longitude) = (hundredths(north), hundredths(east))
  (ra_hours, dec_degrees) = (hundredths(hours), hundredths(degrees))
  (night_date, viewpoint) =
    (time.Date.from_day_number(day_number), viewpoint_at(latitude, longitude, 0.0))
  object = CatalogObject { name: "x", ra_hours, dec_degrees }
  plain = plan_on(night_date, viewpoint, [object])
  (percent, distance) = (plain.moon.percent_lit, plain.sightings[0].moon_distance)
  middle = (plain.night.start + plain.night.end) / 2
  modeled = model.moon_distance(ra_hours, dec_degrees, latitude, longitude, middle)
  expect (F64(distance) - modeled).abs() < 0.5 + moon_tolerance

  max_moon_percent = (percent + percent_margin).clamp(0, 100)
  min_moon_distance = distance_margin.map(margin => MoonDistance((distance + margin).clamp(0, 180)))
  plan = plan_on(night_date, Viewpoint { ..viewpoint, max_moon_percent }, [
    CatalogObject { ..object, min_moon_distance },
  ])

  Sighting { windows: viewing, moon_free_windows: free, .. } = plan.sightings[0]
  expect viewing == plain.sightings[0].windows and plan.moonless == plain.moonless

  is_harmless =
    percent <= max_moon_percent or (min_moon_distance is some(limit) and distance >= limit)
  var times =
    (free + plan.moonless).flat_map(span => [span.start - 1, span.start, span.end - 1, span.end])
  for at in plan.night.start..plan.night.end by 300 { times.push(at) }
  for at in times {
    clearance = model.moon_clearance(latitude, longitude, at)
    (may_be_down, may_be_up) = (clearance < moon_tolerance, clearance > -moon_tolerance)
    if is_in(free, at) {
      expect is_in(viewing, at) and (is_harmless or may_be_down)
    } else {
      expect not is_in(viewing, at) or (may_be_up and not is_harmless)
    }

    is_dark = plan.darkness is some(dark) and dark.start <= at < dark.end
    expect if is_in(plan.moonless, at) { is_dark and may_be_down } else { not is_dark or may_be_up }
  }
}

test "in the polar night, a Moon that rises and sets splits the darkness and a window in two" {
  plan = plan_on(date("2026-12-16"), viewpoint_at(85.0, 0.0, 20.0), [m13])
  expect plan.sightings[0].windows == [plan.night]
  expect plan.moonless.size == 2 and plan.sightings[0].moon_free_windows == plan.moonless
}

fn seconds_from_transit(sighting: Sighting, at: Instant) -> Int {
  transit = sighting.course.transit() else panic("it rises")
  [-1, 0, 1].map(turn => (at - transit - turn * 86_164).abs()).min() else panic("there are three")
}

// Tries every second, in order.
fn nearest_to_transit(sighting: Sighting, spans: [Span]) -> Instant? {
  var best: Instant? = none, least = Int.max_value()
  for span in spans {
    for at in span.start..span.end {
      distance = seconds_from_transit(sighting, at)
      if distance < least { (best, least) = (at, distance) }
    }
  }

  best
}

// The time to look as the club worded it, which takes no account of the trees.
fn highest_in_the_dark(plan: Plan, sighting: Sighting, max_moon_percent: Int) -> Instant? {
  dark = try plan.darkness
  if sighting.course is :never_rises { return none }

  is_bothered = plan.moon.percent_lit > max_moon_percent
    and not (sighting.object.min_moon_distance is some(limit) and sighting.moon_distance >= limit)
  if is_bothered and not plan.moonless.is_empty() {
    nearest_to_transit(sighting, plan.moonless)
  } else {
    nearest_to_transit(sighting, [dark])
  }
}

fn check_look_at(night_date: time.Date, viewpoint: Viewpoint, object: CatalogObject) {
  Viewpoint { latitude, longitude, min_altitude, max_moon_percent, .. } = viewpoint
  plan = plan_on(night_date, viewpoint, [object])
  sighting = plan.sightings[0]
  wanted = highest_in_the_dark(plan, sighting, max_moon_percent)
  is_hidden = wanted is some(at) and not is_in(sighting.windows, at)
  if not is_hidden {
    expect sighting.look_at() == wanted
  } else if sighting.moon_free_windows.is_empty() {
    expect sighting.look_at() == nearest_to_transit(sighting, sighting.windows)
  } else {
    expect sighting.look_at() == nearest_to_transit(sighting, sighting.moon_free_windows)
  }

  // The model has it above the trees in a dark sky, and no higher while it's free of the Moon.
  chosen = sighting.look_at() else return
  peak = model.star_altitude(object.ra_hours, object.dec_degrees, latitude, longitude, chosen)
  expect seen_altitude(peak) > min_altitude - tolerance
  expect model.sun_altitude(latitude, longitude, chosen) < -18.0 + tolerance
  for free in sighting.moon_free_windows {
    for at in free.start..free.end by 300 {
      altitude = model.star_altitude(object.ra_hours, object.dec_degrees, latitude, longitude, at)
      expect altitude < peak + tolerance
    }
  }
}

test "the time to look is the one that a search of every second finds, unless trees hide that" (
  day_number: DrawnDay,
  north: DrawnLatitude,
  east: DrawnLongitude,
  trees: DrawnAltitude,
  hours: DrawnHours,
  degrees: DrawnLatitude,
  max_moon_percent: PercentLit,
  min_moon_distance: MoonDistance?,
) {
  check_look_at(
    time.Date.from_day_number(day_number),
    Viewpoint { ..viewpoint_at(hundredths(north), hundredths(east), F64(trees)), max_moon_percent },
    CatalogObject {
      name: "x",
      ra_hours: hundredths(hours),
      dec_degrees: hundredths(degrees),
      min_moon_distance,
    },
  )
}

test "that holds all over the sky, with the Moon setting, rising, and both in the polar night" {
  (latitude, night_text) = each((51.5, "2027-01-17"), (-31.3, "2027-08-25"), (85.0, "2026-12-16"))
  for hours in 0..24 by 3 {
    for degrees in [-60.0, 0.0, 20.0, 60.0] {
      check_look_at(date(night_text), viewpoint_at(latitude, 0.0, 20.0), CatalogObject {
        name: "x",
        ra_hours: F64(hours),
        dec_degrees: degrees,
      })
    }
  }
}
