import time
import ./catalog { MoonDistance }
import ./fixtures { hour, hours, is_in, plan_on, viewpoint_at }
import ./model {
  DrawnAltitude, DrawnDay, DrawnHours, DrawnLatitude, DrawnLongitude, date, hundredths, tolerance,
}
import ./site { PercentLit }

test "an object is highest at a transit, or else in the first or the last second of a stretch" {
  transit = 5 * hour + each(-1, 0, 1) * sidereal_day
  expect highest_in([hours(0, 2), hours(4, 10)], transit) == 5 * hour
  expect highest_in([hours(0, 2), hours(6, 10)], transit) == 6 * hour
  expect highest_in([hours(0, 4), hours(7, 10)], transit) == 4 * hour - 1
  expect highest_in([hours(0, 5)], transit) == 5 * hour - 1
  expect highest_in([], transit) is none
}

test "an object that sinks and climbs again is highest at the end that's nearer to a transit" {
  expect highest_in([hours(5, 18)], 0) == 5 * hour
  expect highest_in([hours(7, 18)], 0) == 18 * hour - 1
}

test "of two seconds that are as high, the earlier is taken" {
  expect highest_in([Span { start: 100, end: sidereal_day - 99 }], 0) == 100
  expect highest_in([Span { start: 100, end: sidereal_day - 98 }], 0) == sidereal_day - 99
  expect highest_in([hours(0, 24)], sidereal_day + 60) == 60

  (before, after) = (Span { start: -500, end: -99 }, Span { start: 100, end: 500 })
  expect highest_in([before, after], 0) == -100 and highest_in([after, before], 0) == -100
}

fn seconds_to_nearest_transit(sighting: Sighting, at: Instant) -> Int {
  transit = sighting.course.transit() else panic("it rises")
  [-1, 0, 1].map(turn => (at - transit - turn * 86_164).abs()).min() else panic("there are three")
}

// Tries every second, in order.
fn nearest_to_transit(sighting: Sighting, spans: [Span]) -> Instant? {
  var best: Instant? = none, least = Int.max_value()
  for span in spans {
    for at in span.start..span.end {
      distance = seconds_to_nearest_transit(sighting, at)
      if distance < least { (best, least) = (at, distance) }
    }
  }

  best
}

// The time to look as the club worded it, which takes no account of the trees.
fn highest_in_the_dark(plan: Plan, sighting: Sighting, max_moon_percent: Int) -> Instant? {
  dark = try plan.darkness
  if sighting.course is :never_rises { return none }

  is_bothered = plan.moon.percent_lit > max_moon_percent
    and not (sighting.object.min_moon_distance is some(limit) and sighting.moon_distance >= limit)
  if is_bothered and not plan.moonless.is_empty() {
    nearest_to_transit(sighting, plan.moonless)
  } else {
    nearest_to_transit(sighting, [dark])
  }
}

fn check_look_at(night_date: time.Date, viewpoint: Viewpoint, object: CatalogObject) {
  Viewpoint { latitude, longitude, min_altitude, max_moon_percent, .. } = viewpoint
  plan = plan_on(night_date, viewpoint, [object])
  sighting = plan.sightings[0]
  wanted = highest_in_the_dark(plan, sighting, max_moon_percent)
  is_hidden = wanted is some(at) and not is_in(sighting.windows, at)
  if not is_hidden {
    expect time_to_look(sighting) == wanted
  } else if sighting.moon_free_windows.is_empty() {
    expect time_to_look(sighting) == nearest_to_transit(sighting, sighting.windows)
  } else {
    expect time_to_look(sighting) == nearest_to_transit(sighting, sighting.moon_free_windows)
  }

  // The model has it above the trees in a dark sky, and no higher while it's free of the Moon.
  chosen = time_to_look(sighting) else return
  peak = model.star_altitude(object.ra_hours, object.dec_degrees, latitude, longitude, chosen)
  expect model.seen_altitude(peak) > min_altitude - tolerance
  expect model.sun_altitude(latitude, longitude, chosen) < -18.0 + tolerance
  for free in sighting.moon_free_windows {
    for at in free.start..free.end by 300 {
      altitude = model.star_altitude(object.ra_hours, object.dec_degrees, latitude, longitude, at)
      expect altitude < peak + tolerance
    }
  }
}

test "the time to look is the one that a search of every second finds, unless trees hide that" (
  day_number: DrawnDay,
  north: DrawnLatitude,
  east: DrawnLongitude,
  trees: DrawnAltitude,
  hours: DrawnHours,
  degrees: DrawnLatitude,
  max_moon_percent: PercentLit,
  min_moon_distance: MoonDistance?,
) {
  check_look_at(
    time.Date.from_day_number(day_number),
    Viewpoint { ..viewpoint_at(hundredths(north), hundredths(east), F64(trees)), max_moon_percent },
    CatalogObject {
      name: "x",
      ra_hours: hundredths(hours),
      dec_degrees: hundredths(degrees),
      min_moon_distance,
    },
  )
}

test "a search finds the time to look all over the sky, as the Moon sets, rises or does both" {
  (latitude, night_text) = each((51.5, "2027-01-17"), (-31.3, "2027-08-25"), (85.0, "2026-12-16"))
  for hours in 0..24 by 3 {
    for degrees in [-60.0, 0.0, 20.0, 60.0] {
      check_look_at(date(night_text), viewpoint_at(latitude, 0.0, 20.0), CatalogObject {
        name: "x",
        ra_hours: F64(hours),
        dec_degrees: degrees,
      })
    }
  }
}
