import time
import ./fixtures { is_in, m13, night_at, plan_on, viewpoint_at }
import ./model {
  DrawnDay, DrawnHours, DrawnLatitude, DrawnLongitude, date, hundredths, moon_tolerance,
}
import ./plan { Sighting }

// Trees must make no difference to when the Moon is up, so the tests of that have some.
const trees = 20.0

// Goes through the night as a reader would, from noon by way of each rise and set.
fn check_moon(night_date: time.Date, viewpoint: Viewpoint) {
  span = night_at(night_date, viewpoint.longitude)
  moon = moon_for(viewpoint, span)
  (rises, sets) = (moon.rises(span), moon.sets(span))
  expect rises.is_sorted() and sets.is_sorted()

  var times = (rises + sets).flat_map(at => [at - 1, at])
  for at in span.start..=span.end by 300 { times.push(at) }
  for at in times {
    expect span.start <= at <= span.end
    times_up = (if moon.is_up_at_noon(span) { 1 } else { 0 })
      + rises.count(rise => rise <= at)
      - sets.count(set => set <= at)
    clearance = model.moon_clearance(viewpoint.latitude, viewpoint.longitude, at)
    expect (times_up == 1 and clearance > -moon_tolerance)
      or (times_up == 0 and clearance < moon_tolerance)
  }

  expect (F64(moon.percent_lit) - model.percent_lit((span.start + span.end) / 2)).abs() < 0.75
}

test "the Moon is up just when the model's is" (
  day_number: DrawnDay,
  north: DrawnLatitude,
  east: DrawnLongitude,
) {
  viewpoint = viewpoint_at(hundredths(north), hundredths(east), trees)
  check_moon(time.Date.from_day_number(day_number), viewpoint)
}

test "the Moon agrees with the model through a month near a pole, where it skims the horizon" {
  latitude = each(66.0, 78.22, 88.5, -90.0)
  for night_date in date("2026-12-05").through(date("2027-01-03")) {
    check_moon(night_date, viewpoint_at(latitude, 15.63, trees))
  }
}

test "a rise or a set right at noon is listed once, in the night that's ending" {
  greenwich = viewpoint_at(51.4769, 0.0, trees)
  span = night_at(date("2027-01-14"), greenwich.longitude)
  moon = moon_for(greenwich, span)
  for noon in moon.rises(span) + moon.sets(span) {
    (before, after) = (Span { start: noon - 601, end: noon }, Span { start: noon, end: noon + 601 })
    (ending, starting) = (moon_for(greenwich, before), moon_for(greenwich, after))
    expect ending.rises(before) + ending.sets(before) == [noon]
    expect (starting.rises(after) + starting.sets(after)).is_empty()
    expect starting.is_up_at_noon(after) == moon.rises(span).has(noon)
  }
}

test "a graze of just over a minute is listed, and every second of it is right" {
  // This closes in on the latitude from which the Moon only peeps over the horizon.
  span = night_at(date("2027-01-05"), 0.0)
  var low = 55.0, high = 70.0, graze: Span? = none
  for _ in 0..30 {
    latitude = (low + high) / 2.0
    moon = moon_for(viewpoint_at(latitude, 0.0, trees), span)
    if moon.rises(span).last() is some(start)
        and moon.sets(span).last() is some(end)
        and end - start > 60 {
      (low, graze) = (latitude, Span { start, end })
    } else {
      high = latitude
    }
  }

  up = graze else panic("it rises from some of those latitudes")
  expect up.end - up.start <= 62
  for at in up.start - 120..up.end + 120 {
    expect is_up(viewpoint_at(low, 0.0, trees), at) == (up.start <= at < up.end)
  }
}

// Each limit is drawn around the number that it's compared with, so that ties are common.
type DrawnMargin = Int where -1 <= it <= 1

test "an object is Moon-free just when it's in view and the model has no Moon up that bothers it" (
  day_number: DrawnDay,
  north: DrawnLatitude,
  east: DrawnLongitude,
  hours: DrawnHours,
  degrees: DrawnLatitude,
  percent_margin: DrawnMargin,
  distance_margin: DrawnMargin?,
) {
  (latitude, longitude) = (hundredths(north), hundredths(east))
  (ra_hours, dec_degrees) = (hundredths(hours), hundredths(degrees))
  (night_date, viewpoint) =
    (time.Date.from_day_number(day_number), viewpoint_at(latitude, longitude, 0.0))
  object = CatalogObject { name: "x", ra_hours, dec_degrees }
  plain = plan_on(night_date, viewpoint, [object])
  (percent, distance) = (plain.moon.percent_lit, plain.sightings[0].moon_distance)
  middle = (plain.night.start + plain.night.end) / 2
  modeled = model.moon_distance(ra_hours, dec_degrees, latitude, longitude, middle)
  expect (F64(distance) - modeled).abs() < 0.5 + moon_tolerance

  max_moon_percent = (percent + percent_margin).clamp(0, 100)
  min_moon_distance = distance_margin.map(margin => MoonDistance((distance + margin).clamp(0, 180)))
  plan = plan_on(night_date, Viewpoint { ..viewpoint, max_moon_percent }, [
    CatalogObject { ..object, min_moon_distance },
  ])

  Sighting { windows: viewing, moon_free_windows: free, .. } = plan.sightings[0]
  expect viewing == plain.sightings[0].windows and plan.moonless == plain.moonless

  is_harmless =
    percent <= max_moon_percent or (min_moon_distance is some(limit) and distance >= limit)
  var times =
    (free + plan.moonless).flat_map(span => [span.start - 1, span.start, span.end - 1, span.end])
  for at in plan.night.start..plan.night.end by 300 { times.push(at) }
  for at in times {
    clearance = model.moon_clearance(latitude, longitude, at)
    (may_be_down, may_be_up) = (clearance < moon_tolerance, clearance > -moon_tolerance)
    if is_in(free, at) {
      expect is_in(viewing, at) and (is_harmless or may_be_down)
    } else {
      expect not is_in(viewing, at) or (may_be_up and not is_harmless)
    }

    is_dark = plan.darkness is some(dark) and dark.start <= at < dark.end
    expect if is_in(plan.moonless, at) { is_dark and may_be_down } else { not is_dark or may_be_up }
  }
}

test "in the polar night, a Moon that rises and sets splits the darkness and a window in two" {
  plan = plan_on(date("2026-12-16"), viewpoint_at(85.0, 0.0, 20.0), [m13])
  expect plan.sightings[0].windows == [plan.night]
  expect plan.moonless.size == 2 and plan.sightings[0].moon_free_windows == plan.moonless
}
