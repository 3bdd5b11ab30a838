// When a night begins and ends at a place, and when its sky is dark.
import time
import zone { Zone }
import ./site { Latitude, Longitude }
import ./sky { Instant }
import ./span { Span }

// The formulas in sky.stet lose accuracy far from the year 2000.
pub type NightDate = time.Date where 1900 <= it.year <= 2200, "must be in the years 1900 to 2200"

const day = 86_400
const seconds_per_degree = 240.0  // how fast the Sun crosses the sky

// The sky is astronomically dark while the center of the Sun is below this altitude.
const twilight_limit = -18.0

// The night that begins on `date`, from the Sun's transit on that day to its next one.
pub fn night_of(date: NightDate, longitude: Longitude, time_zone: Zone) -> Span {
  by_longitude = date.day_number() * day + day / 2 - seconds_to_turn(longitude)

  // The date line bends, so the calendar in Samoa, say, is a day ahead of its longitude.
  offset = time_zone.offset_at(Moment.from_seconds(by_longitude))
  mean_noon = moved_to(date, offset, by_longitude)
  Span { start: solar_noon(mean_noon, longitude), end: solar_noon(mean_noon + day, longitude) }
}

// The same time of day as `at`, on `date` by clocks that have this offset.
fn moved_to(date: NightDate, offset: zone.Offset, at: Instant) -> Instant {
  claim (result - at) % day == 0
  claim (result + offset.seconds).floor_div(day) == date.day_number()

  date_begins = date.day_number() * day - offset.seconds
  date_begins + (at - date_begins).floor_mod(day)
}

fn solar_noon(mean_noon: Instant, longitude: Longitude) -> Instant {
  mean_noon - seconds_to_turn(sky.sun(mean_noon).hour_angle(longitude, mean_noon))
}

fn seconds_to_turn(degrees: F64) -> Int {
  (degrees * seconds_per_degree).round().to_int() else panic("an angle is finite")
}

spec fn is_sun_down(latitude: Latitude, longitude: Longitude, at: Instant) -> Bool {
  sky.sun(at).altitude(latitude, longitude, at) < -18.0
}

// The dark stretch around the Sun's lowest point, or none if twilight lasts all night. Near a pole
// it may reach either end of the night.
//
// This follows the Sun minute by minute. The usual formula holds its declination fixed, which goes
// badly wrong where it only grazes the limit.
pub fn darkness_in(night: Span, latitude: Latitude, longitude: Longitude) -> Span? {
  claim if result is some(dark) { night.start <= dark.start and dark.end <= night.end }

  // The Sun is down in its first and last seconds. That it stays down in between is only tested.
  claim if result is some(dark) {
    is_sun_down(latitude, longitude, dark.start) and is_sun_down(latitude, longitude, dark.end - 1)
  }

  // It can't be stretched by a second at either end.
  claim if result is some(dark) {
    (dark.start == night.start or not is_sun_down(latitude, longitude, dark.start - 1))
      and (dark.end == night.end or not is_sun_down(latitude, longitude, dark.end))
  }

  // A night only has no darkness if the Sun isn't down at any of its minutes.
  claim if result is none {
    every at in night.start..night.end by 60 { not is_sun_down(latitude, longitude, at) }
  }

  var lowest = night.start, lowest_altitude = F64.infinity()
  for at in night.start..night.end by 60 {
    // Either the Sun is down at `lowest`, or it hasn't been down at any minute so far.
    invariant if lowest_altitude < twilight_limit { is_sun_down(latitude, longitude, lowest) }
    invariant if lowest_altitude >= twilight_limit {
      every earlier in night.start..at by 60 { not is_sun_down(latitude, longitude, earlier) }
    }

    altitude = sun_altitude(latitude, longitude, at)
    if altitude < lowest_altitude {
      lowest = at
      lowest_altitude = altitude
    }
  }

  if lowest_altitude >= twilight_limit { return none }

  var first = lowest, last = lowest
  for step in [60, 1] {
    while first - step >= night.start and is_dark(latitude, longitude, first - step) {
      first -= step
    }

    while last + step < night.end and is_dark(latitude, longitude, last + step) { last += step }
  }

  Span { start: first, end: last + 1 }
}

fn sun_altitude(latitude: Latitude, longitude: Longitude, at: Instant) -> F64 {
  sky.sun(at).altitude(latitude, longitude, at)
}

fn is_dark(latitude: Latitude, longitude: Longitude, at: Instant) -> Bool {
  claim result == is_sun_down(latitude, longitude, at)

  sun_altitude(latitude, longitude, at) < twilight_limit
}
