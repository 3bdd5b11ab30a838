// Where the Sun and the stars are. The formulas are from Jean Meeus, Astronomical Algorithms (2nd
// edition). Angles are in degrees. UTC stands in for his time scales, and a star's nutation,
// aberration and proper motion are left out, since together they move a time by seconds.

// Whole seconds since 1970, in UTC.
pub type Instant = Int

// A place on the sky, measured from the equator and the equinox of some date.
pub data Direction { right_ascension: F64, declination: F64 }

const j2000: Instant = 946_728_000  // noon on 1 January 2000

fn days_since_j2000(at: Instant) -> F64 { F64(at - j2000) / 86_400.0 }
pub fn centuries_since_j2000(at: Instant) -> F64 { days_since_j2000(at) / 36_525.0 }

pub fn sin(degrees: F64) -> F64 { degrees.to_radians().sin() }
pub fn cos(degrees: F64) -> F64 { degrees.to_radians().cos() }

// Unlike an arcsine, this stays exact near the poles, and rounding can't make it NaN.
pub fn direction_of(x: F64, y: F64, z: F64) -> Direction {
  Direction {
    right_ascension: y.atan2(x).to_degrees().floor_mod(360.0),
    declination: z.atan2(x.hypot(y)).to_degrees(),
  }
}

// The right ascension that's on the meridian at Greenwich (chapter 12).
pub fn sidereal_time(at: Instant) -> F64 {
  t = centuries_since_j2000(at)
  (280.46061837 + 360.98564736629 * days_since_j2000(at) + 0.000387933 * t * t).floor_mod(360.0)
}

// How far the sky has turned since this direction crossed the meridian, from -180 to 180.
pub fn Direction.hour_angle(self, longitude: F64, at: Instant) -> F64 {
  (sidereal_time(at) + longitude - @right_ascension + 180.0).floor_mod(360.0) - 180.0
}

// The height above a level horizon, before the air lifts it (chapter 13).
pub fn Direction.altitude(self, latitude: F64, longitude: F64, at: Instant) -> F64 {
  @altitude_at_hour_angle(latitude, @hour_angle(longitude, at))
}

fn Direction.altitude_at_hour_angle(self, latitude: F64, hour_angle: F64) -> F64 {
  toward_equator = cos(@declination) * cos(hour_angle)
  direction_of(
    sin(latitude) * toward_equator - cos(latitude) * sin(@declination),
    cos(@declination) * sin(hour_angle),
    cos(latitude) * toward_equator + sin(latitude) * sin(@declination),
  ).declination
}

// Carries a catalog's J2000 coordinates to another date, as the Earth's axis drifts (chapter 21).
pub fn Direction.precessed_to(self, at: Instant) -> Direction {
  t = centuries_since_j2000(at)
  zeta = (2306.2181 + (0.30188 + 0.017998 * t) * t) * t / 3600.0
  z = (2306.2181 + (1.09468 + 0.018203 * t) * t) * t / 3600.0
  theta = (2004.3109 - (0.42665 + 0.041833 * t) * t) * t / 3600.0

  toward_equinox = cos(@declination) * cos(@right_ascension + zeta)
  tilted = direction_of(
    cos(theta) * toward_equinox - sin(theta) * sin(@declination),
    cos(@declination) * sin(@right_ascension + zeta),
    sin(theta) * toward_equinox + cos(theta) * sin(@declination),
  )

  Direction { ..tilted, right_ascension: (tilted.right_ascension + z).floor_mod(360.0) }
}

// The angle between two directions, from 0 to 180. It's the altitude that one would have for
// someone with the other overhead, taken from a right angle.
pub fn Direction.distance_to(self, other: Direction) -> F64 {
  90.0 - @altitude_at_hour_angle(other.declination, other.right_ascension - @right_ascension)
}

// Turns a place that's measured from the ecliptic and the mean equinox into a direction. It allows
// for the largest term of nutation (chapters 13 and 25).
pub fn from_ecliptic(mean_longitude: F64, latitude: F64, at: Instant) -> Direction {
  t = centuries_since_j2000(at)
  moon_node = 125.04 - 1934.136 * t
  longitude = mean_longitude - 0.00478 * sin(moon_node)
  obliquity = 23.439291 - 0.0130042 * t + 0.00256 * cos(moon_node)
  toward_solstice = cos(latitude) * sin(longitude)
  direction_of(
    cos(latitude) * cos(longitude),
    cos(obliquity) * toward_solstice - sin(obliquity) * sin(latitude),
    sin(obliquity) * toward_solstice + cos(obliquity) * sin(latitude),
  )
}

// The center of the Sun as it's seen, to about 0.01 degrees (chapter 25).
pub fn sun(at: Instant) -> Direction { from_ecliptic(sun_longitude(at), 0.0, at) }

// How far it is along the ecliptic, from the mean equinox.
pub fn sun_longitude(at: Instant) -> F64 {
  t = centuries_since_j2000(at)
  mean_longitude = 280.46646 + (36_000.76983 + 0.0003032 * t) * t
  anomaly = 357.52911 + (35_999.05029 - 0.0001537 * t) * t
  equation_of_center = (1.914602 - (0.004817 + 0.000014 * t) * t) * sin(anomaly)
    + (0.019993 - 0.000101 * t) * sin(2.0 * anomaly)
    + 0.000289 * sin(3.0 * anomaly)

  mean_longitude + equation_of_center - 0.00569
}
