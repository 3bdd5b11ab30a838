// A second, plain model of the sky, for tests to compare with. It calls nothing of the program's,
// and uses other formulas: the Astronomical Almanac's short ones for the Sun and sidereal time.
import time

// How far the model's altitudes may be from the program's, in degrees. The sky turns this far in
// 12 seconds.
pub const tolerance = 0.05

// Generated tests draw whole numbers, which spread over their ranges better than floats do.
pub type DrawnLatitude = Int where -9000 <= it <= 9000       // in hundredths of a degree
pub type DrawnLongitude = Int where -18_000 <= it <= 18_000  // in hundredths of a degree
pub type DrawnDay = Int where -25_567 <= it <= 84_370        // the years 1900 to 2200
pub type DrawnHours = Int where 0 <= it < 2400               // in hundredths of an hour

pub fn hundredths(n: Int) -> F64 { F64(n) / 100.0 }

pub fn date(text: Str) -> time.Date { time.Date.parse(text) else panic("that's a date") }
pub fn utc(text: Str) -> Int { (time.parse(text) else panic("that's a time")).seconds() }

fn sine(degrees: F64) -> F64 { degrees.to_radians().sin() }
fn cosine(degrees: F64) -> F64 { degrees.to_radians().cos() }

fn days(at: Int) -> F64 { F64(at) / 86_400.0 - 10_957.5 }

// The altitude of a point whose ecliptic coordinates of the date are given as a unit vector.
fn altitude_of(x: F64, y: F64, z: F64, latitude: F64, longitude: F64, at: Int) -> F64 {
  obliquity = 23.4393 - 0.00000036 * days(at)
  sidereal = 15.0 * (18.697374558 + 24.06570982441908 * days(at)).floor_mod(24.0) + longitude
  up = x * cosine(latitude) * cosine(sidereal)
    + (y * cosine(obliquity) - z * sine(obliquity)) * cosine(latitude) * sine(sidereal)
    + (y * sine(obliquity) + z * cosine(obliquity)) * sine(latitude)
  up.clamp(-1.0, 1.0).asin().to_degrees()
}

pub fn sun_altitude(latitude: F64, longitude: F64, at: Int) -> F64 {
  anomaly = 357.528 + 0.9856003 * days(at)
  along = 280.460 + 0.9856474 * days(at) + 1.915 * sine(anomaly) + 0.020 * sine(2.0 * anomaly)
  altitude_of(cosine(along), sine(along), 0.0, latitude, longitude, at)
}

// Precession is taken as a steady slide along the ecliptic.
pub fn star_altitude(
  ra_hours: F64,
  dec_degrees: F64,
  latitude: F64,
  longitude: F64,
  at: Int,
) -> F64 {
  x = cosine(dec_degrees) * cosine(15.0 * ra_hours)
  east = cosine(dec_degrees) * sine(15.0 * ra_hours)
  y = east * cosine(23.4393) + sine(dec_degrees) * sine(23.4393)
  z = sine(dec_degrees) * cosine(23.4393) - east * sine(23.4393)
  slide = 50.29 / 3600.0 * days(at) / 365.25
  altitude_of(
    x * cosine(slide) - y * sine(slide),
    x * sine(slide) + y * cosine(slide),
    z,
    latitude,
    longitude,
    at,
  )
}
