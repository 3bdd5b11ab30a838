// A second, plain model of the sky, for tests to compare with. It calls nothing of the program's,
// and uses other formulas: the Astronomical Almanac's short ones for the Sun and sidereal time.
import time
import tzdata
import zone { Zone }

// How far the model's altitudes may be from the program's, in degrees. The sky turns this far in
// 12 seconds.
pub const tolerance = 0.05

// Generated tests draw whole numbers, which spread over their ranges better than floats do.
pub type DrawnLatitude = Int where -9000 <= it <= 9000       // in hundredths of a degree
pub type DrawnLongitude = Int where -18_000 <= it <= 18_000  // in hundredths of a degree
pub type DrawnDay = Int where -25_567 <= it <= 84_370        // the years 1900 to 2200
pub type DrawnHours = Int where 0 <= it < 2400               // in hundredths of an hour
pub type DrawnAltitude = Int where 0 <= it <= 90             // in degrees

pub fn hundredths(n: Int) -> F64 { F64(n) / 100.0 }

pub fn is_within(margin: F64, a: F64, b: F64) -> Bool { (a - b).abs() <= margin }

pub fn date(text: Str) -> time.Date { time.Date.parse(text) else panic("that's a date") }
pub fn utc(text: Str) -> Int { (time.parse(text) else panic("that's a time")).seconds() }
pub fn clocks_of(name: Str) -> Zone { tzdata.load(name) else panic("that's a zone") }

fn sine(degrees: F64) -> F64 { degrees.to_radians().sin() }
fn cosine(degrees: F64) -> F64 { degrees.to_radians().cos() }

fn days(at: Int) -> F64 { F64(at) / 86_400.0 - 10_957.5 }

// The altitude of a point whose ecliptic coordinates of the date are given as a unit vector.
fn altitude_of(x: F64, y: F64, z: F64, latitude: F64, longitude: F64, at: Int) -> F64 {
  obliquity = 23.4393 - 0.00000036 * days(at)
  sidereal = 15.0 * (18.697374558 + 24.06570982441908 * days(at)).floor_mod(24.0) + longitude
  up = x * cosine(latitude) * cosine(sidereal)
    + (y * cosine(obliquity) - z * sine(obliquity)) * cosine(latitude) * sine(sidereal)
    + (y * sine(obliquity) + z * cosine(obliquity)) * sine(latitude)
  up.clamp(-1.0, 1.0).asin().to_degrees()
}

fn sun(at: Int) -> Vector {
  anomaly = 357.528 + 0.9856003 * days(at)
  along = 280.460 + 0.9856474 * days(at) + 1.915 * sine(anomaly) + 0.020 * sine(2.0 * anomaly)
  Vector { x: cosine(along), y: sine(along), z: 0.0 }
}

pub fn sun_altitude(latitude: F64, longitude: F64, at: Int) -> F64 {
  Vector { x, y, z } = sun(at)
  altitude_of(x, y, z, latitude, longitude, at)
}

// Precession is taken as a steady slide along the ecliptic.
fn star(ra_hours: F64, dec_degrees: F64, at: Int) -> Vector {
  x = cosine(dec_degrees) * cosine(15.0 * ra_hours)
  east = cosine(dec_degrees) * sine(15.0 * ra_hours)
  y = east * cosine(23.4393) + sine(dec_degrees) * sine(23.4393)
  z = sine(dec_degrees) * cosine(23.4393) - east * sine(23.4393)
  slide = 50.29 / 3600.0 * days(at) / 365.25
  Vector { x: x * cosine(slide) - y * sine(slide), y: x * sine(slide) + y * cosine(slide), z }
}

pub fn star_altitude(
  ra_hours: F64,
  dec_degrees: F64,
  latitude: F64,
  longitude: F64,
  at: Int,
) -> F64 {
  Vector { x, y, z } = star(ra_hours, dec_degrees, at)
  altitude_of(x, y, z, latitude, longitude, at)
}

// Saemundsson's formula, which goes from true altitude to apparent, as the program's doesn't.
pub fn seen_altitude(altitude: F64) -> F64 {
  if altitude < -2.0 { return altitude }
  altitude + 1.02 / (altitude + 10.3 / (altitude + 5.11)).to_radians().tan() / 60.0
}

// How far the model's Moon may be from the program's, in degrees. The model is the rougher one.
pub const moon_tolerance = 0.1

// A vector toward the equinox, the solstice and the pole of the ecliptic.
data Vector { x: F64, y: F64, z: F64 }

fn Vector.dot(self, other: Vector) -> F64 { @x * other.x + @y * other.y + @z * other.z }
fn Vector.length(self) -> F64 { @dot(self).sqrt() }

fn Vector.angle_to(self, other: Vector) -> F64 {
  (@dot(other) / @length() / other.length()).clamp(-1.0, 1.0).acos().to_degrees()
}

// The Moon from the Earth's center, in Earth radii. It follows an ellipse by Kepler's equation,
// with the largest of the Sun's pulls added, after Paul Schlyter's "How to compute planetary
// positions".
fn moon(at: Int) -> Vector {
  d = days(at) + 1.5
  (node, perigee) = (125.1228 - 0.0529538083 * d, 318.0634 + 0.1643573223 * d)
  (anomaly, sun_anomaly) = (115.3654 + 13.0649929509 * d, 356.047 + 0.9856002585 * d)
  var eccentric = anomaly
  for _ in 0..5 { eccentric = anomaly + 0.0549.to_degrees() * sine(eccentric) }

  (across, up) = (cosine(eccentric) - 0.0549, 0.998492 * sine(eccentric))
  past_node = up.atan2(across).to_degrees() + perigee
  f = anomaly + perigee
  apart = f + node - (sun_anomaly + 282.9404 + 0.0000470935 * d)
  along = node
    + (sine(past_node) * cosine(5.1454)).atan2(cosine(past_node)).to_degrees()
    - 1.274 * sine(anomaly - 2.0 * apart)
    + 0.658 * sine(2.0 * apart)
    - 0.186 * sine(sun_anomaly)
    - 0.059 * sine(2.0 * anomaly - 2.0 * apart)
    - 0.057 * sine(anomaly - 2.0 * apart + sun_anomaly)
    + 0.053 * sine(anomaly + 2.0 * apart)
    + 0.046 * sine(2.0 * apart - sun_anomaly)
    + 0.041 * sine(anomaly - sun_anomaly)
    - 0.035 * sine(apart)
    - 0.031 * sine(anomaly + sun_anomaly)
    - 0.015 * sine(2.0 * f - 2.0 * apart)
    + 0.023 * sine(anomaly - 2.0 * f)
    - 0.011 * sine(anomaly - 4.0 * apart)
    - 0.009 * sine(2.0 * anomaly - 4.0 * apart)
    + 0.008 * sine(anomaly - 2.0 * apart - sun_anomaly)
    - 0.007 * sine(2.0 * apart + sun_anomaly)
  north = (sine(past_node) * sine(5.1454)).asin().to_degrees()
    - 0.173 * sine(f - 2.0 * apart)
    - 0.055 * sine(anomaly - f - 2.0 * apart)
    - 0.046 * sine(anomaly + f - 2.0 * apart)
    + 0.033 * sine(f + 2.0 * apart)
    + 0.017 * sine(2.0 * anomaly + f)
  far = 60.2666 * across.hypot(up)
    - 0.58 * cosine(anomaly - 2.0 * apart)
    - 0.46 * cosine(2.0 * apart)
  Vector {
    x: far * cosine(north) * cosine(along),
    y: far * cosine(north) * sine(along),
    z: far * sine(north),
  }
}

// The Earth is taken as a sphere, so this is also where the site is.
fn zenith(latitude: F64, longitude: F64, at: Int) -> Vector {
  Vector {
    x: sine(altitude_of(1.0, 0.0, 0.0, latitude, longitude, at)),
    y: sine(altitude_of(0.0, 1.0, 0.0, latitude, longitude, at)),
    z: sine(altitude_of(0.0, 0.0, 1.0, latitude, longitude, at)),
  }
}

fn moon_from(site: Vector, at: Int) -> Vector {
  Vector { x, y, z } = moon(at)
  Vector { x: x - site.x, y: y - site.y, z: z - site.z }
}

// How far the Moon's upper edge is above the horizon that's 34 minutes of arc down.
pub fn moon_clearance(latitude: F64, longitude: F64, at: Int) -> F64 {
  site = zenith(latitude, longitude, at)
  seen = moon_from(site, at)
  90.0 - seen.angle_to(site) + (0.2725 / seen.length()).to_degrees() + 34.0 / 60.0
}

pub fn moon_distance(
  ra_hours: F64,
  dec_degrees: F64,
  latitude: F64,
  longitude: F64,
  at: Int,
) -> F64 {
  moon_from(zenith(latitude, longitude, at), at).angle_to(star(ra_hours, dec_degrees, at))
}

// The Sun is taken to be so far off that its rays are parallel, which costs up to 0.15 of a
// percent.
pub fn percent_lit(at: Int) -> F64 { 50.0 * (1.0 - cosine(moon(at).angle_to(sun(at)))) }
