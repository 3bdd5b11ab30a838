// Where the Moon is at one moment, and how much of it is lit. Like sky.stet, this follows Meeus,
// and its angles are in degrees. Lengths are in kilometers.
import ./site { Viewpoint }
import ./sky { Direction, Instant, cos, sin }

const earth_radius = 6378.14  // at the equator
const earth_flattening = 1.0 / 298.257
const moon_radius = 1737.4
const sun_distance = 149_597_870.0

// The Moon moves too fast for UTC to stand in for Meeus's uniform time. This is the seconds by
// which that was ahead in the 2020s. README.md says what its drift costs in other years.
const uniform_time_lead = 69

// Tables 47.A and 47.B, down to a thousandth of a degree. A row begins with its multiples of D, M,
// M′ and F. Then it has millionths of a degree, and in the first table, meters.
const longitude_and_distance_terms: List<(Int, Int, Int, Int, Int, Int)> = [
  (0, 0, 1, 0, 6288774, -20905355),
  (2, 0, -1, 0, 1274027, -3699111),
  (2, 0, 0, 0, 658314, -2955968),
  (0, 0, 2, 0, 213618, -569925),
  (0, 1, 0, 0, -185116, 48888),
  (0, 0, 0, 2, -114332, -3149),
  (2, 0, -2, 0, 58793, 246158),
  (2, -1, -1, 0, 57066, -152138),
  (2, 0, 1, 0, 53322, -170733),
  (2, -1, 0, 0, 45758, -204586),
  (0, 1, -1, 0, -40923, -129620),
  (1, 0, 0, 0, -34720, 108743),
  (0, 1, 1, 0, -30383, 104755),
  (2, 0, 0, -2, 15327, 10321),
  (0, 0, 1, 2, -12528, 0),
  (0, 0, 1, -2, 10980, 79661),
  (4, 0, -1, 0, 10675, -34782),
  (0, 0, 3, 0, 10034, -23210),
  (4, 0, -2, 0, 8548, -21636),
  (2, 1, -1, 0, -7888, 24208),
  (2, 1, 0, 0, -6766, 30824),
  (1, 0, -1, 0, -5163, -8379),
  (1, 1, 0, 0, 4987, -16675),
  (2, -1, 1, 0, 4036, -12831),
  (2, 0, 2, 0, 3994, -10445),
  (4, 0, 0, 0, 3861, -11650),
  (2, 0, -3, 0, 3665, 14403),
  (0, 1, -2, 0, -2689, -7003),
  (2, 0, -1, 2, -2602, 0),
  (2, -1, -2, 0, 2390, 10056),
  (1, 0, 1, 0, -2348, 6322),
  (2, -2, 0, 0, 2236, -9884),
  (0, 1, 2, 0, -2120, 5751),
  (0, 2, 0, 0, -2069, 0),
  (2, -2, -1, 0, 2048, -4950),
  (2, 0, 1, -2, -1773, 4130),
  (2, 0, 0, 2, -1595, 0),
  (4, -1, -1, 0, 1215, -3958),
  (0, 0, 2, 2, -1110, 0),
]

const latitude_terms: List<(Int, Int, Int, Int, Int)> = [
  (0, 0, 0, 1, 5128122),
  (0, 0, 1, 1, 280602),
  (0, 0, 1, -1, 277693),
  (2, 0, 0, -1, 173237),
  (2, 0, -1, 1, 55413),
  (2, 0, -1, -1, 46271),
  (2, 0, 0, 1, 32573),
  (0, 0, 2, 1, 17198),
  (2, 0, 1, -1, 9266),
  (0, 0, 2, -1, 8822),
  (2, -1, 0, -1, 8216),
  (2, 0, -2, -1, 4324),
  (2, 0, 1, 1, 4200),
  (2, 1, 0, -1, -3359),
  (2, -1, -1, 1, 2463),
  (2, -1, 0, 1, 2211),
  (2, -1, -1, -1, 2065),
  (0, 1, -1, -1, -1870),
  (4, 0, -1, -1, 1828),
  (0, 1, 0, 1, -1794),
  (0, 0, 0, 3, -1749),
  (0, 1, -1, 1, -1565),
  (1, 0, 0, 1, -1491),
  (0, 1, 1, 1, -1475),
  (0, 1, 1, -1, -1410),
  (0, 1, 0, -1, -1344),
  (1, 0, 0, -1, -1335),
  (0, 0, 3, 1, 1107),
  (4, 0, 0, -1, 1021),
]

// The Moon's center, from the Earth's, measured from the ecliptic and the mean equinox of the date.
data EclipticPlace { longitude: F64, latitude: F64, distance: F64 }

// This is chapter 47, without its smallest corrections.
fn ecliptic_place(at: Instant) -> EclipticPlace {
  t = sky.centuries_since_j2000(at + uniform_time_lead)
  elongation = 297.8501921 + (445_267.1114034 - 0.0018819 * t) * t  // D
  sun_anomaly = 357.5291092 + (35_999.0502909 - 0.0001536 * t) * t  // M
  anomaly = 134.9633964 + (477_198.8675055 + 0.0087414 * t) * t     // M′
  from_node = 93.272095 + (483_202.0175233 - 0.0036539 * t) * t     // F

  var longitude = 218.3164477 + (481_267.88123421 - 0.0015786 * t) * t, distance = 385_000.56
  for (d, m, n, f, sine, cosine) in longitude_and_distance_terms {
    angle = F64(d) * elongation + F64(m) * sun_anomaly + F64(n) * anomaly + F64(f) * from_node
    longitude += F64(sine) / 1e6 * sin(angle)
    distance += F64(cosine) / 1e3 * cos(angle)
  }

  var latitude = 0.0
  for (d, m, n, f, sine) in latitude_terms {
    angle = F64(d) * elongation + F64(m) * sun_anomaly + F64(n) * anomaly + F64(f) * from_node
    latitude += F64(sine) / 1e6 * sin(angle)
  }

  EclipticPlace { longitude, latitude, distance }
}

pub data SeenMoon { center: Direction, radius: F64 }

// The Moon is so near that a site sees it up to a degree from where the Earth's center would
// (chapters 11 and 40). This is before the air lifts it.
pub fn seen_from(viewpoint: Viewpoint, at: Instant) -> SeenMoon {
  Viewpoint { latitude, longitude, elevation, .. } = viewpoint
  squash = (1.0 - earth_flattening).powi(2)
  curvature = earth_radius / (cos(latitude).powi(2) + squash * sin(latitude).powi(2)).sqrt()
  from_axis = (curvature + elevation / 1e3) * cos(latitude)
  from_equator = (squash * curvature + elevation / 1e3) * sin(latitude)
  meridian = sky.sidereal_time(at) + longitude

  place = ecliptic_place(at)
  Direction { right_ascension, declination } =
    sky.from_ecliptic(place.longitude, place.latitude, at)
  x = place.distance * cos(declination) * cos(right_ascension) - from_axis * cos(meridian)
  y = place.distance * cos(declination) * sin(right_ascension) - from_axis * sin(meridian)
  z = place.distance * sin(declination) - from_equator
  SeenMoon {
    center: sky.direction_of(x, y, z),
    radius: (moon_radius / x.hypot(y).hypot(z)).to_degrees(),
  }
}

// `lit` is from 0 to 1.
pub data Phase { lit: F64, is_waxing: Bool }

// This is from the Earth's center, as in an almanac (chapter 48).
pub fn phase(at: Instant) -> Phase {
  place = ecliptic_place(at)
  east_of_sun = (place.longitude - sky.sun_longitude(at)).floor_mod(360.0)
  from_sun = (cos(place.latitude) * cos(east_of_sun)).acos().to_degrees()
  phase_angle = (sun_distance * sin(from_sun)).atan2(place.distance - sun_distance * cos(from_sun))
  Phase { lit: (1.0 + phase_angle.cos()) / 2.0, is_waxing: east_of_sun < 180.0 }
}
