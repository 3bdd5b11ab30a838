// The circle that an object follows across a site's sky, and when it rises, transits and sets.
// This allows for the air's refraction, both at the horizon and at the top of the trees.
import json { Json }
import math { pi }
import ./catalog { CatalogObject }
import ./site { Elevation, Latitude, Longitude, MinAltitude }
import ./sky { Direction, Instant }
import ./span { Span }

// A latitude, a declination or an altitude, in millionths of a degree. It's a whole number so that
// rounding can't put an object in two classes, or in none.
pub type Angle = Int where -90_000_000 <= it <= 90_000_000

const right_angle = 90_000_000

// The air lifts an object into view while it's still 34 minutes of arc below the horizon.
pub const horizon: Angle = -566_667

// The seconds from one transit to the next.
pub const sidereal_day = 86_164

pub type HalfArc = Int where 0 <= it <= sidereal_day / 2

pub fn angle_of(degrees: F64) -> Angle {
  (degrees * 1e6).round().to_int(-right_angle, right_angle) else panic("it's within a right angle")
}

// The true altitude at which an object is seen to clear the trees. The air lifts it a little, and
// less at a high site, where the air is thin. It's never below the altitude of rising and setting.
pub fn lowest_usable_altitude(min_altitude: MinAltitude, elevation: Elevation) -> Angle {
  claim result >= horizon

  // Bennett's formula (Meeus, chapter 16) is for sea level, and is a hair under 0 at the zenith.
  sea_level_lift = 1.0 / (min_altitude + 7.31 / (min_altitude + 4.4)).to_radians().tan() / 60.0
  air_pressure = (-elevation / 8435.0).exp()
  max(angle_of(min_altitude - max(sea_level_lift, 0.0) * air_pressure), horizon)
}

// `declination` is the one on that night, and `transit` is the one nearest to the night's middle.
pub data Track { latitude: Angle, declination: Angle, transit: Instant }

pub fn track_of(
  object: CatalogObject,
  latitude: Latitude,
  longitude: Longitude,
  night: Span,
) -> Track {
  claim result.latitude == angle_of(latitude)

  midnight = night.middle()
  tonight = object.direction_at(midnight)
  Track {
    latitude: angle_of(latitude),
    declination: angle_of(tonight.declination),
    transit: midnight - seconds_of(tonight.hour_angle(longitude, midnight) / 360.0),
  }
}

// How long the sky takes to make this part of a turn.
fn seconds_of(turns: F64) -> Int {
  (turns * F64(sidereal_day)).round().to_int() else panic("an angle is finite")
}

fn Track.highest(self) -> Int { right_angle - (@latitude - @declination).abs() }
fn Track.lowest(self) -> Int { (@latitude + @declination).abs() - right_angle }

// The object is above `altitude` for this many seconds on each side of a transit.
pub fn Track.half_arc_above(self, altitude: Angle) -> HalfArc {
  // An object that never gets that high is never above it, and one that's never lower always is.
  claim if (@latitude - @declination).abs() >= right_angle - altitude {
    result == 0
  } else if (@latitude + @declination).abs() >= right_angle + altitude {
    2 * result == sidereal_day
  }

  if @highest() <= altitude { return 0 }
  if @lowest() >= altitude { return sidereal_day / 2 }

  // This is the usual arccosine in its half-angle form, which has no division to fail near a pole.
  above = sine_difference(@highest(), altitude)
  below = sine_difference(altitude, @lowest())
  seconds_of(above.sqrt().atan2(below.sqrt()) / pi)
}

// The sine of `high` less that of `low`, as a product, so that rounding can't make it negative.
fn sine_difference(high: Angle, low: Angle) -> F64 {
  2.0 * sky.cos(F64(high + low) / 2e6) * sky.sin(F64(high - low) / 2e6)
}

// An object's class, with just the times that the class has.
pub type Course =
  | rises_and_sets(rise: Instant, transit: Instant, set: Instant)
  | circumpolar(transit: Instant)
  | never_rises

pub Course is Json

// The claims spell out the 34 minutes for themselves, so that a slip in `horizon` can't pass.
spec fn refraction() -> Int { 566_667 }

// The object is so near a celestial pole that the pole's height keeps it up all day.
pub spec fn Track.is_circumpolar(self) -> Bool {
  right_angle - @declination < @latitude + refraction()
    or right_angle + @declination < -@latitude + refraction()
}

// The object passes so far south or north of the zenith that even its transit is out of sight.
pub spec fn Track.is_never_up(self) -> Bool {
  @declination <= @latitude - right_angle - refraction()
    or @declination >= @latitude + right_angle + refraction()
}

pub spec fn Track.has_class_of(self, course: Course) -> Bool {
  (course is :circumpolar(_)) == @is_circumpolar()
    and (course is :never_rises) == @is_never_up()
    and (course is :rises_and_sets(_, _, _)) == not (@is_circumpolar() or @is_never_up())
}

pub fn Track.course(self) -> Course {
  claim @has_class_of(result)
  claim if result is :circumpolar(transit) { transit == @transit }
  claim if result is :rises_and_sets(rise, transit, set) {
    rise <= transit <= set and set - rise <= sidereal_day and transit == @transit
  }

  if @highest() <= horizon { return :never_rises }
  if @lowest() > horizon { return :circumpolar(@transit) }

  half_arc = @half_arc_above(horizon)
  :rises_and_sets(@transit - half_arc, @transit, @transit + half_arc)
}

pub table Class  | label: Str {
  rises_and_sets | "Rises and sets"
  circumpolar    | "Circumpolar"
  never_rises    | "Never rises"
}

pub Class is Json

pub fn Course.class(self) -> Class {
  match self {
    :rises_and_sets(_, _, _) => :rises_and_sets
    :circumpolar(_) => :circumpolar
    :never_rises => :never_rises
  }
}

pub fn Course.rise(self) -> Instant? {
  if self is :rises_and_sets(at, _, _) { at } else { none }
}

pub fn Course.set(self) -> Instant? {
  if self is :rises_and_sets(_, _, at) { at } else { none }
}

pub fn Course.transit(self) -> Instant? {
  match self {
    :rises_and_sets(_, at, _) | :circumpolar(at) => at
    :never_rises => none
  }
}
