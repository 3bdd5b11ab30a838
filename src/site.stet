// A place that a member observes from.
import json { Json }
import tzdata
import unicode

// What a member calls a site, a list or an object.
pub type Name = Text
  where it.size <= 200, "must be at most 200 bytes",
    is_one_line(it), "must be one line that isn't blank"

fn is_one_line(name: Str) -> Bool {
  not unicode.trim(name).is_empty() and not name.chars.any(c => c.is_unsafe_to_print())
}

pub type Latitude = F64 where -90.0 <= it <= 90.0      // in degrees north
pub type Longitude = F64 where -180.0 <= it <= 180.0   // in degrees east
pub type Elevation = F64 where -500.0 <= it <= 9000.0  // in meters, from the Dead Sea to Everest
pub type MinAltitude = F64 where 0.0 <= it <= 90.0     // in degrees above the horizon

pub type ZoneName = Text
  where tzdata.load(it) is not none, "must be a time zone such as Europe/London"

pub data Site is Json {
  name: Name,
  latitude: Latitude,
  longitude: Longitude,
  elevation: Elevation,
  min_altitude: MinAltitude,
  time_zone: ZoneName = "UTC",
}
