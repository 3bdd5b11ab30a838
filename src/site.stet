// A place that a member observes from.
import json { Json }
import tzdata
import zone { Zone }
import ./name { Name }

pub type Latitude = F64 where -90.0 <= it <= 90.0      // in degrees north
pub type Longitude = F64 where -180.0 <= it <= 180.0   // in degrees east
pub type Elevation = F64 where -500.0 <= it <= 9000.0  // in meters, from the Dead Sea to Everest
pub type MinAltitude = F64 where 0.0 <= it <= 90.0     // in degrees above the horizon
pub type PercentLit = Int where 0 <= it <= 100         // of the Moon's disc

pub type ZoneName = Text
  where tzdata.load(it) is not none, "must be a time zone such as Europe/London"

pub data Site is Json {
  name: Name,
  latitude: Latitude,
  longitude: Longitude,
  elevation: Elevation,
  min_altitude: MinAltitude,
  time_zone: ZoneName = "UTC",
  max_moon_percent: PercentLit = 0,  // A Moon that's no fuller than this does no harm.
}

// A site's position and limits, which decide what can be seen from it.
pub data Viewpoint is Json {
  latitude: Latitude,
  longitude: Longitude,
  elevation: Elevation,
  min_altitude: MinAltitude,
  max_moon_percent: PercentLit = 0,
}

pub fn Site.viewpoint(self) -> Viewpoint {
  Viewpoint {
    latitude: @latitude,
    longitude: @longitude,
    elevation: @elevation,
    min_altitude: @min_altitude,
    max_moon_percent: @max_moon_percent,
  }
}

pub fn Site.clocks(self) -> Zone {
  tzdata.load(@time_zone) else panic("a ZoneName is a known zone")
}

// Plans are cached under the site's revision, so raising it discards them.
pub data SavedSite { site: Site, revision: Int = 0 }

pub fn SavedSite.edited(self, take site: Site) -> SavedSite {
  has_new_viewpoint = site.viewpoint() != @site.viewpoint()
  SavedSite { site, revision: if has_new_viewpoint { @revision + 1 } else { @revision } }
}
