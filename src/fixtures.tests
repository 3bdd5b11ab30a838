// Values that the tests of several modules build. Unlike model.tests, this uses the program's code.
import time
import tzdata
import ./night
import ./site { Viewpoint }
import ./span { Span }

pub const hour = 3600

pub fn hours(start: Int, end: Int) -> Span { Span { start: start * hour, end: end * hour } }

pub fn viewpoint_at(latitude: F64, longitude: F64, min_altitude: F64) -> Viewpoint {
  Viewpoint { latitude, longitude, elevation: 0.0, min_altitude }
}

pub fn night_at(night_date: time.Date, longitude: F64, zone_name: Str = "UTC") -> Span {
  night.night_of(night_date, longitude, tzdata.load(zone_name) else panic("that's a zone"))
}
