// Values that the tests of several modules build. Unlike model.tests, this uses the program's code.
import time
import ./catalog { CatalogObject }
import ./model { clocks_of }
import ./night
import ./plan { Plan, plan_for }
import ./site { Viewpoint }
import ./sky { Instant }
import ./span { Span }

pub const m13 = CatalogObject { name: "M13", ra_hours: 16.6949, dec_degrees: 36.4613 }
pub const m42 = CatalogObject { name: "M42", ra_hours: 5.5881, dec_degrees: -5.3911 }
pub const m45 = CatalogObject { name: "M45", ra_hours: 3.7833, dec_degrees: 24.1167 }
pub const m81 = CatalogObject { name: "M81", ra_hours: 9.9259, dec_degrees: 69.0653 }
pub const ngc_6946 = CatalogObject { name: "NGC 6946", ra_hours: 20.5812, dec_degrees: 60.1539 }
pub const tuc_47 = CatalogObject { name: "47 Tuc", ra_hours: 0.4016, dec_degrees: -72.0814 }

pub const hour = 3600

pub fn hours(start: Int, end: Int) -> Span { Span { start: start * hour, end: end * hour } }

pub fn is_in(spans: [Span], at: Instant) -> Bool { spans.any(span => span.start <= at < span.end) }

pub fn viewpoint_at(latitude: F64, longitude: F64, min_altitude: F64) -> Viewpoint {
  Viewpoint { latitude, longitude, elevation: 0.0, min_altitude }
}

pub fn night_at(night_date: time.Date, longitude: F64, zone_name: Str = "UTC") -> Span {
  night.night_of(night_date, longitude, clocks_of(zone_name))
}

pub fn plan_on(night_date: time.Date, viewpoint: Viewpoint, objects: [CatalogObject]) -> Plan {
  plan_for(viewpoint, night_at(night_date, viewpoint.longitude), objects)
}
