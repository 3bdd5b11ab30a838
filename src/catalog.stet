// The objects that a member wants to observe.
import json { Json }
import ./name { Name }
import ./sky { Direction, Instant }

pub type RightAscension = F64 where 0.0 <= it < 24.0
pub type Declination = F64 where -90.0 <= it <= 90.0
pub type MoonDistance = Int where 0 <= it <= 180  // in degrees

// The coordinates are for the epoch J2000, as in today's catalogs.
pub data CatalogObject is Json {
  name: Name,
  ra_hours: RightAscension,
  dec_degrees: Declination,
  min_moon_distance: MoonDistance? = none,  // A Moon that's at least this far off does it no harm.
}

pub fn CatalogObject.direction_at(self, at: Instant) -> Direction {
  Direction { right_ascension: @ra_hours * 15.0, declination: @dec_degrees }.precessed_to(at)
}

// There's room for the whole New General Catalogue.
pub type Objects = List<CatalogObject> where it.size <= 10_000, "must have at most 10,000 objects"

pub data ObjectList is Json { name: Name, objects: Objects }
