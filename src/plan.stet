// A night's plan: its darkness, its Moon, and what each object on a list does.
import json { Json }
import ./catalog { CatalogObject, MoonDistance }
import ./moon { Moon, Moonlight }
import ./night
import ./site { Viewpoint }
import ./sky { Instant }
import ./span { Span, any_covers, are_apart, are_inside, covers, overlaps }
import ./track { Angle, Course, Track, angle_of, horizon, lowest_usable_altitude, track_of }
import ./windows { is_up, windows_in }

pub data Sighting is Json {
  object: CatalogObject,
  course: Course,
  windows: List<Span>,
  moon_distance: MoonDistance,
  moon_free_windows: List<Span>,
}

// The claims also hold of a plan that's read back from JSON, since its reader tests them.
pub type Plan {
  pub readonly night: Span,
  pub readonly darkness: Span?,
  pub readonly moon: Moon,
  pub readonly moonless: List<Span>,
  pub readonly sightings: List<Sighting>,
}
  claim if @darkness is some(dark) { are_inside([dark], [@night]) }
  claim every sighting in @sightings { sighting.has_sound_windows(@darkness) }
  claim @moon.fits(@night)
  claim are_apart(@moonless)
  claim if @darkness is some(dark) { are_inside(@moonless, [dark]) } else { @moonless.is_empty() }
  claim every sighting in @sightings { sighting.has_sound_moon_free_windows() }

pub Plan is Json

// The windows lie inside the darkness, in order and apart. An object that never rises has none.
fn Sighting.has_sound_windows(self, darkness: Span?) -> Bool {
  dark = darkness else return @windows.is_empty()
  if @course is :never_rises { return @windows.is_empty() }

  are_inside(@windows, [dark]) and are_apart(@windows)
}

// The windows cover each second when it's dark and the object is above the trees, and no other.
spec fn Sighting.has_exact_windows(self, darkness: Span?, transit: Int, half_arc: Int) -> Bool {
  every at: Int {
    any_covers(@windows, at)
      == (darkness is some(dark) and covers(dark, at) and is_up(transit, half_arc, at))
  }
}

// The Moon-free windows lie inside the viewing windows, in order and apart.
pub fn Sighting.has_sound_moon_free_windows(self) -> Bool {
  are_inside(@moon_free_windows, @windows) and are_apart(@moon_free_windows)
}

// They cover each second of the viewing windows when the Moon is down or harmless, and no other.
spec fn Sighting.has_exact_moon_free_windows(self, tonight: Moon, max_moon_percent: Int) -> Bool {
  is_harmless = tonight.percent_lit <= max_moon_percent
    or (@object.min_moon_distance is some(limit) and @moon_distance >= limit)
  every at: Int {
    any_covers(@moon_free_windows, at)
      == (any_covers(@windows, at) and (is_harmless or tonight.is_down(at)))
  }
}

pub fn plan_for(viewpoint: Viewpoint, night_span: Span, objects: [CatalogObject]) -> Plan {
  claim result.night == night_span and result.sightings.size == objects.size
  claim result.darkness == night.darkness_in(night_span, viewpoint.latitude, viewpoint.longitude)

  claim every i, object in objects {
    track = track_of(object, viewpoint.latitude, viewpoint.longitude, night_span)
    trees = lowest_usable_altitude(viewpoint.min_altitude, viewpoint.elevation)
    sighting = result.sightings[i]
    identical(sighting.object, object)
      and track.latitude == angle_of(viewpoint.latitude)
      and track.has_class_of(sighting.course)
      and sighting.course == track.course()
      and sighting.has_exact_windows(result.darkness, track.transit, track.half_arc_above(trees))
  }

  claim result.moon == moon.moon_for(viewpoint, night_span)
  claim every at: Int {
    any_covers(result.moonless, at)
      == (result.darkness is some(dark) and covers(dark, at) and result.moon.is_down(at))
  }

  claim every sighting in result.sightings {
    sighting.has_exact_moon_free_windows(result.moon, viewpoint.max_moon_percent)
  }

  darkness = night.darkness_in(night_span, viewpoint.latitude, viewpoint.longitude)
  trees = lowest_usable_altitude(viewpoint.min_altitude, viewpoint.elevation)
  moonlight = moon.moonlight_for(viewpoint, night_span)
  sightings = objects.map(object => {
    track = track_of(object, viewpoint.latitude, viewpoint.longitude, night_span)
    sighting_of(object, track, trees, darkness, moonlight)
  })

  var moonless = List<Span>()
  if darkness is some(dark) { moonless = overlaps([dark], moonlight.moon.down) }

  Plan { night: night_span, darkness, moon: moonlight.moon, moonless, sightings }
}

// `trees` is the true altitude at which the object clears them.
fn sighting_of(
  object: CatalogObject,
  track: Track,
  trees: Angle,
  darkness: Span?,
  moonlight: Moonlight,
) -> Sighting {
  require trees >= horizon
  claim identical(result.object, object) and track.has_class_of(result.course)
  claim result.course == track.course()
  claim result.has_sound_windows(darkness)
  claim result.has_exact_windows(darkness, track.transit, track.half_arc_above(trees))
  claim result.has_sound_moon_free_windows()
  claim result.has_exact_moon_free_windows(moonlight.moon, moonlight.max_percent)

  var windows = List<Span>()
  if darkness is some(dark) {
    windows = windows_in(dark, track.transit, track.half_arc_above(trees))
  }

  moon_distance = moonlight.distance_to(object)
  is_bothered = moonlight.bothers(object, moon_distance)
  moon_free_windows = if is_bothered { overlaps(windows, moonlight.moon.down) } else { windows }
  Sighting { object, course: track.course(), windows, moon_distance, moon_free_windows }
}

// There's no dusk if it never gets dark, or if it's already dark at noon.
pub fn Plan.dusk(self) -> Instant? {
  claim result
    == if @darkness is some(dark) and dark.start != @night.start { some(dark.start) } else { none }

  dark = try @darkness
  if dark.start > @night.start { dark.start } else { none }
}

// There's no dawn if it never gets dark, or if it's still dark at the next noon.
pub fn Plan.dawn(self) -> Instant? {
  claim result
    == if @darkness is some(dark) and dark.end != @night.end { some(dark.end) } else { none }

  dark = try @darkness
  if dark.end < @night.end { dark.end } else { none }
}
