// The time to look: the one second of a night that's best for an object.
import ./catalog { CatalogObject }
import ./plan { Plan, Sighting, plan_for }
import ./site { Viewpoint }
import ./sky { Instant }
import ./span { Span, any_covers, covers }
import ./track { sidereal_day }

// The seconds back to the last transit or on to the next, whichever are fewer. This spells
// out the sidereal day for itself, so that a slip in `sidereal_day` can't pass.
spec fn from_transit(transit: Int, at: Int) -> Int {
  min((at - transit).floor_mod(86_164), (transit - at).floor_mod(86_164))
}

// `best` is nearer to a transit than `other`, or is as near and no later.
spec fn is_preferred(transit: Int, best: Int, other: Int) -> Bool {
  from_transit(transit, best) < from_transit(transit, other)
    or (from_transit(transit, best) == from_transit(transit, other) and best <= other)
}

spec fn is_highest_in(spans: [Span], transit: Int, best: Int) -> Bool {
  any_covers(spans, best) and every at: Int {
    if any_covers(spans, at) { is_preferred(transit, best, at) }
  }
}

// The one time to look at an object: when it's highest, and free of the Moon if it ever is. This
// chooses from its windows, and not from all of the darkness, so it's never behind the trees.
pub fn time_to_look(sighting: Sighting) -> Instant? {
  claim if sighting.has_sound_moon_free_windows() {
    (result is none) == (sighting.course is :never_rises or sighting.windows.is_empty())
  }

  claim if result is some(best) {
    sighting.course.transit() is some(listed)
      and if sighting.moon_free_windows.is_empty() {
        is_highest_in(sighting.windows, listed, best)
      } else {
        is_highest_in(sighting.moon_free_windows, listed, best)
      }
  }

  transit = try sighting.course.transit()
  highest_in(sighting.moon_free_windows, transit) else highest_in(sighting.windows, transit)
}

// The second in `spans` when an object stands highest, or the earliest of those that tie.
fn highest_in(spans: [Span], transit: Instant) -> Instant? {
  claim if result is some(best) { is_highest_in(spans, transit, best) } else { spans.is_empty() }

  peaks = spans.map(span => highest_of(span, transit))
  peaks.min_by(at => (seconds_from_transit(transit, at), at))
}

fn highest_of(span: Span, transit: Instant) -> Instant {
  claim covers(span, result) and every at: Int {
    if covers(span, at) { is_preferred(transit, result, at) }
  }

  next_transit = span.start + (transit - span.start).floor_mod(sidereal_day)
  if next_transit < span.end { return next_transit }

  // Between two transits, an object sinks and then climbs, so it's highest at one end.
  (first, last) = (span.start, span.end - 1)
  if seconds_from_transit(transit, first) <= next_transit - last { first } else { last }
}

// How far `at` is from the nearest transit, which is whole sidereal days from this one.
fn seconds_from_transit(transit: Instant, at: Instant) -> Int {
  claim result == from_transit(transit, at)

  since = (at - transit).floor_mod(sidereal_day)
  min(since, sidereal_day - since)
}

// In any plan, even one from the cache, nobody is sent to look in twilight or outside a window.
pub proof fn times_to_look_are_in_view(plan: Plan, i: Size) {
  require i < plan.sightings.size

  spec sighting = plan.sightings[i]
  claim (time_to_look(sighting) is none) == sighting.windows.is_empty()
  claim if time_to_look(sighting) is some(at) {
    plan.darkness is some(dark) and covers(dark, at) and any_covers(sighting.windows, at)
  }
}

// This is the club's rule in its own terms, which say nothing of windows or trees.
spec fn is_highest_in_the_dark(plan: Plan, is_bothered: Bool, transit: Int, at: Int) -> Bool {
  if is_bothered and not plan.moonless.is_empty() {
    is_highest_in(plan.moonless, transit, at)
  } else {
    plan.darkness is some(dark) and is_highest_in([dark], transit, at)
  }
}

// Whenever the second that the club's rule picks is in a viewing window, it's the time to look.
pub proof fn times_to_look_follow_the_rule(
  viewpoint: Viewpoint,
  night_span: Span,
  objects: [CatalogObject],
  plan: Plan,
  i: Size,
  at: Instant,
) {
  require identical(plan, plan_for(viewpoint, night_span, objects)) and i < plan.sightings.size

  spec sighting = plan.sightings[i]
  spec is_bothered = plan.moon.percent_lit > viewpoint.max_moon_percent
    and not (sighting.object.min_moon_distance is some(limit) and sighting.moon_distance >= limit)
  claim if sighting.course.transit() is some(transit)
      and is_highest_in_the_dark(plan, is_bothered, transit, at)
      and any_covers(sighting.windows, at) {
    time_to_look(sighting) == at
  }

  prove every second: Int {
    any_covers(sighting.moon_free_windows, second)
      == (any_covers(sighting.windows, second)
        and (not is_bothered or any_covers(plan.moonless, second)))
  }

  prove if sighting.moon_free_windows.first() is some(free) {
    any_covers(sighting.moon_free_windows, free.start)
  }
}
