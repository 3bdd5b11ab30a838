// The stretches when an object is above a site's minimum altitude while the sky is dark.
import ./site { Elevation, MinAltitude }
import ./sky { Instant }
import ./span { Span, any_covers, are_apart, are_inside, covers }
import ./track { Angle, HalfArc, horizon, sidereal_day }

// The true altitude at which an object is seen to clear the trees. The air lifts it a little, and
// less at a high site, where the air is thin. It's never below the altitude of rising and setting.
pub fn lowest_usable_altitude(min_altitude: MinAltitude, elevation: Elevation) -> Angle {
  claim result >= horizon

  // Bennett's formula (Meeus, chapter 16) is for sea level, and is a hair under 0 at the zenith.
  sea_level_lift = 1.0 / (min_altitude + 7.31 / (min_altitude + 4.4)).to_radians().tan() / 60.0
  air_pressure = (-elevation / 8435.0).exp()
  max(track.angle_of(min_altitude - max(sea_level_lift, 0.0) * air_pressure), horizon)
}

// `at` is within `half_arc` of this transit, or of one that's whole sidereal days from it.
pub spec fn is_up(transit: Int, half_arc: Int, at: Int) -> Bool {
  (at - transit + half_arc).floor_mod(sidereal_day) < 2 * half_arc
}

// A long night can catch an object both as it sets and when it rises again.
pub fn windows_in(dark: Span, transit: Instant, half_arc: HalfArc) -> List<Span> {
  claim are_inside(result, [dark]) and are_apart(result)
  claim every at: Int {
    any_covers(result, at) == (covers(dark, at) and is_up(transit, half_arc, at))
  }

  time_up = 2 * half_arc
  if time_up == sidereal_day { return [dark] }

  var windows = List<Span>()
  var clears = dark.start - (dark.start - (transit - half_arc)).floor_mod(sidereal_day)
  while clears < dark.end {
    (start, end) = (max(clears, dark.start), min(clears + time_up, dark.end))
    if start < end { windows.push(Span { start, end }) }
    clears += sidereal_day
  }

  windows
}

// The seconds back to the last transit or on to the next, whichever are fewer. This spells
// out the sidereal day for itself, so that a slip in `sidereal_day` can't pass.
pub spec fn from_transit(transit: Int, at: Int) -> Int {
  min((at - transit).floor_mod(86_164), (transit - at).floor_mod(86_164))
}

// `best` is nearer to a transit than `other`, or is as near and no later.
pub spec fn is_preferred(transit: Int, best: Int, other: Int) -> Bool {
  from_transit(transit, best) < from_transit(transit, other)
    or (from_transit(transit, best) == from_transit(transit, other) and best <= other)
}

pub spec fn is_highest_in(spans: [Span], transit: Int, best: Int) -> Bool {
  any_covers(spans, best) and every at: Int {
    if any_covers(spans, at) { is_preferred(transit, best, at) }
  }
}

// The second in `spans` when an object stands highest, or the earliest of those that tie.
pub fn highest_in(spans: [Span], transit: Instant) -> Instant? {
  claim if result is some(best) { is_highest_in(spans, transit, best) } else { spans.is_empty() }

  peaks = spans.map(span => highest_of(span, transit))
  peaks.min_by(at => (seconds_from_transit(transit, at), at))
}

fn highest_of(span: Span, transit: Instant) -> Instant {
  claim covers(span, result) and every at: Int {
    if covers(span, at) { is_preferred(transit, result, at) }
  }

  next_transit = span.start + (transit - span.start).floor_mod(sidereal_day)
  if next_transit < span.end { return next_transit }

  // Between two transits, an object sinks and then climbs, so it's highest at one end.
  (first, last) = (span.start, span.end - 1)
  if seconds_from_transit(transit, first) <= next_transit - last { first } else { last }
}

// How far `at` is from the nearest transit, which is whole sidereal days from this one.
fn seconds_from_transit(transit: Instant, at: Instant) -> Int {
  claim result == from_transit(transit, at)

  since = (at - transit).floor_mod(sidereal_day)
  min(since, sidereal_day - since)
}
