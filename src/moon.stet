// A night's Moon at a site: when it's up, how full it is, and which objects it bothers.
import json { Json }
import ./catalog { MoonDistance }
import ./lunar
import ./night { Span }
import ./site { PercentLit, Viewpoint }
import ./sky { Direction, Instant }
import ./track

// `down` reaches a second past the night, so a rise or a set right at noon isn't lost between two.
pub data Moon is Json { percent_lit: PercentLit, is_waxing: Bool, down: List<Span> }

pub fn moon_for(viewpoint: Viewpoint, night: Span) -> Moon {
  phase = lunar.phase(night.middle())
  Moon {
    percent_lit: (100.0 * phase.lit).round().to_int(0, 100) else panic("at most all of it is lit"),
    is_waxing: phase.is_waxing,
    down: stretches_down(viewpoint, night),
  }
}

// This follows the Moon minute by minute, since near a pole it may rise twice in a night, or never.
fn stretches_down(viewpoint: Viewpoint, night: Span) -> List<Span> {
  var down = List<Span>()
  var down_since: Instant? = if is_up(viewpoint, night.start) { none } else { night.start }
  for minute in night.start..night.end by 60 {
    was_up = down_since is none
    if is_up(viewpoint, min(minute + 60, night.end)) == was_up { continue }

    var crossing = minute + 1
    while is_up(viewpoint, crossing) == was_up { crossing += 1 }
    if down_since is some(start) { down.push(Span { start, end: crossing }) }
    down_since = if was_up { crossing } else { none }
  }

  if down_since is some(start) { down.push(Span { start, end: night.end + 1 }) }
  down
}

// Trees don't hide the Moon's light, so the minimum altitude plays no part.
fn is_up(viewpoint: Viewpoint, at: Instant) -> Bool {
  seen = lunar.seen_from(viewpoint, at)
  upper_edge = seen.center.altitude(viewpoint.latitude, viewpoint.longitude, at) + seen.radius
  upper_edge > F64(track.horizon) / 1e6
}

pub fn Moon.is_up_at_noon(self, night: Span) -> Bool {
  not @down.any(stretch => stretch.start == night.start)
}

pub fn Moon.rises(self, night: Span) -> List<Instant> {
  @down.map(stretch => stretch.end).filter(at => at <= night.end)
}

pub fn Moon.sets(self, night: Span) -> List<Instant> {
  @down.map(stretch => stretch.start).filter(at => at > night.start)
}

pub fn rounded_distance(center: Direction, object: Direction) -> MoonDistance {
  center.distance_to(object).round().to_int(0, 180) else panic("it's at most half a turn")
}

// This goes by the rounded numbers that a member is shown, so a sheet never contradicts itself.
pub fn Moon.bothers(
  self,
  max_percent: PercentLit,
  distance: MoonDistance,
  min_distance: MoonDistance?,
) -> Bool {
  if @percent_lit <= max_percent { return false }
  distance < (min_distance else return true)
}
