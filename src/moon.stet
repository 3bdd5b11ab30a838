// A night's Moon at a site: when it's up, how full it is, and which objects it bothers.
// Its place and phase at any one moment come from moon_formulas.stet.
import json { Json }
import ./catalog { CatalogObject, MoonDistance }
import ./moon_formulas
import ./site { PercentLit, Viewpoint }
import ./sky { Direction, Instant }
import ./span { Span, any_covers, are_apart }
import ./track

// `down` reaches a second past the night, so a rise or a set right at noon isn't lost between two.
pub data Moon is Json { percent_lit: PercentLit, is_waxing: Bool, down: List<Span> }

pub fn Moon.fits(self, night: Span) -> Bool {
  are_apart(@down)
    and @down.all(stretch => night.start <= stretch.start and stretch.end - 1 <= night.end)
}

pub spec fn Moon.is_down(self, at: Int) -> Bool { any_covers(@down, at) }

// This spells out the 34 minutes for itself, so that a slip in `horizon` can't pass.
spec fn is_edge_up(viewpoint: Viewpoint, at: Instant) -> Bool {
  seen = moon_formulas.seen_from(viewpoint, at)
  seen.center.altitude(viewpoint.latitude, viewpoint.longitude, at) + seen.radius > -0.566667
}

// The formula agrees at each of the night's minutes, and on both sides of each rise and set. That
// it does in between is only tested.
spec fn follows_formula(down: [Span], viewpoint: Viewpoint, night: Span) -> Bool {
  (every at in night.start..night.end by 60 { any_covers(down, at) != is_edge_up(viewpoint, at) })
    and any_covers(down, night.end) != is_edge_up(viewpoint, night.end)
    and every stretch in down {
      goes_down(viewpoint, night, stretch.start)
        and not is_edge_up(viewpoint, stretch.end - 1)
        and (stretch.end == night.end + 1 or is_edge_up(viewpoint, stretch.end))
    }
}

spec fn goes_down(viewpoint: Viewpoint, night: Span, at: Instant) -> Bool {
  not is_edge_up(viewpoint, at) and (at == night.start or is_edge_up(viewpoint, at - 1))
}

pub fn moon_for(viewpoint: Viewpoint, night: Span) -> Moon {
  claim result.fits(night) and follows_formula(result.down, viewpoint, night)

  phase = moon_formulas.phase(night.middle())
  Moon {
    percent_lit: (100.0 * phase.lit).round().to_int(0, 100) else panic("at most all of it is lit"),
    is_waxing: phase.is_waxing,
    down: stretches_down(viewpoint, night),
  }
}

// This follows the Moon minute by minute, since near a pole it may rise twice in a night, or never.
fn stretches_down(viewpoint: Viewpoint, night: Span) -> List<Span> {
  claim are_apart(result)
  claim every stretch in result {
    night.start <= stretch.start and stretch.end <= night.end + 1
  }

  claim follows_formula(result, viewpoint, night)

  var down = List<Span>()
  var down_since: Instant? = if is_up(viewpoint, night.start) { none } else { night.start }
  var minute = night.start
  while minute < night.end {
    invariant night.start <= minute <= night.end
    invariant minute == night.end or (minute - night.start) % 60 == 0
    invariant (down_since is none) == is_edge_up(viewpoint, minute)
    invariant every stretch in down {
      night.start <= stretch.start
        and stretch.end <= minute
        and goes_down(viewpoint, night, stretch.start)
        and not is_edge_up(viewpoint, stretch.end - 1)
        and is_edge_up(viewpoint, stretch.end)
    }

    invariant if down_since is some(start) {
      night.start <= start <= minute
        and goes_down(viewpoint, night, start)
        and every stretch in down { stretch.end < start }
    }

    invariant every at in night.start..minute by 60 {
      (any_covers(down, at) or (down_since is some(start) and start <= at))
        != is_edge_up(viewpoint, at)
    }

    was_up = down_since is none
    var crossing = minute + 1
    minute = min(minute + 60, night.end)
    if is_up(viewpoint, minute) == was_up { continue }

    spec earliest = crossing
    while is_up(viewpoint, crossing) == was_up {
      invariant earliest <= crossing <= minute
      invariant is_edge_up(viewpoint, crossing - 1) == was_up

      crossing += 1
    }

    if down_since is some(start) { down.push(Span { start, end: crossing }) }
    down_since = if was_up { crossing } else { none }
  }

  if down_since is some(start) { down.push(Span { start, end: night.end + 1 }) }
  down
}

// Trees don't hide the Moon's light, so the minimum altitude plays no part.
fn is_up(viewpoint: Viewpoint, at: Instant) -> Bool {
  claim result == is_edge_up(viewpoint, at)

  seen = moon_formulas.seen_from(viewpoint, at)
  upper_edge = seen.center.altitude(viewpoint.latitude, viewpoint.longitude, at) + seen.radius
  upper_edge > F64(track.horizon) / 1e6
}

pub fn Moon.is_up_at_noon(self, night: Span) -> Bool {
  claim if @fits(night) { result == not @is_down(night.start) }

  not @down.any(stretch => stretch.start == night.start)
}

pub fn Moon.rises(self, night: Span) -> List<Instant> {
  claim if @fits(night) {
    result.is_sorted() and every at: Int {
      result.has(at) == (night.start < at <= night.end and @is_down(at - 1) and not @is_down(at))
    }
  }

  @down.map(stretch => stretch.end).filter(at => at <= night.end)
}

pub fn Moon.sets(self, night: Span) -> List<Instant> {
  claim if @fits(night) {
    result.is_sorted() and every at: Int {
      result.has(at) == (night.start < at <= night.end and @is_down(at) and not @is_down(at - 1))
    }
  }

  @down.map(stretch => stretch.start).filter(at => at > night.start)
}

// All that decides which objects a night's Moon bothers at a site, and when.
pub type Moonlight {
  pub readonly moon: Moon,
  pub readonly max_percent: PercentLit,  // the site's limit
  midnight: Instant,
  center: Direction,  // of the Moon, as the site sees it at `midnight`
}
  claim are_apart(@moon.down)

pub fn moonlight_for(viewpoint: Viewpoint, night: Span) -> Moonlight {
  claim result.moon == moon_for(viewpoint, night)
    and result.max_percent == viewpoint.max_moon_percent

  midnight = night.middle()
  Moonlight {
    moon: moon_for(viewpoint, night),
    max_percent: viewpoint.max_moon_percent,
    midnight,
    center: moon_formulas.seen_from(viewpoint, midnight).center,
  }
}

pub fn Moonlight.distance_to(self, object: CatalogObject) -> MoonDistance {
  degrees = @center.distance_to(object.direction_at(@midnight))
  degrees.round().to_int(0, 180) else panic("it's at most half a turn")
}

// This goes by the rounded numbers that a member is shown, so a sheet never contradicts itself.
pub fn Moonlight.bothers(self, object: CatalogObject, distance: MoonDistance) -> Bool {
  if @moon.percent_lit <= @max_percent { return false }
  distance < (object.min_moon_distance else return true)
}
