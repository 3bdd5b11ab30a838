// Times as they read on a site's clocks, to the nearest minute, and what that rounding keeps true.
import zone { Zone }
import ./plan { Plan }
import ./sky { Instant }
import ./span { Span }

// A site's clocks. `usual_offset` is the one that the night begins with.
pub type WallClock { clocks: Zone, pub readonly usual_offset: zone.Offset }

pub fn WallClock.new(take clocks: Zone, night_start: Instant) -> WallClock {
  WallClock { usual_offset: clocks.offset_at(Moment.from_seconds(night_start)), clocks }
}

spec fn rounded(at: Int, offset: zone.Offset) -> Int {
  (at + offset.seconds + 30).floor_div(60) * 60 - offset.seconds
}

// Until 1972, some clocks weren't a whole number of minutes from UTC. One offset serves for the
// whole night, so that rounding keeps its times in order.
fn WallClock.nearest_minute(self, at: Instant) -> Instant {
  claim at - 30 < result <= at + 30 and (result + @usual_offset.seconds).floor_mod(60) == 0
  claim result == rounded(at, @usual_offset)

  at + 30 - (at + 30 + @usual_offset.seconds).floor_mod(60)
}

// The weekday and the time. Once the clocks have changed it names the new time, and if they changed
// by part of a minute, it gives the seconds.
fn WallClock.reading(self, minute: Instant) -> Text {
  moment = Moment.from_seconds(minute)
  offset = @clocks.offset_at(moment)
  if offset == @usual_offset { return offset.format("%a %H:%M", moment) }

  is_on_minute = (offset.seconds - @usual_offset.seconds) % 60 == 0
  offset.format(if is_on_minute { "%a %H:%M %Z" } else { "%a %H:%M:%S %Z" }, moment)
}

pub fn WallClock.show(self, at: Instant) -> Text {
  // The printout's claims call this, so they'd hold whatever it did. This one says that it rounds
  // in the way that the proofs below are about.
  claim result == @reading(rounded(at, @usual_offset))

  @reading(@nearest_minute(at))
}

pub fn WallClock.show_span(self, span: Span) -> Text {
  // This repeats the body on purpose. The printout's claims call this too, so without it they'd
  // still hold if an edit swapped a window's ends or dropped one.
  claim result == "{@show(span.start)} to {@show(span.end)}"

  "{@show(span.start)} to {@show(span.end)}"
}

pub fn WallClock.show_spans(self, spans: [Span]) -> Text {
  if spans.is_empty() { "None" } else { spans.map(span => @show_span(span)).join(" and ") }
}

pub fn WallClock.show_if_any(self, at: Instant?) -> Text { @show(at else return "—") }

// Once they're rounded, an object's windows are still between dusk and dawn and in order, and don't
// overlap. But one may end in the minute that it starts, or in the minute that the next one starts.
pub proof fn rounded_windows_are_sound(plan: Plan, offset: zone.Offset) {
  claim every sighting in plan.sightings {
    every i, window in sighting.windows {
      (start, end) = (rounded(window.start, offset), rounded(window.end, offset))
      plan.darkness is some(dark)
        and rounded(dark.start, offset) <= start <= end <= rounded(dark.end, offset)
        and every j in i + 1..sighting.windows.size {
          end <= rounded(sighting.windows[j].start, offset)
        }
    }
  }
}

// The same goes for its Moon-free windows, which are still inside its viewing windows.
pub proof fn rounded_moon_free_windows_are_sound(plan: Plan, offset: zone.Offset) {
  claim every sighting in plan.sightings {
    every i, free in sighting.moon_free_windows {
      (start, end) = (rounded(free.start, offset), rounded(free.end, offset))
      (any window in sighting.windows {
        rounded(window.start, offset) <= start <= end <= rounded(window.end, offset)
      })
        and every j in i + 1..sighting.moon_free_windows.size {
          end <= rounded(sighting.moon_free_windows[j].start, offset)
        }
    }
  }
}
