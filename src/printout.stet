// A plan in words and local times, as the page and the sheet both show it.
import zone { Zone }
import ./agenda { Agenda }
import ./plan { Plan, Sighting }
import ./sky { Instant }

pub data Printout {
  title: Text,
  facts: List<(Text, Text)>,  // each with its label
  rows: List<List<Text>>,     // one for each object, with a cell for each of the `headings`
}

pub const headings: List<Text> = [
  "Object", "RA (J2000)", "Dec (J2000)", "Class", "Rise", "Transit", "Set", "Viewing windows",
]

pub fn printout_of(agenda: Agenda) -> Printout {
  Agenda { site, plan, .. } = agenda
  clock = WallClock.new(site.clocks(), plan.night.start)
  position = "{site.latitude.abs().to_fixed(4)}° {north_or_south(site.latitude)}, "
    + "{site.longitude.abs().to_fixed(4)}° {if site.longitude < 0.0 { "W" } else { "E" }}"

  Printout {
    title: "{site.name}, night of {zone.format("%A %-d %B %Y", agenda.date.start_of_day())}",
    facts: [
      ("List", agenda.list_name),
      ("Position", position),
      ("Elevation", "{site.elevation.round_to(1)} m"),
      ("Minimum altitude", "{site.min_altitude.round_to(2)}°"),
      ("Time zone", "{site.time_zone} ({clock.usual_offset.name} unless marked)"),
      ("Astronomical dusk", twilight_text(plan, plan.dusk(), clock, "None: already dark at noon")),
      ("Astronomical dawn", twilight_text(plan, plan.dawn(), clock, "None: still dark at noon")),
    ],
    rows: plan.sightings.map(sighting => row_of(sighting, clock)),
  }
}

fn twilight_text(plan: Plan, at: Instant?, clock: WallClock, if_dark: Str) -> Text {
  if plan.darkness is none { return "None: the sky doesn't get dark" }
  clock.show(at else return if_dark)
}

fn row_of(sighting: Sighting, clock: WallClock) -> List<Text> {
  Sighting { object, course, windows } = sighting
  stretches = windows.map(window => "{clock.show(window.start)} to {clock.show(window.end)}")
  [
    object.name,
    hours_text(object.ra_hours),
    declination_text(object.dec_degrees),
    course.class().label,
    clock.show_if_any(course.rise()),
    clock.show_if_any(course.transit()),
    clock.show_if_any(course.set()),
    if stretches.is_empty() { "None" } else { stretches.join(" and ") },
  ]
}

fn hours_text(hours: F64) -> Text {
  seconds = nearest(hours * 3600.0) % 86_400  // The last half second rounds up to 0h.
  "{(seconds / 3600).zero_pad(2)}h {(seconds / 60 % 60).zero_pad(2)}m {(seconds % 60).zero_pad(2)}s"
}

// It has no sign, which a spreadsheet would take for the start of a formula.
fn declination_text(degrees: F64) -> Text {
  minutes = nearest(degrees.abs() * 60.0)
  "{(minutes / 60).zero_pad(2)}° {(minutes % 60).zero_pad(2)}′ {north_or_south(degrees)}"
}

fn north_or_south(degrees: F64) -> Str {
  if degrees < 0.0 { "S" } else { "N" }
}

fn nearest(number: F64) -> Int { number.round().to_int() else panic("a coordinate is finite") }

// A site's clocks. `usual_offset` is the one that the night begins with.
type WallClock { clocks: Zone, usual_offset: zone.Offset }

fn WallClock.new(take clocks: Zone, night_start: Instant) -> WallClock {
  WallClock { usual_offset: clocks.offset_at(Moment.from_seconds(night_start)), clocks }
}

// Until 1972, some clocks weren't a whole number of minutes from UTC. One offset serves for the
// whole night, so that rounding keeps its times in order.
fn WallClock.nearest_minute(self, at: Instant) -> Instant {
  claim at - 30 < result <= at + 30 and (result + @usual_offset.seconds).floor_mod(60) == 0

  at + 30 - (at + 30 + @usual_offset.seconds).floor_mod(60)
}

// The weekday and the time. Once the clocks have changed it names the new time, and if they changed
// by part of a minute, it gives the seconds.
fn WallClock.reading(self, minute: Instant) -> Text {
  moment = Moment.from_seconds(minute)
  offset = @clocks.offset_at(moment)
  if offset == @usual_offset { return offset.format("%a %H:%M", moment) }

  is_on_minute = (offset.seconds - @usual_offset.seconds) % 60 == 0
  offset.format(if is_on_minute { "%a %H:%M %Z" } else { "%a %H:%M:%S %Z" }, moment)
}

fn WallClock.show(self, at: Instant) -> Text { @reading(@nearest_minute(at)) }

fn WallClock.show_if_any(self, at: Instant?) -> Text { @show(at else return "—") }
