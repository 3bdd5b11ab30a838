// The layout that the page and the sheet share: a plan's facts, and a row for each object.
import zone
import ./agenda { Agenda }
import ./coordinates { declination_text, elevation_text, hours_text, position_text }
import ./look_at { time_to_look }
import ./plan { Plan, Sighting }
import ./sky { Instant }
import ./span { Span }
import ./wall_clock { WallClock }

pub data Printout {
  title: Text,
  facts: List<(Text, Text)>,  // each with its label
  rows: List<List<Text>>,     // one for each object, with a cell for each of the `headings`
}

pub const headings: List<Text> = [
  "Object", "RA (J2000)", "Dec (J2000)", "Class", "Rise", "Transit", "Set", "Viewing windows",
  "From Moon", "Moon-free windows", "Look at",
]

spec fn tells_of(text: Str, twilight: Instant?, clock: WallClock) -> Bool {
  if twilight is some(at) { text == clock.show(at) } else { text.starts_with("None") }
}

pub fn printout_of(agenda: Agenda) -> Printout {
  spec site_clock = WallClock.new(agenda.site.clocks(), agenda.plan.night.start)
  claim result.rows.size == agenda.plan.sightings.size
    and every i, sighting in agenda.plan.sightings {
      result.rows[i] == row_of(sighting, site_clock)
    }

  claim any fact in result.facts {
    fact.0 == "Astronomical dusk" and tells_of(fact.1, agenda.plan.dusk(), site_clock)
  }

  claim any fact in result.facts {
    fact.0 == "Astronomical dawn" and tells_of(fact.1, agenda.plan.dawn(), site_clock)
  }

  claim any fact in result.facts {
    fact.0 == "Moonless darkness" and fact.1 == site_clock.show_spans(agenda.plan.moonless)
  }

  Agenda { site, plan, .. } = agenda
  clock = WallClock.new(site.clocks(), plan.night.start)

  Printout {
    title: "{site.name}, night of {zone.format("%A %-d %B %Y", agenda.date.start_of_day())}",
    facts: [
      ("List", agenda.list_name),
      ("Position", position_text(site.latitude, site.longitude)),
      ("Elevation", elevation_text(site.elevation)),
      ("Minimum altitude", "{site.min_altitude.round_to(2)}°"),
      ("Time zone", "{site.time_zone} ({clock.usual_offset.name} unless marked)"),
      ("Astronomical dusk", twilight_text(plan, plan.dusk(), clock, "None: already dark at noon")),
      ("Astronomical dawn", twilight_text(plan, plan.dawn(), clock, "None: still dark at noon")),
      (
        "Moon",
        "{plan.moon.percent_lit}% lit, {if plan.moon.is_waxing { "waxing" } else { "waning" }}",
      ),
      ("Moonrise", crossings_text(plan, plan.moon.rises(plan.night), clock)),
      ("Moonset", crossings_text(plan, plan.moon.sets(plan.night), clock)),
      ("Moonless darkness", clock.show_spans(plan.moonless)),
      ("Moon ignored up to", "{site.max_moon_percent}% lit"),
    ],
    rows: plan.sightings.map(sighting => row_of(sighting, clock)),
  }
}

fn twilight_text(plan: Plan, at: Instant?, clock: WallClock, if_dark: Str) -> Text {
  if plan.darkness is none { return "None: the sky doesn't get dark" }
  clock.show(at else return if_dark)
}

// `times` is either the Moon's rises or its sets.
fn crossings_text(plan: Plan, times: [Instant], clock: WallClock) -> Text {
  Plan { moon, night, .. } = plan
  if not times.is_empty() { return times.map(at => clock.show(at)).join(" and ") }
  if not moon.rises(night).is_empty() or not moon.sets(night).is_empty() { return "None" }
  if moon.is_up_at_noon(night) { "None: up all night" } else { "None: down all night" }
}

// Every window is listed, in order.
spec fn lists_all(cell: Str, windows: [Span], clock: WallClock) -> Bool {
  if windows.is_empty() { return cell == "None" }
  cell == windows.map(window => clock.show_span(window)).join(" and ")
}

fn row_of(sighting: Sighting, clock: WallClock) -> List<Text> {
  claim result.size == headings.size and result[0] == sighting.object.name

  // Only an object that rises and sets has those times.
  claim match sighting.course {
    :rises_and_sets(rise, transit, set) => result[3] == "Rises and sets"
      and result[4] == clock.show(rise)
      and result[5] == clock.show(transit)
      and result[6] == clock.show(set)
    :circumpolar(transit) => result[3] == "Circumpolar"
      and result[4] == "—"
      and result[5] == clock.show(transit)
      and result[6] == "—"
    :never_rises =>
      result[3] == "Never rises" and result[4] == "—" and result[5] == "—" and result[6] == "—"
  }

  claim lists_all(result[7], sighting.windows, clock)
  claim result[8] == "{sighting.moon_distance}°"
  claim lists_all(result[9], sighting.moon_free_windows, clock)
  claim result[10] == if time_to_look(sighting) is some(at) { clock.show(at) } else { "—" }

  Sighting { object, course, windows, moon_distance, moon_free_windows } = sighting
  [
    object.name,
    hours_text(object.ra_hours),
    declination_text(object.dec_degrees),
    course.class().label,
    clock.show_if_any(course.rise()),
    clock.show_if_any(course.transit()),
    clock.show_if_any(course.set()),
    clock.show_spans(windows),
    "{moon_distance}°",
    clock.show_spans(moon_free_windows),
    clock.show_if_any(time_to_look(sighting)),
  ]
}
