import ./catalog { CatalogObject }
import ./fixtures { m13, m42, m81, night_at, tuc_47 }
import ./model { date, utc }
import ./site { Site }

const greenwich = Site {
  name: "Greenwich",
  latitude: 51.4769,
  longitude: -0.0005,
  elevation: 46.0,
  min_altitude: 20.0,
  time_zone: "Europe/London",
}

fn printout_at(site: Site, night_text: Str, objects: [CatalogObject]) -> Printout {
  span = night_at(date(night_text), site.longitude, site.time_zone)
  computed = plan.plan_for(site.viewpoint(), span, objects)
  printout_of(Agenda { site, list_name: "Showpieces", date: date(night_text), plan: computed })
}

test "a printout gives the night's facts, and leaves out the times that an object doesn't have" {
  printout = printout_at(greenwich, "2027-01-07", [m42, m81, tuc_47])

  expect printout.title == "Greenwich, night of Thursday 7 January 2027"
  expect printout.facts.map(((label, text)) => "{label}: {text}") == [
    "List: Showpieces",
    "Position: 51.4769° N, 0.0005° W",
    "Elevation: 46 m",
    "Minimum altitude: 20°",
    "Time zone: Europe/London (GMT unless marked)",
    "Astronomical dusk: Thu 18:11",
    "Astronomical dawn: Fri 06:02",
    "Moon: 0% lit, waxing",
    "Moonrise: Fri 08:47",
    "Moonset: Thu 15:29",
    "Moonless darkness: Thu 18:11 to Fri 06:02",
    "Moon ignored up to: 0% lit",
  ]

  expect printout.rows.map(row => row.join("|")) == [
    "M42|05h 35m 17s|05° 23′ S|Rises and sets|Thu 16:52|Thu 22:28|Fri 04:03|Thu 19:16 to Fri 01:39"
      + "|140°|Thu 19:16 to Fri 01:39|Thu 22:28",
    "M81|09h 55m 33s|69° 04′ N|Circumpolar|—|Fri 02:48|—|Thu 18:11 to Fri 06:02"
      + "|131°|Thu 18:11 to Fri 06:02|Fri 02:48",
    "47 Tuc|00h 24m 06s|72° 05′ S|Never rises|—|—|—|None|62°|None|—",
  ]
}

test "a printout lists both of an object's windows, in order" {
  printout = printout_at(Site { ..greenwich, min_altitude: 10.0 }, "2026-12-10", [m13])
  expect printout.rows[0][7] == "Thu 17:54 to Thu 19:47 and Fri 03:01 to Fri 05:52"
}

test "a window or a gap of a few seconds is still shown" {
  dusk = utc("2027-01-07T18:11:00Z")
  sighting = Sighting {
    object: CatalogObject { name: "x", ra_hours: 0.0, dec_degrees: 60.0 },
    course: :circumpolar(dusk + 43_000),
    windows: [Span { start: dusk, end: dusk + 10 }, Span { start: dusk + 20, end: dusk + 600 }],
    moon_distance: 90,
    moon_free_windows: [],
  }

  expect row_of(sighting, WallClock.new(greenwich.clocks(), dusk))[7]
    == "Thu 18:11 to Thu 18:11 and Thu 18:11 to Thu 18:21"
}

test "a printout says why a night has no dusk or dawn" {
  summer = printout_at(greenwich, "2027-06-21", [])
  expect summer.facts.count(fact => fact.1 == "None: the sky doesn't get dark") == 2

  polar = printout_at(Site { ..greenwich, latitude: -90.0 }, "2027-06-21", [])
  expect polar.facts.has(("Astronomical dusk", "None: already dark at noon"))
  expect polar.facts.has(("Astronomical dawn", "None: still dark at noon"))
}
