import csv
import json
import time
import server/scenarios { TestClient }
import ./catalog { CatalogObject }
import ./fixtures { m42, m81 }
import ./model { DrawnAltitude, DrawnDay, DrawnLatitude, clocks_of, hundredths }
import ./observers { observer_at }
import ./replies { SentPlan }
import ./scenes {
  add_list, add_site, greenwich, hercules, list_json, list_of, low_trees, north_pole, plan_query,
  showpieces, sign_up, with_server,
}

with scenarios

const m42_and_m81 = list_json("Two objects", [m42, m81])

test "a plan has dusk, dawn, and for each object just the times that its class has" {
  with_server(() => {
    ann = sign_up("ann")
    reply = ann.get("/plan.json?{plan_query(add_site(ann), add_list(ann))}")
    expect reply.text_at("site") == "Greenwich" and reply.text_at("list") == "Showpieces"
    expect reply.text_at("night") == "2027-01-07"
    (dusk, dawn) = ("2027-01-07T18:10:59Z", "2027-01-08T06:01:31Z")
    expect reply.text_at("dusk") == dusk and reply.text_at("dawn") == dawn
    darkness = json.object().put("start", dusk).put("end", dawn).finish()
    expect reply.json_at("darkness") == darkness

    expect reply.json_at("objects.0")
      == `{"name":"M42","class":"rises_and_sets",`
        + `"rise":"2027-01-07T16:51:59Z","transit":"2027-01-07T22:27:35Z","set":"2027-01-08T04:03:11Z",`
        + `"windows":[{"start":"2027-01-07T19:15:56Z","end":"2027-01-08T01:39:14Z"}],`
        + `"moon_distance":140,`
        + `"moon_free_windows":[{"start":"2027-01-07T19:15:56Z","end":"2027-01-08T01:39:14Z"}],`
        + `"look_at":"2027-01-07T22:27:35Z"}`
    expect reply.json_at("objects.1")
      == `{"name":"M81","class":"circumpolar",`
        + `"rise":null,"transit":"2027-01-08T02:48:00Z","set":null,"windows":[`
        + darkness
        + `],"moon_distance":131,"moon_free_windows":[`
        + darkness
        + `],"look_at":"2027-01-08T02:48:00Z"}`
    expect reply.json_at("objects.2")
      == `{"name":"47 Tuc","class":"never_rises",`
        + `"rise":null,"transit":null,"set":null,"windows":[],`
        + `"moon_distance":62,"moon_free_windows":[],"look_at":null}`
  })
}

test "a night with no darkness has no dusk, dawn or windows" {
  with_server(() => {
    ann = sign_up("ann")
    reply = ann.get("/plan.json?{plan_query(add_site(ann), add_list(ann), "2027-06-21")}")
    expect reply.body.contains(`"dusk":null,"dawn":null,"darkness":null`)
    expect reply.body.count(`"windows":[]`) == 3
  })
}

test "a list with no objects has a plan in all three forms" {
  with_server(() => {
    ann = observer_at(greenwich, list_of(0))
    page = ann.plan("2027-01-07")
    expect page.rows.is_empty()

    query = plan_query(ann.site, ann.list)
    reply = ann.member.get("/plan.json?{query}")
    expect reply.body.contains(`"objects":[]`) and reply.text_at("dusk") == "2027-01-07T18:10:59Z"

    rows = csv.rows(ann.member.get("/plan.csv?{query}").body, ',')
    expect rows.size == 15 and rows.all(row => row.size == 11) and rows[14] == page.headings
  })
}

test "with trees up to the zenith, objects keep their classes and times, but are never in view" {
  with_server(() => {
    ann = observer_at(greenwich.replace(`"min_altitude":20`, `"min_altitude":90`), m42_and_m81)
    plan = ann.plan("2027-01-07")
    expect plan.cell("M42", "Rise") == "Thu 16:52" and plan.cell("M81", "Class") == "Circumpolar"
    expect plan.column("Viewing windows") == ["None", "None"]
    expect plan.column("Moon-free windows") == ["None", "None"]
    expect plan.column("Look at") == ["—", "—"]
  })
}

test "an object's two windows are sent in order" {
  with_server(() => {
    ann = sign_up("ann")
    query = plan_query(add_site(ann, low_trees), add_list(ann, hercules), "2026-12-10")
    reply = ann.get("/plan.json?{query}")
    expect reply.int_at("objects.0.windows.size") == 2
    expect reply.text_at("objects.0.windows.0.start") == reply.text_at("dusk")
    expect reply.text_at("objects.0.windows.1.end") == reply.text_at("dawn")
  })
}

test "the polar night begins with a dusk and ends with a dawn, and has neither in between" {
  with_server(() => {
    ann = sign_up("ann")
    (site, list) = (add_site(ann, north_pole), add_list(ann))
    for (date, has_dusk, has_dawn) in [
      ("2026-11-12", true, false),
      ("2026-12-21", false, false),
      ("2027-01-28", false, true),
    ] {
      reply = ann.get("/plan.json?{plan_query(site, list, date)}")
      expect reply.json_at("dusk")
        == if has_dusk { reply.json_at("darkness.start") } else { "null" }
      expect reply.json_at("dawn") == if has_dawn { reply.json_at("darkness.end") } else { "null" }
    }
  })
}

test "at the South Pole, whose clocks are half a day ahead, a plan is for the date that was asked" {
  with_server(() => {
    ann = sign_up("ann")
    site = add_site(
      ann,
      `{"name":"Pole","latitude":-90,"longitude":0,"elevation":2835,"min_altitude":0,`
        + `"time_zone":"Antarctica/South_Pole"}`,
    )

    page = ann.get("/plan?{plan_query(site, add_list(ann), "2027-06-21")}").body
    expect page.contains("night of Monday 21 June 2027")
    expect page.contains("<td>Mon 00:02 to Tue 00:02</td>")
  })
}

test "the date that Samoa skipped has the same night as the one before it" {
  with_server(() => {
    ann = observer_at(
      `{"name":"Apia","latitude":-13.83,"longitude":-171.76,"elevation":0,"min_altitude":20,`
        + `"time_zone":"Pacific/Apia"}`,
      m42_and_m81,
    )

    expect ann.sent("2011-12-29") == ann.sent("2011-12-30")
    for (night, dusk, dawn) in [
      ("2011-12-29", "Thu 21:17", "Sat 05:42 +14"),
      ("2011-12-30", "Thu 21:17", "Sat 05:42 +14"),
      ("2011-12-31", "Sat 21:17", "Sun 05:43"),
    ] {
      plan = ann.plan(night)
      expect plan.fact("Astronomical dusk") == dusk and plan.fact("Astronomical dawn") == dawn
    }
  })
}

test "a site with no time zone has its plans in UTC" {
  with_server(() => {
    ann = observer_at(
      `{"name":"Dome","latitude":-31.27,"longitude":149.06,"elevation":1165,"min_altitude":12.5}`,
      m42_and_m81,
    )

    expect ann.member.get("/sites/{ann.site}").body.contains(`"time_zone":"UTC"`)
    plan = ann.plan("2027-08-25")
    expect plan.fact("Position") == "31.2700° S, 149.0600° E"
    expect plan.fact("Minimum altitude") == "12.5°"
    expect plan.fact("Time zone") == "UTC (UTC unless marked)"
    expect plan.fact("Astronomical dusk") == "Wed 09:04"
    expect plan.fact("Astronomical dawn") == "Wed 19:07"
    expect plan.cell("M81", "Class") == "Never rises"
  })
}

test "a plan needs a real date in range, and the member's own site and list" {
  with_server(() => {
    (ann, bo) = (sign_up("ann"), sign_up("bo"))
    (site, list) = (add_site(ann), add_list(ann))
    for date in ["1900-01-01", "2200-12-31"] {
      expect ann.get("/plan.json?{plan_query(site, list, date)}").status() == 200
    }

    for date in ["2027-02-29", "1899-12-31", "2201-01-01", "tonight", ""] {
      expect ann.get("/plan.json?{plan_query(site, list, date)}").status() == 400
    }

    expect bo.get("/plan.json?{plan_query(site, add_list(bo))}").status() == 404
    expect bo.get("/plan.json?{plan_query(add_site(bo), list)}").status() == 404
  })
}

test "a member who asks for plans too fast is slowed down, and others aren't" {
  with_server(() => {
    (ann, bo) = (sign_up("ann"), sign_up("bo"))
    path = "/plan.json?{plan_query(add_site(ann), add_list(ann))}"
    statuses = List.filled_by(700, _ => ann.get(path).status())
    expect statuses[..600].all(status => status == 200) and statuses.has(429)
    expect bo.get("/plan.json?{plan_query(add_site(bo), add_list(bo))}").status() == 200
  })
}

test "a plan opens as a web page, in which names can't be markup" {
  with_server(() => {
    ann = sign_up("ann")
    site = add_site(ann, greenwich.replace("Greenwich", "</title><script>"))
    list = add_list(ann, showpieces.replace("M42", "<b>M42</b>"))
    reply = ann.get("/plan?{plan_query(site, list)}")
    expect reply.header("content-type") == "text/html; charset=utf-8"
    expect reply.body.contains("<dt>Astronomical dusk</dt><dd>Thu 18:11</dd>")
    expect reply.body.contains("<td>Circumpolar</td><td>—</td><td>Fri 02:48</td><td>—</td>")
    expect reply.body.contains("<td>&lt;b&gt;M42&lt;/b&gt;</td>")
    expect not reply.body.contains("<script>")
  })
}

table Place  | time_zone: Str       | longitude: F64 {
  london     | "Europe/London"      | -0.1
  dublin     | "Europe/Dublin"      | -6.3
  kathmandu  | "Asia/Kathmandu"     | 85.3
  auckland   | "Pacific/Auckland"   | 174.8
  honolulu   | "Pacific/Honolulu"   | -157.9
  samoa      | "Pacific/Apia"       | -171.8
  kiritimati | "Pacific/Kiritimati" | -157.4
  attu       | "America/Adak"       | 173.2
}

// Objects from all over the sky.
fn whole_sky() -> Text {
  var objects = List<CatalogObject>()
  for hours in 0..24 by 4 {
    for degrees in [-80, -45, -10, 20, 45, 80] {
      name = "At {hours}h {degrees}"
      objects.push(CatalogObject { name, ra_hours: F64(hours), dec_degrees: F64(degrees) })
    }
  }

  list_json("Whole sky", objects)
}

fn plan_in_every_form(
  member: TestClient,
  place: Place,
  latitude: F64,
  trees: Int,
  night: Str,
  elevation: Int = 0,
) -> SentPlan {
  site = json.object()
    .put("name", place.name)
    .put("time_zone", place.time_zone)
    .put("latitude", latitude)
    .put("longitude", place.longitude)
    .put("elevation", elevation)
    .put("min_altitude", trees)
    .finish()
  query = plan_query(add_site(member, site), add_list(member, whole_sky()), night)
  replies.read_every_form(member, query, clocks_of(place.time_zone))
}

type DrawnElevation = Int where -500 <= it <= 9000

test "the page, the sheet and the JSON agree, and keep the rules" (
  place: Place,
  north: DrawnLatitude,
  trees: DrawnAltitude,
  day_number: DrawnDay,
  elevation: DrawnElevation,
) {
  with_server(() => {
    night = "{time.Date.from_day_number(day_number)}"
    _ = plan_in_every_form(sign_up("ann"), place, hundredths(north), trees, night, elevation)
  })
}

test "every form agrees on objects with two windows, when clocks change and in the polar night" {
  with_server(() => {
    ann = sign_up("ann")
    for (place, latitude, night) in [
      (Place.london, 51.5, "2026-12-10"),
      (Place.london, 51.5, "2027-10-30"),
      (Place.dublin, 53.3, "1916-09-30"),
      (Place.auckland, -89.0, "2027-06-21"),
    ] {
      sent = plan_in_every_form(ann, place, latitude, 10, night)
      expect sent.objects.any(object => object.windows.size == 2)
    }
  })
}

test "in every form, dusk falls on the night's date by the site's calendar" {
  with_server(() => {
    ann = sign_up("ann")
    for place in Place.all {
      dusk = plan_in_every_form(ann, place, 10.0, 10, "2027-03-01").dusk else panic("it gets dark")
      clocks = clocks_of(place.time_zone)
      expect clocks.to_local(dusk.moment()).date == model.date("2027-03-01")
    }
  })
}
