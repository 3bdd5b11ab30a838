// Helpers for the tests that run the real server on a simulated network, disk and clock.
import json
import server/scenarios { Reply, TestClient, anonymous, as_user }
import ./catalog { CatalogObject }
import ./fixtures { m13, m42, m45, m81, tuc_47 }
import ./main

pub fn with_server(scene: fn()) { scenarios.run(main.main, scene) }

pub fn sign_up(name: Str) -> TestClient {
  as_user(name).with_login(anonymous().post("/join", "name={name}&password={name}+password", :form))
}

pub fn log_in(name: Str) -> TestClient {
  as_user(name)
    .with_login(anonymous().post("/login", "name={name}&password={name}+password", :form))
}

pub fn can_sign_in(name: Str) -> Bool {
  anonymous().post("/login", "name={name}&password={name}+password", :form).status() == 200
}

pub const greenwich = `{"name":"Greenwich","latitude":51.4769,"longitude":-0.0005,"elevation":46,"min_altitude":20,"time_zone":"Europe/London"}`

pub const low_trees = greenwich.replace(`"min_altitude":20`, `"min_altitude":10`)
pub const north_pole = greenwich.replace("51.4769", "90")

pub const siding_spring =
  `{"name":"Siding Spring","latitude":-31.27,"longitude":149.06,"elevation":1165,`
    + `"min_altitude":20,"time_zone":"Australia/Sydney"}`

// Greenwich, with this JSON as its `max_moon_percent`.
pub fn with_moon_limit(limit: Str) -> Text {
  greenwich.replace("}", `,"max_moon_percent":` + limit + "}")
}

// Returns the new site's id.
pub fn add_site(member: TestClient, site: Str = greenwich) -> Text {
  member.post("/sites", site).text_at("id")
}

// Asking again with the same `i` is a retry.
pub fn add_site_once(client: TestClient, i: Int) -> Reply {
  client.with_header("idempotency-key", "key-{i}").post("/sites", greenwich)
}

// This names the fields for itself, so that the tests notice if the program renames one.
pub fn list_json(name: Str, objects: [CatalogObject]) -> Text {
  items = objects.map(object => {
    json.object()
      .put("name", object.name)
      .put("ra_hours", object.ra_hours)
      .put("dec_degrees", object.dec_degrees)
      .finish()
  })

  `{"name":` + json.quote(name) + `,"objects":[` + items.join(",") + "]}"
}

// From Greenwich, the first rises and sets, the second is circumpolar, and the third never rises.
pub const showpieces = list_json("Showpieces", [m42, m81, tuc_47])

pub const favorites = list_json("Favorites", [m42, m81, m45, tuc_47])

// On 10 December, M13 sinks behind Greenwich's low trees, and is back before dawn.
pub const hercules = list_json("Hercules", [m13])

// The list, with this JSON as the `min_moon_distance` of the object that has this name.
pub fn with_moon_distance(list: Str, name: Str, limit: Str) -> Text {
  start = list.find_bytes(`"name":"` + name) else panic("that object is listed")
  close = start + list[start..].find_or_end('}')
  list[..close] + `,"min_moon_distance":` + limit + list[close..]
}

pub fn list_of(size: Size, name: Str = "Survey") -> Text { list_json(name, List.filled(size, m42)) }

// Returns the new list's id.
pub fn add_list(member: TestClient, list: Str = showpieces) -> Text {
  member.post("/lists", list).text_at("id")
}

pub fn plan_query(site: Str, list: Str, night: Str = "2027-01-07") -> Text {
  "site={site}&list={list}&night={night}"
}
