// Helpers for the tests that run the real server on a simulated network, disk and clock.
import server/scenarios { TestClient, anonymous, as_user }
import ./main

pub fn with_server(scene: fn()) { scenarios.run(main.main, scene) }

pub fn sign_up(name: Str) -> TestClient {
  as_user(name).with_login(anonymous().post("/join", "name={name}&password={name}+password", :form))
}

pub fn log_in(name: Str) -> TestClient {
  as_user(name)
    .with_login(anonymous().post("/login", "name={name}&password={name}+password", :form))
}

pub fn can_sign_in(name: Str) -> Bool {
  anonymous().post("/login", "name={name}&password={name}+password", :form).status() == 200
}

pub const greenwich = `{"name":"Greenwich","latitude":51.4769,"longitude":-0.0005,"elevation":46,"min_altitude":20,"time_zone":"Europe/London"}`

pub const low_trees = greenwich.replace(`"min_altitude":20`, `"min_altitude":10`)
pub const north_pole = greenwich.replace("51.4769", "90")

pub const siding_spring =
  `{"name":"Siding Spring","latitude":-31.27,"longitude":149.06,"elevation":1165,`
    + `"min_altitude":20,"time_zone":"Australia/Sydney"}`

// Greenwich, with this JSON as its `max_moon_percent`.
pub fn with_moon_limit(limit: Str) -> Text {
  greenwich.replace("}", `,"max_moon_percent":` + limit + "}")
}

// Returns the new site's id.
pub fn add_site(member: TestClient, site: Str = greenwich) -> Text {
  member.post("/sites", site).text_at("id")
}

// From Greenwich, the first rises and sets, the second is circumpolar, and the third never rises.
pub const showpieces = `{"name":"Showpieces","objects":[`
  + `{"name":"M42","ra_hours":5.5881,"dec_degrees":-5.3911},`
  + `{"name":"M81","ra_hours":9.9259,"dec_degrees":69.0653},`
  + `{"name":"47 Tucanae","ra_hours":0.4016,"dec_degrees":-72.0813}]}`

pub const favorites = `{"name":"Favorites","objects":[`
  + `{"name":"M42","ra_hours":5.5881,"dec_degrees":-5.3911},`
  + `{"name":"M81","ra_hours":9.9259,"dec_degrees":69.0653},`
  + `{"name":"M45","ra_hours":3.7833,"dec_degrees":24.1167},`
  + `{"name":"47 Tuc","ra_hours":0.4016,"dec_degrees":-72.0814}]}`

pub const m42_and_m81 = `{"name":"Two objects","objects":[`
  + `{"name":"M42","ra_hours":5.5881,"dec_degrees":-5.3911},`
  + `{"name":"M81","ra_hours":9.9259,"dec_degrees":69.0653}]}`

// On 10 December, M13 sinks behind Greenwich's low trees, and is back before dawn.
pub const hercules =
  `{"name":"Hercules","objects":[{"name":"M13","ra_hours":16.6949,"dec_degrees":36.4613}]}`

// The list, with this JSON as the `min_moon_distance` of the object that has this name.
pub fn with_moon_distance(list: Str, name: Str, limit: Str) -> Text {
  start = list.find_bytes(`"name":"` + name) else panic("that object is listed")
  close = start + list[start..].find_or_end('}')
  list[..close] + `,"min_moon_distance":` + limit + list[close..]
}

pub fn list_of(size: Size, name: Str = "Survey") -> Text {
  objects = List.filled(size, `{"name":"M42","ra_hours":5,"dec_degrees":-5}`)
  `{"name":"` + name + `","objects":[` + objects.join(",") + "]}"
}

// Returns the new list's id.
pub fn add_list(member: TestClient, list: Str = showpieces) -> Text {
  member.post("/lists", list).text_at("id")
}

pub fn plan_query(site: Str, list: Str, night: Str = "2027-01-07") -> Text {
  "site={site}&list={list}&night={night}"
}
