// A check of the built server, for what a simulation can't show: real sockets and files, speed and
// memory. It runs in an empty folder, with the program's path in PROGRAM, a free port in PORT, and
// its address in URL.
import exec
import json { Json }
import settings
import web

data Login is Json { name: Text, password: Text }
data Saved is Json { id: Text }

const greenwich =
  `{"name":"Greenwich","latitude":51.4769,"longitude":0,"elevation":46,"min_altitude":20}`

const most_objects = 10_000

// The objects spiral from pole to pole, and each has the longest name, written all in escapes.
fn longest_list() -> Text {
  name = `"` + `\u00e9`.repeat(100) + `"`
  objects = List.filled_by(most_objects, i => {
    json.object()
      .put("name", "NAME")
      .put("ra_hours", F64(i % 240) / 10.0)
      .put("dec_degrees", F64(i) * 0.018 - 90.0)
      .put("min_moon_distance", 100 + i % 81)
      .finish()
      .replace(`"NAME"`, name)
  })

  `{"name":"Everything","objects":[` + objects.join(",") + "]}"
}

// Starts the server, and waits until it says that it's ready.
fn start() -> exec.Child {
  program = settings.program("PROGRAM") else panic("PROGRAM isn't set")
  options = exec.Start { output: :pipe, error: :inherit, overrides: exec.any_environment() }
  :started(server) = exec.start(program, options) else panic("the server didn't start")
  if Exec.stream(server, :output)?.next() is none { panic("the server didn't start") }
  server
}

fn main() {
  url = settings.url("URL") else panic("URL isn't set")
  var api = web.Client { site: web.site(url) }, server = start()
  login = Login { name: "ann", password: "a long password" }
  joined = api.post("/join", :json(json.encode(login)))
  cookie = joined.header("set-cookie") else panic("joining sets a cookie")
  api.auth = web.header_from_secret("cookie", copy cookie.cut(';').0, url)

  site = api.post_json<Saved>("/sites", greenwich).id
  list = api.post_json<Saved>("/lists", longest_list()).id
  plan = api.get("/plan.json?site={site}&list={list}&night=2027-01-14").text()
  if plan.count(`"class"`) != most_objects { panic("the plan is missing objects") }
  if plan.count(`"look_at":"`) != plan.count(`"windows":[{`) { panic("a time to look is missing") }

  page = api.get("/plan?site={site}&list={list}&night=2027-01-14").text()
  if page.count("<tr><td>") != most_objects { panic("the page is missing objects") }

  sheet = api.get("/plan.csv?site={site}&list={list}&night=2027-01-14").text()
  if sheet.count("é".repeat(100)) != most_objects { panic("the sheet is missing objects") }

  // The site and the list are really on the disk, and a fresh plan is the same as the cached one.
  cached = api.get("/plan.json?site={site}&list={list}&night=2027-01-14").text()
  _ = exec.stop(server, :kill, 0s)
  server = start()
  fresh = api.get("/plan.json?site={site}&list={list}&night=2027-01-14").text()
  if cached != plan or fresh != plan { panic("the plan has changed") }

  if exec.stop(server, :term, 10s) is not :exited(0) { panic("the server didn't stop cleanly") }
}
