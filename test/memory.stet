// Checks that one member can't use up a small server's memory. It runs in an empty folder, with the
// program's path in PROGRAM, a free port in PORT, and its address in URL.
import exec
import json { Json }
import settings
import web

data Login is Json { name: Text, password: Text }
data Saved is Json { id: Text }

const greenwich =
  `{"name":"Greenwich","latitude":51.4769,"longitude":0,"elevation":46,"min_altitude":20}`

// Has 10,000 objects, whose names each take this many bytes.
fn long_list(name_size: Size) -> Text {
  objects = List.filled_by(10_000, i => {
    json.object()
      .put("name", "{i}".pad_start(name_size, 'x'))
      .put("ra_hours", F64(i % 240) / 10.0)
      .put("dec_degrees", F64(i) * 0.018 - 90.0)
      .finish()
  })

  `{"name":"Everything","objects":[` + objects.join(",") + "]}"
}

// Starts the server, and waits until it says that it's ready.
fn start() -> exec.Child {
  program = settings.program("PROGRAM") else panic("PROGRAM isn't set")
  options = exec.Start {
    output: :pipe,
    error: :inherit,
    settings: [exec.EnvVar { name: "STET_MEMORY", value: "256M" }],
    overrides: exec.any_environment(),
  }

  :started(server) = exec.start(program, options) else panic("the server didn't start")
  if Exec.stream(server, :output)?.next() is none { panic("the server didn't start") }
  server
}

// Returns a client that's signed in as a new member.
fn join(name: Str) -> web.Client {
  url = settings.url("URL") else panic("URL isn't set")
  var api = web.Client { site: web.site(url) }
  joined = api.post("/join", :json(json.encode(Login { name, password: "a long password" })))
  cookie = joined.header("set-cookie") else panic("joining sets a cookie")
  api.auth = web.header_from_secret("cookie", copy cookie.cut(';').0, url)
  api
}

fn main() {
  server = start()
  ann = join("ann")
  site = ann.post_json<Saved>("/sites", greenwich).id
  list = ann.post_json<Saved>("/lists", long_list(8)).id

  (eve, longest) = (join("eve"), long_list(200))
  for i in 0..100 {
    status = eve.send("/lists", web.Request { method: "POST", body: :json(longest) }).status()
    if status != some(if i < 5 { 201 } else { 409 }) {
      panic("Eve's list {i + 1} got {status else 0}")
    }
  }

  // Each of these fails unless it gets a 2xx.
  _ = ann.get("/plan?site={site}&list={list}&night=2027-01-07")
  _ = ann.get("/plan.csv?site={site}&list={list}&night=2027-01-07")
  _ = ann.get("/plan.json?site={site}&list={list}&night=2027-01-07")

  // Each has a night of its own, so none is cached, and on each the Moon sets in the dark.
  for (path, night) in [
    ("plan", "2027-01-14"),
    ("plan.csv", "2027-01-15"),
    ("plan.json", "2027-01-16"),
  ] {
    started = Clock.monotonic()
    _ = ann.get("/{path}?site={site}&list={list}&night={night}")
    took = Clock.monotonic() - started
    if took >= 1s { panic("/{path} took {took}") }
  }

  _ = join("bob")

  if exec.stop(server, :term, 10s) is not :exited(0) { panic("the server didn't stop cleanly") }
}
