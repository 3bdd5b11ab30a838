// What the scripts in this folder share. Each runs in an empty folder, with the program's path in
// PROGRAM, a free port in PORT, and its address in URL.
import exec
import json { Json }
import settings
import web

data Login is Json { name: Text, password: Text }
data Saved is Json { id: Text }

const greenwich =
  `{"name":"Greenwich","latitude":51.4769,"longitude":0,"elevation":46,"min_altitude":20}`

// Starts the server, and waits until it says that it's ready.
pub fn start(take variables: List<exec.EnvVar> = []) -> exec.Child {
  program = settings.program("PROGRAM") else panic("PROGRAM isn't set")
  options = exec.Start {
    output: :pipe,
    error: :inherit,
    settings: variables,
    overrides: exec.any_environment(),
  }

  :started(server) = exec.start(program, options) else panic("the server didn't start")
  if Exec.stream(server, :output)?.next() is none { panic("the server didn't start") }
  server
}

pub fn stop(take server: exec.Child) {
  if exec.stop(server, :term, 10s) is not :exited(0) { panic("the server didn't stop cleanly") }
}

// Returns a client that's signed in as a new member.
pub fn join(name: Str) -> web.Client {
  url = settings.url("URL") else panic("URL isn't set")
  var api = web.Client { site: web.site(url) }
  joined = api.post("/join", :json(json.encode(Login { name, password: "a long password" })))
  cookie = joined.header("set-cookie") else panic("joining sets a cookie")
  api.auth = web.header_from_secret("cookie", copy cookie.cut(';').0, url)
  api
}

// A member with one site, at Greenwich, and one list.
pub type Observer { member: web.Client, site: Text, list: Text }

pub fn observer_with(list: Str) -> Observer {
  member = join("ann")
  Observer {
    site: member.post_json<Saved>("/sites", greenwich).id,
    list: member.post_json<Saved>("/lists", list).id,
    member,
  }
}

// `form` is "plan", "plan.csv" or "plan.json". This fails unless it gets a 2xx.
pub fn Observer.fetch(self, form: Str, night: Str) -> Text {
  @member.get("/{form}?site={@site}&list={@list}&night={night}").text()
}
