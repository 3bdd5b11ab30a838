// A check of the built server, for what a simulation can't show: real sockets and files, speed and
// memory. It runs in an empty folder, with the program's path in PROGRAM, a free port in PORT, and
// its address in URL.
import exec
import json { Json }
import settings
import web

data Login is Json { name: Text, password: Text }
data Saved is Json { id: Text }

const greenwich =
  `{"name":"Greenwich","latitude":51.4769,"longitude":0,"elevation":46,"min_altitude":20}`

// Starts the server, and waits until it says that it's ready.
fn start() -> exec.Child {
  program = settings.program("PROGRAM") else panic("PROGRAM isn't set")
  options = exec.Start { output: :pipe, error: :inherit, overrides: exec.any_environment() }
  :started(server) = exec.start(program, options) else panic("the server didn't start")
  if Exec.stream(server, :output)?.next() is none { panic("the server didn't start") }
  server
}

fn main() {
  url = settings.url("URL") else panic("URL isn't set")
  var api = web.Client { site: web.site(url) }, server = start()
  login = Login { name: "ann", password: "a long password" }
  joined = api.post("/join", :json(json.encode(login)))
  cookie = joined.header("set-cookie") else panic("joining sets a cookie")
  api.auth = web.header_from_secret("cookie", copy cookie.cut(';').0, url)
  _ = api.post_json<Saved>("/sites", greenwich)

  if exec.stop(server, :term, 10s) is not :exited(0) { panic("the server didn't stop cleanly") }
}
