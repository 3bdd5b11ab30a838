// Checks that one member can't use up a small server's memory.
import exec
import json
import web
import ./built_server { join, observer_with, start, stop }

// Has 10,000 objects, whose names each take this many bytes.
fn long_list(name_size: Size) -> Text {
  objects = List.filled_by(10_000, i => {
    json.object()
      .put("name", "{i}".pad_start(name_size, 'x'))
      .put("ra_hours", F64(i % 240) / 10.0)
      .put("dec_degrees", F64(i) * 0.018 - 90.0)
      .finish()
  })

  `{"name":"Everything","objects":[` + objects.join(",") + "]}"
}

fn main() {
  server = start([exec.EnvVar { name: "STET_MEMORY", value: "256M" }])
  ann = observer_with(long_list(8))

  (eve, longest) = (join("eve"), long_list(200))
  for i in 0..100 {
    status = eve.send("/lists", web.Request { method: "POST", body: :json(longest) }).status()
    if status != some(if i < 5 { 201 } else { 409 }) {
      panic("Eve's list {i + 1} got {status else 0}")
    }
  }

  // Each of these fails unless it gets a 2xx.
  _ = ann.fetch("plan", "2027-01-07")
  _ = ann.fetch("plan.csv", "2027-01-07")
  _ = ann.fetch("plan.json", "2027-01-07")

  // Each has a night of its own, so none is cached, and on each the Moon sets in the dark.
  for (form, night) in [
    ("plan", "2027-01-14"),
    ("plan.csv", "2027-01-15"),
    ("plan.json", "2027-01-16"),
  ] {
    started = Clock.monotonic()
    _ = ann.fetch(form, night)
    took = Clock.monotonic() - started
    if took >= 1s { panic("/{form} took {took}") }
  }

  _ = join("bob")

  stop(server)
}
