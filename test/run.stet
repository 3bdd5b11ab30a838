// A check of the built server, for what a simulation can't show: real sockets and files, speed and
// memory.
import exec
import json
import ./built_server { observer_with, start, stop }

const most_objects = 10_000

// The objects spiral from pole to pole, and each has the longest name, written all in escapes.
fn longest_list() -> Text {
  name = `"` + `\u00e9`.repeat(100) + `"`
  objects = List.filled_by(most_objects, i => {
    json.object()
      .put("name", "NAME")
      .put("ra_hours", F64(i % 240) / 10.0)
      .put("dec_degrees", F64(i) * 0.018 - 90.0)
      .put("min_moon_distance", 100 + i % 81)
      .finish()
      .replace(`"NAME"`, name)
  })

  `{"name":"Everything","objects":[` + objects.join(",") + "]}"
}

fn main() {
  var server = start()
  ann = observer_with(longest_list())
  plan = ann.fetch("plan.json", "2027-01-14")
  if plan.count(`"class"`) != most_objects { panic("the plan is missing objects") }
  if plan.count(`"look_at":"`) != plan.count(`"windows":[{`) { panic("a time to look is missing") }

  page = ann.fetch("plan", "2027-01-14")
  if page.count("<tr><td>") != most_objects { panic("the page is missing objects") }

  sheet = ann.fetch("plan.csv", "2027-01-14")
  if sheet.count("é".repeat(100)) != most_objects { panic("the sheet is missing objects") }

  // The site and the list are really on the disk, and a fresh plan is the same as the cached one.
  cached = ann.fetch("plan.json", "2027-01-14")
  _ = exec.stop(server, :kill, 0s)
  server = start()
  fresh = ann.fetch("plan.json", "2027-01-14")
  if cached != plan or fresh != plan { panic("the plan has changed") }

  stop(server)
}
