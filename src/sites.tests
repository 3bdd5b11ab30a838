import server/scenarios { anonymous, kill, start, stored_rows }
import ./scenes { greenwich, sign_up, with_server }

with scenarios

test "a member registers a site, and it survives a crash" {
  with_server(() => {
    expect anonymous().post("/sites", greenwich).status() == 401

    ann = sign_up("ann")
    created = ann.post("/sites", greenwich)
    expect created.status() == 201
    expect created.body == `{"id":"` + created.text_at("id") + `",` + greenwich[1..]

    kill()
    start([])
    expect ann.get("/sites").json_at("sites") == "[{created.body}]"
  })
}

test "a site that can't be on Earth is refused, and the reply names the field" {
  with_server(() => {
    ann = sign_up("ann")
    for (field, good, bad) in [
      ("latitude", "51.4769", "90.001"),
      ("latitude", "51.4769", "-90.001"),
      ("longitude", "-0.0005", "180.001"),
      ("elevation", "46", "9001"),
      ("min_altitude", "20", "-1"),
      ("min_altitude", "20", "91"),
      ("time_zone", "Europe/London", "Mars/Olympus"),
      ("name", "Greenwich", " "),
      ("name", "Greenwich", `two\nlines`),
    ] {
      refused = ann.post("/sites", greenwich.replace(good, bad))
      expect refused.status() == 400 and refused.text_at("field") == field
    }

    expect ann.get("/sites").int_at("sites.size") == 0
  })
}
