import tasks
import server/scenarios { anonymous, kill, start, stored_rows }
import ./scenes { add_site, greenwich, sign_up, with_moon_limit, with_server }

with scenarios

test "a member registers a site, and it survives a crash" {
  with_server(() => {
    expect anonymous().post("/sites", greenwich).status() == 401

    ann = sign_up("ann")
    created = ann.post("/sites", greenwich)
    expect created.status() == 201
    expect created.body == `{"id":"` + created.text_at("id") + `",` + with_moon_limit("0")[1..]

    kill()
    start([])
    expect ann.get("/sites").json_at("sites") == "[{created.body}]"
  })
}

test "a site that can't be on Earth is refused, and the reply names the field" {
  with_server(() => {
    ann = sign_up("ann")
    for (field, good, bad) in [
      ("latitude", "51.4769", "90.001"),
      ("latitude", "51.4769", "-90.001"),
      ("longitude", "-0.0005", "180.001"),
      ("elevation", "46", "9001"),
      ("min_altitude", "20", "-1"),
      ("min_altitude", "20", "91"),
      ("time_zone", "Europe/London", "Mars/Olympus"),
      ("name", "Greenwich", " "),
      ("name", "Greenwich", `two\nlines`),
    ] {
      refused = ann.post("/sites", greenwich.replace(good, bad))
      expect refused.status() == 400 and refused.text_at("field") == field
    }

    expect ann.get("/sites").int_at("sites.size") == 0
  })
}

test "a site's name may have 200 bytes, and no more" {
  with_server(() => {
    (ann, longest) = (sign_up("ann"), "é".repeat(100))
    expect ann.post("/sites", greenwich.replace("Greenwich", longest)).status() == 201

    refused = ann.post("/sites", greenwich.replace("Greenwich", "{longest}x"))
    expect refused.status() == 400 and refused.text_at("field") == "name"
  })
}

test "an edit changes only the fields that it names, and a bad one changes nothing" {
  with_server(() => {
    ann = sign_up("ann")
    path = "/sites/{add_site(ann)}"
    expected = ann.get(path).body.replace(`"min_altitude":20`, `"min_altitude":35.5`)

    expect ann.patch(path, `{"min_altitude":35.5}`).body == expected
    expect ann.patch(path, `{"name":"Pole","latitude":91}`).status() == 400
    expect ann.get(path).body == expected
  })
}

test "two edits at once are both kept" {
  with_server(() => {
    ann = sign_up("ann")
    path = "/sites/{add_site(ann)}"
    edits = [`{"latitude":10}`, `{"min_altitude":30}`]
    statuses = simulate(only: [], () => tasks.map_index(2, i => ann.patch(path, edits[i]).status()))
    expect statuses == [200, 200]

    edited = ann.get(path)
    expect edited.int_at("latitude") == 10 and edited.int_at("min_altitude") == 30
  })
}

test "when two requests delete the same site, only one succeeds" {
  with_server(() => {
    ann = sign_up("ann")
    path = "/sites/{add_site(ann)}"
    statuses = simulate(only: [], () => tasks.map_index(2, _ => ann.delete(path).status()))
    expect statuses.has(204) and statuses.has(404)
    expect ann.get(path).status() == 404
    expect ann.patch(path, `{"latitude":10}`).status() == 404
  })
}

test "a site's limit on the Moon is a whole number from 0 to 100, and anything else changes nothing" {
  with_server(() => {
    ann = sign_up("ann")
    path = "/sites/{add_site(ann, with_moon_limit("41"))}"
    before = ann.get("/sites").body
    for bad in ["-1", "101", "12.5", `"10"`, "null", "true"] {
      for refused in [
        ann.post("/sites", with_moon_limit(bad)),
        ann.patch(path, `{"name":"Park","max_moon_percent":` + bad + "}"),
      ] {
        expect refused.status() == 400 and refused.text_at("field") == "max_moon_percent"
      }
    }

    expect ann.get("/sites").body == before
    for limit in [0, 100] {
      created = "/sites/{add_site(ann, with_moon_limit("{limit}"))}"
      expect ann.patch(path, `{"max_moon_percent":` + "{limit}}").status() == 200

      kill()
      start([])
      expect [path, created].all(site => ann.get(site).int_at("max_moon_percent") == limit)
    }
  })
}
