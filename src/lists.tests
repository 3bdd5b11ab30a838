import server/scenarios { kill, start }
import ./scenes { add_list, showpieces, sign_up, with_server }

with scenarios

test "a member keeps a list, replaces it and deletes it" {
  with_server(() => {
    ann = sign_up("ann")
    id = add_list(ann)
    path = "/lists/{id}"

    kill()
    start([])
    expect ann.get(path).body == `{"id":"` + id + `",` + showpieces[1..]
    expect ann.get("/lists").int_at("lists.0.object_count") == 3

    expect ann.put(path, `{"name":"Nothing yet","objects":[]}`).status() == 200
    expect ann.get(path).text_at("name") == "Nothing yet"
    expect ann.get(path).int_at("objects.size") == 0

    expect ann.delete(path).status() == 204
    expect ann.get(path).status() == 404
    expect ann.put(path, showpieces).status() == 404
    expect ann.get("/lists").int_at("lists.size") == 0
  })
}

test "an object that can't be in the sky is refused, and the reply says which" {
  with_server(() => {
    ann = sign_up("ann")
    for (field, good, bad) in [
      ("objects[0].ra_hours", "5.5881", "24"),
      ("objects[0].ra_hours", "5.5881", "-0.1"),
      ("objects[1].dec_degrees", "69.0653", "90.1"),
      ("objects[2].dec_degrees", "-72.0813", "-90.1"),
      ("objects[1].name", "M81", ""),
    ] {
      refused = ann.post("/lists", showpieces.replace(good, bad))
      expect refused.status() == 400 and refused.text_at("field") == field
    }

    expect ann.get("/lists").int_at("lists.size") == 0
  })
}
