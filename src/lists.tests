import tasks
import server/scenarios { kill, start }
import ./scenes { add_list, list_of, showpieces, sign_up, with_moon_distance, with_server }

with scenarios

test "a member keeps a list, replaces it and deletes it" {
  with_server(() => {
    ann = sign_up("ann")
    id = add_list(ann)
    path = "/lists/{id}"

    kill()
    start([])
    expect ann.get(path).body == `{"id":"` + id + `",` + showpieces[1..]
    expect ann.get("/lists").int_at("lists.0.object_count") == 3

    expect ann.put(path, `{"name":"Nothing yet","objects":[]}`).status() == 200
    expect ann.get(path).text_at("name") == "Nothing yet"
    expect ann.get(path).int_at("objects.size") == 0

    expect ann.delete(path).status() == 204
    expect ann.get(path).status() == 404
    expect ann.put(path, showpieces).status() == 404
    expect ann.get("/lists").int_at("lists.size") == 0
  })
}

test "an object that can't be in the sky is refused, and the reply says which" {
  with_server(() => {
    ann = sign_up("ann")
    for (field, good, bad) in [
      ("objects[0].ra_hours", "5.5881", "24"),
      ("objects[0].ra_hours", "5.5881", "-0.1"),
      ("objects[1].dec_degrees", "69.0653", "90.1"),
      ("objects[2].dec_degrees", "-72.0814", "-90.1"),
      ("objects[1].name", "M81", ""),
    ] {
      refused = ann.post("/lists", showpieces.replace(good, bad))
      expect refused.status() == 400 and refused.text_at("field") == field
    }

    expect ann.get("/lists").int_at("lists.size") == 0
  })
}

test "an object's name may have 200 bytes, and no more" {
  with_server(() => {
    (ann, longest) = (sign_up("ann"), "é".repeat(100))
    expect ann.post("/lists", showpieces.replace("M42", longest)).status() == 201

    refused = ann.post("/lists", showpieces.replace("M42", "{longest}x"))
    expect refused.status() == 400 and refused.text_at("field") == "objects[0].name"
  })
}

test "a list of more than 10,000 objects is refused" {
  with_server(() => {
    refused = sign_up("ann").post("/lists", list_of(10_001))
    expect refused.status() == 400 and refused.text_at("field") == "objects"
  })
}

test "a member's lists hold at most 50,000 objects in all" {
  with_server(() => {
    ann = sign_up("ann")
    first = "/lists/{add_list(ann, list_of(10_000))}"
    for _ in 0..4 { expect ann.post("/lists", list_of(10_000)).status() == 201 }

    full = ann.get("/lists").body
    refused = ann.post("/lists", list_of(1))
    expect refused.status() == 409 and refused.text_at("message").contains("50,000")
    expect ann.get("/lists").body == full

    empty = "/lists/{add_list(ann, list_of(0))}"
    expect ann.put(empty, list_of(1, "Renamed")).status() == 409
    expect ann.get(empty).text_at("name") == "Survey" and ann.get(empty).int_at("objects.size") == 0

    // A list that's replaced counts at its new size only.
    expect ann.put(first, list_of(10_000).replace("M42", "M43")).status() == 200
    expect ann.put(first, list_of(9_999)).status() == 200
    expect ann.post("/lists", list_of(2)).status() == 409
    expect ann.post("/lists", list_of(1)).status() == 201

    expect sign_up("bob").post("/lists", list_of(10_000)).status() == 201
  })
}

test "of four lists that arrive at once, only the one that fits is kept" {
  with_server(() => {
    (ann, longest) = (sign_up("ann"), list_of(10_000))
    for _ in 0..4 { _ = add_list(ann, longest) }

    statuses =
      simulate(only: [], () => tasks.map_index(4, _ => ann.post("/lists", longest).status()))
    expect statuses.sorted() == [201, 409, 409, 409]
    expect ann.get("/lists").int_at("lists.size") == 5
  })
}

test "an object's limit on the Moon is a whole number from 0 to 180, or else it has none" {
  with_server(() => {
    ann = sign_up("ann")
    id = add_list(ann, with_moon_distance(showpieces, "M42", "null"))
    path = "/lists/{id}"
    for bad in ["-1", "181", "30.5", `"30"`, "true"] {
      list = with_moon_distance(showpieces, "M81", bad)
      for refused in [ann.post("/lists", list), ann.put(path, list)] {
        expect refused.status() == 400
        expect refused.text_at("field") == "objects[1].min_moon_distance"
      }
    }

    expect ann.get("/lists").int_at("lists.size") == 1
    expect ann.get(path).body == `{"id":"` + id + `",` + showpieces[1..]

    limited = with_moon_distance(with_moon_distance(showpieces, "M42", "0"), "M81", "180")
    expect ann.put(path, limited).status() == 200
    kill()
    start([])
    expect ann.get(path).body == `{"id":"` + id + `",` + limited[1..]
  })
}
