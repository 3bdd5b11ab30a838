// Tests of the whole server: what survives a fault, and what members can learn of each other.
import tasks
import server/access_test { Customer }
import server/request_search
import server/scenarios { Reply, TestClient, anonymous, becomes_true, day, stored_rows, wait }
import server/two_worlds
import ./scenes { greenwich, log_in, showpieces, sign_up, with_server }

fn add_site_once(client: TestClient, i: Int) -> Reply {
  client.with_header("idempotency-key", "key-{i}").post("/sites", greenwich)
}

test "whatever fails, an acknowledged site is kept and a retry doesn't save it twice"
    with scenarios {
  with_server(() => {
    ann = sign_up("ann")
    replies = simulate(() => tasks.map_index(3, i => add_site_once(ann, i)))

    // A call that was cut off has no status, so this matches on how it ended.
    saved = ann.get("/sites")
    for reply in replies {
      if reply.end is :status(201) { expect saved.contains(reply.text_at("id")) }
    }

    // A client that got no reply can't tell if its site was saved, so it tries again.
    retries = tasks.map_index(3, i => add_site_once(ann, i))
    expect retries.all(reply => reply.status() == 201)
    expect ann.get("/sites").int_at("sites.size") == 3
  })
}

// The next three tests find each route by themselves. If one of them can't make a request work,
// send that route one here.
fn set_up_customer(name: Str) -> Customer {
  (owner, spare) = (sign_up(name), log_in(name))
  _ = owner.post("/sites", greenwich.replace("Greenwich", "{name}'s garden"))
  _ = owner.post("/lists", showpieces.replace("Showpieces", "{name}'s favorites"))
  Customer { people: [owner], leavers: [(spare, spare.new_request("POST", "/logout", ""))] }
}

test "each route keeps members apart" with scenarios {
  set_time_limit(5m)
  access_test.run(with_server, set_up_customer)
}

// This fails if a generated request breaks a rule in state.stet, causes a panic or gets a 500.
test "no sequence of requests breaks a rule" (seed: request_search.Seed) with scenarios {
  request_search.run(with_server, seed, set_up_customer)
}

// This runs in two worlds, and Ann adds them in only one. Then Bo and a guest try every route,
// and the test fails if they're sent anything different.
test "nobody else can tell that Ann has a site or a list" with scenarios {
  two_worlds.run(with_server, worlds => {
    (ann, bo) = (set_up_customer("ann").people[0], set_up_customer("bo").people[0])
    _ = worlds.secretly(owner: ann, outsiders: [bo, anonymous()], () => {
      _ = ann.post("/sites", greenwich)
      ann.post("/lists", showpieces)
    })
  })
}

test "an old session needs the password to delete the account, and its rows go with it"
    with scenarios {
  with_server(() => {
    ann = sign_up("ann")
    _ = (ann.post("/sites", greenwich), ann.post("/lists", showpieces))
    wait(day)
    expect ann.delete("/me").status() == 403
    expect ann.call("DELETE", "/me", `{"password":"ann password"}`).status() == 204
    expect becomes_true(
      1m,
      () => stored_rows("sites").is_empty() and stored_rows("lists").is_empty(),
    )
  })
}
