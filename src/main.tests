// Tests of the whole server: what survives a fault, and what members can learn of each other.
import tasks
import server/access_test { Customer }
import server/request_search
import server/scenarios { Reply, TestClient, anonymous }
import server/two_worlds
import ./scenes {
  add_list, add_site, add_site_once, greenwich, log_in, plan_query, showpieces, sign_up,
  with_server,
}

test "anyone may ask whether the server is up" with scenarios {
  with_server(() => {
    reply = anonymous().get("/healthz")
    expect reply.status() == 200 and reply.body == "ok"
  })
}

test "whatever fails, an acknowledged site is kept and a retry doesn't save it twice"
    with scenarios {
  with_server(() => {
    ann = sign_up("ann")
    replies = simulate(() => tasks.map_index(3, i => add_site_once(ann, i)))

    // A call that was cut off has no status, so this matches on how it ended.
    saved = ann.get("/sites")
    for reply in replies {
      if reply.end is :status(201) { expect saved.contains(reply.text_at("id")) }
    }

    // A client that got no reply can't tell if its site was saved, so it tries again.
    retries = tasks.map_index(3, i => add_site_once(ann, i))
    expect retries.all(reply => reply.status() == 201)
    expect ann.get("/sites").int_at("sites.size") == 3
  })
}

// The next three tests find each route by themselves. If one of them can't make a request work,
// send that route one here.
fn set_up_customer(name: Str) -> Customer {
  _ = sign_up(name).call("DELETE", "/me", "password={name}+password", :form)
  (owner, spare) = (sign_up(name), log_in(name))
  site = add_site(owner, greenwich.replace("Greenwich", "{name}'s garden"))
  list = add_list(owner, showpieces.replace("Showpieces", "{name}'s favorites"))
  for path in ["/plan", "/plan.csv", "/plan.json"] {
    _ = owner.get("{path}?{plan_query(site, list)}")
  }

  Customer { people: [owner], leavers: [(spare, spare.new_request("POST", "/logout", ""))] }
}

test "each route keeps members apart" with scenarios {
  set_time_limit(5m)
  access_test.run(with_server, set_up_customer)
}

// This fails if a generated request breaks a rule in state.stet, causes a panic or gets a 500.
test "no sequence of requests breaks a rule" (seed: request_search.Seed) with scenarios {
  request_search.run(with_server, seed, set_up_customer)
}

// The next test tries every word of its scene in each of a plan's three inputs, so these have few.
fn add_site_and_list(member: TestClient) -> Reply {
  _ = add_site(member, `{"name":"ann","latitude":0,"longitude":0,"elevation":0,"min_altitude":0}`)
  member.post("/lists", `{"name":"ann","objects":[]}`)
}

// This runs in two worlds, and Ann adds them in only one. Then Bo and a guest try every route,
// and the test fails if they're sent anything different.
test "nobody else can tell that Ann has a site or a list" with scenarios {
  set_time_limit(5m)
  two_worlds.run(with_server, worlds => {
    (ann, bo) = (sign_up("ann"), sign_up("bo"))
    list = add_site_and_list(bo).text_at("id")
    _ = bo.put("/lists/{list}", `{"name":"ann","objects":[]}`)  // The test can't make this one up.
    _ = worlds.secretly(owner: ann, outsiders: [bo, anonymous()], () => add_site_and_list(ann))
  })
}
