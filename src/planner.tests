import tasks
import server/scenarios { TestClient, checkpoint }
import ./scenes { add_list, add_site, plan_query, showpieces, sign_up, with_server }

with scenarios

// Asks for a plan, and returns it with whether the server had to compute it.
fn ask(member: TestClient, query: Str) -> (Text, Bool) {
  since = checkpoint()
  reply = member.get("/plan.json?{query}")
  expect reply.status() == 200
  (reply.body, since.was_logged("compute plan"))
}

fn is_computed(member: TestClient, query: Str) -> Bool { ask(member, query).1 }

test "a plan is computed once for each site, night and list" {
  with_server(() => {
    ann = sign_up("ann")
    (site, list) = (add_site(ann), add_list(ann))
    (first, was_computed) = ask(ann, plan_query(site, list))
    expect was_computed
    expect ask(ann, plan_query(site, list)) == (first, false)

    expect is_computed(ann, plan_query(site, list, "2027-01-08"))
    expect is_computed(ann, plan_query(add_site(ann), list))
    expect is_computed(ann, plan_query(site, add_list(ann, showpieces.replace("5.5881", "6"))))
  })
}

test "editing a site's position or minimum altitude discards all of its plans, and no others" {
  (change, undo) = each(
    (`{"latitude":40}`, `{"latitude":51.4769}`),
    (`{"longitude":10}`, `{"longitude":-0.0005}`),
    (`{"elevation":3000}`, `{"elevation":46}`),
    (`{"min_altitude":25}`, `{"min_altitude":20}`),
  )

  with_server(() => {
    ann = sign_up("ann")
    (site, other_site, list) = (add_site(ann), add_site(ann), add_list(ann))
    queries = [plan_query(site, list), plan_query(site, list, "2027-02-01")]
    before = queries.map(query => ask(ann, query).0)
    _ = ask(ann, plan_query(other_site, list))

    expect ann.patch("/sites/{site}", change).status() == 200
    for i, query in queries {
      (after, was_computed) = ask(ann, query)
      expect was_computed and after != before[i]
    }

    // Putting the site back doesn't bring its old entries back.
    expect ann.patch("/sites/{site}", undo).status() == 200
    for i, query in queries { expect ask(ann, query) == (before[i], true) }

    expect not is_computed(ann, plan_query(other_site, list))
  })
}

test "a renamed site keeps its plans, which show the new name" {
  with_server(() => {
    ann = sign_up("ann")
    (site, list) = (add_site(ann), add_list(ann))
    before = ask(ann, plan_query(site, list)).0
    expect ann.patch("/sites/{site}", `{"name":"Park"}`).status() == 200
    expect ask(ann, plan_query(site, list)) == (before.replace("Greenwich", "Park"), false)
  })
}

test "a cached plan isn't served once its list is replaced or its site is deleted" {
  with_server(() => {
    ann = sign_up("ann")
    (site, list) = (add_site(ann), add_list(ann))
    path = "/plan.json?{plan_query(site, list)}"
    expect ann.get(path).text_at("objects.2.class") == "never_rises"

    expect ann.put("/lists/{list}", showpieces.replace("-72.0813", "72.0813")).status() == 200
    expect ann.get(path).text_at("objects.2.class") == "circumpolar"

    expect ann.delete("/sites/{site}").status() == 204
    expect ann.get(path).status() == 404
  })
}

test "plans that are asked for during an edit don't outlast it" {
  with_server(() => {
    ann = sign_up("ann")
    (site, list) = (add_site(ann), add_list(ann))
    path = "/plan.json?{plan_query(site, list)}"
    replies = simulate(only: [], () => tasks.map_index(3, i => {
      if i == 1 {
        expect ann.patch("/sites/{site}", `{"latitude":-35}`).status() == 200
      }

      ann.get(path)
    }))

    expect replies.all(reply => reply.status() == 200)
    expect replies[1].text_at("objects.2.class") == "circumpolar"
    expect ann.get(path).body == replies[1].body
  })
}
