import json
import tasks
import server/scenarios { TestClient, checkpoint, kill, start }
import ./scenes {
  add_list, add_site, greenwich, plan_query, showpieces, sign_up, with_moon_distance,
  with_moon_limit, with_server,
}

with scenarios

table Form | path: Str {
  page     | "/plan"
  sheet    | "/plan.csv"
  json     | "/plan.json"
}

// Asks for a plan, and returns it with whether the server had to compute it.
fn ask(member: TestClient, form: Form, query: Str) -> (Text, Bool) {
  since = checkpoint()
  reply = member.get("{form.path}?{query}")
  expect reply.status() == 200
  expect reply.header("cache-control").contains("no-store")  // so a browser keeps no copy either
  (reply.body, since.was_logged("compute plan"))
}

fn is_computed(member: TestClient, form: Form, query: Str) -> Bool { ask(member, form, query).1 }

test "a plan is computed once for each site, night and list" {
  form = each(Form.all)
  with_server(() => {
    ann = sign_up("ann")
    (site, list) = (add_site(ann), add_list(ann))
    (first, was_computed) = ask(ann, form, plan_query(site, list))
    expect was_computed
    expect ask(ann, form, plan_query(site, list)) == (first, false)

    expect is_computed(ann, form, plan_query(site, list, "2027-01-08"))
    expect is_computed(ann, form, plan_query(add_site(ann), list))
    expect is_computed(
      ann,
      form,
      plan_query(site, add_list(ann, showpieces.replace("5.5881", "6"))),
    )
  })
}

test "editing a site's position or minimum altitude discards all of its plans, and no others" {
  form = each(Form.all)
  (change, undo) = each(
    (`{"latitude":40}`, `{"latitude":51.4769}`),
    (`{"longitude":10}`, `{"longitude":-0.0005}`),
    (`{"elevation":3000}`, `{"elevation":46}`),
    (`{"min_altitude":25}`, `{"min_altitude":20}`),
  )

  with_server(() => {
    ann = sign_up("ann")
    (site, other_site, list) = (add_site(ann), add_site(ann), add_list(ann))
    queries = [plan_query(site, list), plan_query(site, list, "2027-02-01")]
    before = queries.map(query => ask(ann, form, query).0)
    _ = ask(ann, form, plan_query(other_site, list))

    expect ann.patch("/sites/{site}", change).status() == 200
    for i, query in queries {
      (after, was_computed) = ask(ann, form, query)
      expect was_computed and after != before[i]
    }

    // Putting the site back doesn't bring its old entries back.
    expect ann.patch("/sites/{site}", undo).status() == 200
    for i, query in queries { expect ask(ann, form, query) == (before[i], true) }

    expect not is_computed(ann, form, plan_query(other_site, list))
  })
}

test "a renamed site keeps its plans, which show the new name" {
  form = each(Form.all)
  with_server(() => {
    ann = sign_up("ann")
    (site, list) = (add_site(ann), add_list(ann))
    before = ask(ann, form, plan_query(site, list)).0
    expect ann.patch("/sites/{site}", `{"name":"Park"}`).status() == 200
    expect ask(ann, form, plan_query(site, list)) == (before.replace("Greenwich", "Park"), false)
  })
}

test "a cached plan isn't served once its list is replaced or its site is deleted" {
  with_server(() => {
    ann = sign_up("ann")
    (site, list) = (add_site(ann), add_list(ann))
    path = "/plan.json?{plan_query(site, list)}"
    expect ann.get(path).text_at("objects.2.class") == "never_rises"

    expect ann.put("/lists/{list}", showpieces.replace("-72.0814", "72.0814")).status() == 200
    expect ann.get(path).text_at("objects.2.class") == "circumpolar"

    expect ann.delete("/sites/{site}").status() == 204
    expect ann.get(path).status() == 404
  })
}

test "a cached plan isn't served in any form once its list is deleted" {
  with_server(() => {
    ann = sign_up("ann")
    list = add_list(ann)
    query = plan_query(add_site(ann), list)
    for form in Form.all { _ = ask(ann, form, query) }

    expect ann.delete("/lists/{list}").status() == 204
    for form in Form.all { expect ann.get("{form.path}?{query}").status() == 404 }
  })
}

test "plans that are asked for during an edit don't outlast it" {
  form = each(Form.all)
  with_server(() => {
    ann = sign_up("ann")
    (site, list) = (add_site(ann), add_list(ann))
    path = "{form.path}?{plan_query(site, list)}"
    replies = simulate(only: [], () => tasks.map_index(3, i => {
      if i == 1 {
        expect ann.patch("/sites/{site}", `{"latitude":-35}`).status() == 200
      }

      ann.get(path)
    }))

    expect replies.all(reply => reply.status() == 200)
    never_edited = add_site(ann, greenwich.replace("51.4769", "-35"))
    expect replies[1].body
      == ask(ann, form, plan_query(never_edited, list)).0.replace(never_edited, site)
    if form is :json {
      expect replies[1].text_at("objects.2.class") == "circumpolar"
    }

    expect ann.get(path).body == replies[1].body
  })
}

test "once either limit on the Moon is changed, no plan has the old one, even after a race" {
  (form, is_site_limit) = (each(Form.all), each(true, false))
  with_server(() => {
    ann = sign_up("ann")
    (site, list) = (add_site(ann), add_list(ann))
    query = plan_query(site, list, "2027-01-23")  // The Moon is 97% lit, and up in all of the dark.
    before = ask(ann, form, query).0

    (new_site, new_list) = if is_site_limit {
      (with_moon_limit("97"), copy showpieces)
    } else {
      (copy greenwich, with_moon_distance(showpieces, "M42", "30"))
    }

    replies = simulate(only: [], () => tasks.map_index(3, i => {
      if i == 1 {
        expect ann.patch("/sites/{site}", new_site).status() == 200
        expect ann.put("/lists/{list}", new_list).status() == 200
      }

      ann.get("{form.path}?{query}").body
    }))

    twin = plan_query(add_site(ann, new_site), add_list(ann, new_list), "2027-01-23")
    after = ask(ann, form, twin).0
      .replace(twin, query)
      .replace(twin.replace("&", "&amp;"), query.replace("&", "&amp;"))
    expect after != before and replies.all(body => body == before or body == after)
    expect replies[1] == after and ask(ann, form, query).0 == after

    expect ann.patch("/sites/{site}", with_moon_limit("0")).status() == 200
    expect ann.put("/lists/{list}", showpieces).status() == 200
    expect ask(ann, form, query).0 == before
  })
}

// Each field has just two values, so that a site often comes back to where it has been.
table Field        | first: Str            | second: Str      | discards_plans: Bool {
  latitude         | "51"                  | "-35"            | true
  longitude        | "-171"                | "-170"           | true
  elevation        | "0"                   | "4000"           | true
  min_altitude     | "0"                   | "30"             | true
  max_moon_percent | "0"                   | "100"            | true
  name             | `"Garden"`            | `"Park"`         | false
  time_zone        | `"Pacific/Pago_Pago"` | `"Pacific/Apia"` | false
}

fn Field.member(self, changed: Set<Field>) -> Text {
  "{json.quote(@name)}:{if changed.has(self) { @second } else { @first }}"
}

fn site_with(changed: Set<Field>) -> Text {
  "\{" + Field.all.map(field => field.member(changed)).join(",") + "}"
}

type Action = change(Field) | save_unchanged | view(Form) | crash
type Actions = List<Action> where it.size <= 16

test "whatever has been done to a site, its plan is that of a new site with the same fields" (
  actions: Actions,
) {
  with_server(() => {
    ann = sign_up("ann")
    var changed = Set<Field>()
    (site, list) = (add_site(ann, site_with(changed)), add_list(ann))

    // The two time zones are across the date line, so each has its own night in the cache.
    var cached_nights = Set<Bool>()
    for action in actions + Form.all.map(form => Action.view(form)) {
      match action {
        :change(field) => {
          if not changed.swap_remove(field) { changed.add(field) }
          expect ann.patch("/sites/{site}", "\{{field.member(changed)}}").status() == 200
          if field.discards_plans { cached_nights.clear() }
        }
        :save_unchanged => expect ann.patch("/sites/{site}", site_with(changed)).status() == 200
        :view(form) => {
          (body, was_computed) = ask(ann, form, plan_query(site, list))
          expect was_computed == not cached_nights.has(changed.has(:time_zone))
          cached_nights.add(changed.has(:time_zone))

          twin = add_site(ann, site_with(changed))
          expect ask(ann, form, plan_query(twin, list)) == (body.replace(site, twin), true)
        }
        :crash => {
          kill()
          start([])
          cached_nights.clear()
        }
      }
    }
  })
}
