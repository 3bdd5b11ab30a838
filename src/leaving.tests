// Leaving the club: that it takes the password, and that nothing is kept. The claims on
// leaving begin at the top of main.stet.
import json
import server/scenarios {
  Reply, TestClient, becomes_true, count_files_containing, day, kill, move_clock, start,
  stored_rows, wait,
}
import ./scenes {
  add_list, add_site, add_site_once, can_sign_in, greenwich, log_in, showpieces, sign_up,
  with_server,
}

with scenarios

test "a member who leaves has nothing kept, in a stored response or after a day on the disk" {
  with_server(() => {
    (ann, bo) = (sign_up("ann"), sign_up("bo"))
    expect add_site_once(ann, 0).status() == 201 and count_files_containing("Greenwich") > 0
    list = add_list(bo)

    expect ann.call("DELETE", "/me", `{"password":"ann password"}`).status() == 204
    expect becomes_true(1m, () => not stored_rows().any(row => row.value.contains("Greenwich")))
    expect sign_up("ann").get("/sites").int_at("sites.size") == 0
    wait(day)
    expect count_files_containing("Greenwich") == 0
    expect bo.get("/lists/{list}").status() == 200
  })
}

test "an old session needs the password to delete the account, and its rows go with it" {
  with_server(() => {
    ann = sign_up("ann")
    _ = (ann.post("/sites", greenwich), ann.post("/lists", showpieces))
    wait(day)
    expect ann.delete("/me").status() == 403
    expect ann.call("DELETE", "/me", `{"password":"ann password"}`).status() == 204
    expect becomes_true(
      1m,
      () => stored_rows("sites").is_empty() and stored_rows("lists").is_empty(),
    )
  })
}

test "a member who has only just joined needs their password to leave" {
  with_server(() => {
    ann = sign_up("ann")
    site = add_site(ann)

    expect ann.call("DELETE", "/me", `{"password":"not the password"}`).status() == 403
    expect ann.delete("/me").status() == 403
    expect ann.get("/sites/{site}").status() == 200

    expect ann.call("DELETE", "/me", `{"password":"ann password"}`).status() == 204
    expect not can_sign_in("ann")
  })
}

test "confirming doesn't stand in for the password" {
  with_server(() => {
    ann = sign_up("ann")
    _ = (add_site(ann), add_site(ann))
    sites = ann.get("/sites").body

    for body in [`{"confirm":"yes"}`, `{"confirm":"yes","password":"not the password"}`] {
      expect ann.call("DELETE", "/me", body).status() == 403
      wait(1m)  // A removed member's rows would have gone by now.
      expect can_sign_in("ann") and ann.get("/sites").body == sites
    }

    expect ann.call("DELETE", "/me", `{"password":"ann password"}`).status() == 204
    expect not can_sign_in("ann")
  })
}

type Seconds = Int where -3600 <= it <= 3600
type Event = sign_in_again | clock_moves(Seconds) | crash
type Events = List<Event> where it.size <= 4
type Guess = nothing_sent | anothers_password | other(Text)

fn Guess.body(self) -> Text {
  match self {
    :nothing_sent => "\{}"
    :anothers_password => `{"password":"bo password"}`
    :other(text) => json.object().put("password", text).finish()
  }
}

test "whatever came before, only a member's own password deletes their account" (
  events: Events,
  guess: Guess,
) {
  if guess == :other("ann password") { return }

  with_server(() => {
    var ann = sign_up("ann")
    (_, site) = (sign_up("bo"), add_site(ann))
    for event in events {
      match event {
        :sign_in_again => ann = log_in("ann")
        :clock_moves(seconds) => move_clock(Duration.from_seconds(seconds))
        :crash => {
          kill()
          start([])
        }
      }
    }

    expect ann.call("DELETE", "/me", guess.body()).status() == 403
    expect ann.get("/sites/{site}").status() == 200
    expect ann.call("DELETE", "/me", `{"password":"ann password"}`).status() == 204
  })
}

type Place = in_json | in_form | in_query | in_headers

// A drawn name would seldom be one that a shortcut looks for, so these are all sent at once.
const shortcuts: List<Text> = ["confirm", "confirmed", "force", "sure", "name", "code", "admin"]

fn try_to_leave(member: TestClient, value: Str, place: Place) -> Reply {
  pairs = shortcuts.map(name => "{name}={value}").join("&")
  match place {
    :in_json => {
      var fields = json.object()
      for name in shortcuts { fields = fields.put(name, value) }
      member.call("DELETE", "/me", fields.finish())
    }
    :in_form => member.call("DELETE", "/me", pairs, :form)
    :in_query => member.delete("/me?{pairs}")
    :in_headers => {
      var client = member
      for name in shortcuts { client = client.with_header("x-{name}", value) }
      client.delete("/me")
    }
  }
}

test "no other field or header lets a member leave without their password" {
  (value, place) = (each("yes", "true", "1", "ann", ""), each(Place.all))
  with_server(() => {
    ann = sign_up("ann")
    _ = (add_site(ann), add_list(ann))
    (sites, lists) = (ann.get("/sites").body, ann.get("/lists").body)

    expect try_to_leave(ann, value, place).status() == 403
    wait(1m)  // A removed member's rows would have gone by now.
    expect can_sign_in("ann")
    expect ann.get("/sites").body == sites and ann.get("/lists").body == lists
  })
}
