import json
import server/scenarios { kill, move_clock, start, wait }
import ./scenes { add_site, can_sign_in, sign_up, with_server }

with scenarios

test "a member who has only just joined needs their password to leave" {
  with_server(() => {
    ann = sign_up("ann")
    site = add_site(ann)

    expect ann.call("DELETE", "/me", `{"password":"not the password"}`).status() == 403
    expect ann.delete("/me").status() == 403
    expect ann.get("/sites/{site}").status() == 200

    expect ann.call("DELETE", "/me", `{"password":"ann password"}`).status() == 204
    expect not can_sign_in("ann")
  })
}

test "confirming doesn't stand in for the password" {
  with_server(() => {
    ann = sign_up("ann")
    _ = (add_site(ann), add_site(ann))
    sites = ann.get("/sites").body

    for body in [`{"confirm":"yes"}`, `{"confirm":"yes","password":"not the password"}`] {
      expect ann.call("DELETE", "/me", body).status() == 403
      wait(1m)  // A removed member's rows would have gone by now.
      expect can_sign_in("ann") and ann.get("/sites").body == sites
    }

    expect ann.call("DELETE", "/me", `{"password":"ann password"}`).status() == 204
    expect not can_sign_in("ann")
  })
}

type Seconds = Int where -3600 <= it <= 3600
type Event = sign_in_again | clock_moves(Seconds) | crash
type Events = List<Event> where it.size <= 4
type Guess = nothing_sent | anothers_password | other(Text)

fn Guess.body(self) -> Text {
  match self {
    :nothing_sent => "\{}"
    :anothers_password => `{"password":"bo password"}`
    :other(text) => json.object().put("password", text).finish()
  }
}

test "whatever came before, only a member's own password deletes their account" (
  events: Events,
  guess: Guess,
) {
  if guess == :other("ann password") { return }

  with_server(() => {
    var ann = sign_up("ann")
    (_, site) = (sign_up("bo"), add_site(ann))
    for event in events {
      match event {
        :sign_in_again => ann = scenes.log_in("ann")
        :clock_moves(seconds) => move_clock(Duration.from_seconds(seconds))
        :crash => {
          kill()
          start([])
        }
      }
    }

    expect ann.call("DELETE", "/me", guess.body()).status() == 403
    expect ann.get("/sites/{site}").status() == 200
    expect ann.call("DELETE", "/me", `{"password":"ann password"}`).status() == 204
  })
}
