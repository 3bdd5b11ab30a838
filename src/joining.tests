import json
import server/scenarios {
  Reply, anonymous, checkpoint, count_writes_containing, start, start_command,
}
import ./main
import ./scenes { can_sign_in, with_server }

with scenarios

fn with_code(code: Str, scene: fn()) {
  scenarios.run(main.main, settings: ["JOIN_CODE={code}"], scene)
}

fn join(name: Str, code: Str?) -> Reply {
  var fields = json.object().put("name", name).put("password", "{name} password")
  if code is some(sent) { fields = fields.put("code", sent) }
  anonymous().post("/join", fields.finish())
}

test "joining takes the club's code, and a stranger can't tell which names are taken" {
  with_code("andromeda-2027", () => {
    expect join("ann", none).status() == 403
    expect join("ann", "Andromeda-2027").status() == 403
    expect not can_sign_in("ann")

    expect join("ann", "andromeda-2027").status() == 200 and can_sign_in("ann")

    (taken, free) = (join("ann", "a wrong code"), join("bob", "a wrong code"))
    expect taken.status() == 403 and free.status() == 403 and taken.body == free.body
  })
}

test "the club can change its code at a restart, and neither code is sent, logged or saved" {
  codes = ["andromeda-2027", "cassiopeia-2028"]
  scenarios.run(main.main, autostart: false, () => {
    since = checkpoint()
    start(["JOIN_CODE={codes[0]}"])
    ann = join("ann", codes[0])
    expect ann.status() == 200

    start(["JOIN_CODE={codes[1]}"])
    expect can_sign_in("ann")
    (refused, bob) = (join("bob", codes[0]), join("bob", codes[1]))
    expect refused.status() == 403 and bob.status() == 200

    for code in codes {
      expect not [ann, refused, bob].any(reply => reply.contains(code))
      expect since.places_reached(code).is_empty() and count_writes_containing(code) == 0
    }

    // Those two do find what's there.
    expect since.places_reached("/join").has(:log) and count_writes_containing("ann") > 0
  })
}

test "a code of under 12 characters stops the server before it touches the data" {
  code = each("", "elevenchars", "ééééééééééé")
  scenarios.run(main.main, autostart: false, () => {
    server = start_command("JOIN_CODE={code} PORT=8090 DATA=data")
    expect server.wait_for_exit(5s) == 2 and server.stderr().contains("JOIN_CODE")
    expect code.is_empty() or not server.stderr().contains(code)
    expect count_writes_containing("") == 0

    start(["JOIN_CODE=twelve-chars"])
    expect count_writes_containing("") > 0
    expect join("ann", "twelve-chars").status() == 200
  })
}

test "where the club has set no code, any that's sent is ignored" {
  with_server(() => {
    expect join("ann", none).status() == 200 and join("bob", "andromeda-2027").status() == 200
    expect anonymous().post("/join", `{"name":"cy","password":"cy password","code":7}`).status()
      == 200
  })
}
