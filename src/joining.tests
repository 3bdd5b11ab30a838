import json
import server/scenarios {
  Reply, anonymous, checkpoint, count_writes_containing, start, start_command,
}
import ./main
import ./scenes { can_sign_in, with_server }

with scenarios

fn with_code(code: Str, scene: fn()) {
  scenarios.run(main.main, settings: ["JOIN_CODE={code}"], scene)
}

fn join(name: Str, code: Str?) -> Reply {
  var fields = json.object().put("name", name).put("password", "{name} password")
  if code is some(sent) { fields = fields.put("code", sent) }
  anonymous().post("/join", fields.finish())
}

test "joining takes the club's code, and a stranger can't tell which names are taken" {
  with_code("andromeda-2027", () => {
    expect join("ann", none).status() == 403
    expect join("ann", "Andromeda-2027").status() == 403
    expect not can_sign_in("ann")

    expect join("ann", "andromeda-2027").status() == 200 and can_sign_in("ann")

    (taken, free) = (join("ann", "a wrong code"), join("bob", "a wrong code"))
    expect taken.status() == 403 and free.status() == 403 and taken.body == free.body
  })
}

test "the club can change its code at a restart, and neither code is sent, logged or saved" {
  codes = ["andromeda-2027", "cassiopeia-2028"]
  scenarios.run(main.main, autostart: false, () => {
    since = checkpoint()
    start(["JOIN_CODE={codes[0]}"])
    ann = join("ann", codes[0])
    expect ann.status() == 200

    start(["JOIN_CODE={codes[1]}"])
    expect can_sign_in("ann")
    (refused, bob) = (join("bob", codes[0]), join("bob", codes[1]))
    expect refused.status() == 403 and bob.status() == 200

    for code in codes {
      expect not [ann, refused, bob].any(reply => reply.contains(code))
      expect since.places_reached(code).is_empty() and count_writes_containing(code) == 0
    }

    // Those two do find what's there.
    expect since.places_reached("/join").has(:log) and count_writes_containing("ann") > 0
  })
}

test "a code of under 12 characters stops the server before it touches the data" {
  code = each("", "elevenchars", "ééééééééééé")
  scenarios.run(main.main, autostart: false, () => {
    server = start_command("JOIN_CODE={code} PORT=8090 DATA=data")
    expect server.wait_for_exit(5s) == 2 and server.stderr().contains("JOIN_CODE")
    expect code.is_empty() or not server.stderr().contains(code)
    expect count_writes_containing("") == 0

    start(["JOIN_CODE=twelve-chars"])
    expect count_writes_containing("") > 0
    expect join("ann", "twelve-chars").status() == 200
  })
}

test "where the club has set no code, any that's sent is ignored" {
  with_server(() => {
    expect join("ann", none).status() == 200 and join("bob", "andromeda-2027").status() == 200
    expect anonymous().post("/join", `{"name":"cy","password":"cy password","code":7}`).status()
      == 200
  })
}

// No byte of a code is special, so its spaces, accents and signs all have to be sent as they are.
const odd_codes: List<Text> = [
  "andromeda-2027", " M31 & M33 = 2% ", "Étoile-polaire", "123456789012",
]

type Guess = right | shortened(u8) | lengthened(Char) | trimmed | upper_case | other(Text)

fn Guess.at(self, code: Str) -> Text {
  match self {
    :right => code
    :shortened(size) => code.first_bytes(size)
    :lengthened(c) => "{code}{c}"
    :trimmed => code.trim()
    :upper_case => code.upper_ascii()
    :other(text) => text
  }
}

type CodeNumber = Int where 0 <= it < 4

test "whatever is sent, an account is made just when it has the club's code" (
  number: CodeNumber,
  guess: Guess,
  is_form: Bool,
) {
  (code, sent) = (odd_codes[number], guess.at(odd_codes[number]))
  with_code(code, () => {
    expect join("ann", code).status() == 200

    (taken, free) = (join_by(is_form, "ann", sent), join_by(is_form, "bob", sent))
    expect can_sign_in("bob") == (sent == code)
    if sent == code {
      expect taken.status() == 409 and free.status() == 200
    } else {
      expect taken.status() == 403 and free.status() == 403 and taken.body == free.body
    }
  })
}

fn join_by(is_form: Bool, name: Str, code: Str) -> Reply {
  if not is_form { return join(name, code) }
  anonymous()
    .post("/join", "name={name}&password={name}+password&code={code.percent_encode()}", :form)
}

test "a code that isn't text, or a body that can't be read, is refused as a wrong code is" {
  with_code("123456789012", () => {
    wrong = join("ann", "a wrong code")
    login = `{"name":"ann","password":"ann password","code":`
    for code in [
      "123456789012}",
      "null}",
      "true}",
      `["123456789012"]}`,
      `"123456789012\u0000"}`,
      "",
    ] {
      refused = anonymous().post("/join", login + code)
      expect refused.status() == 403 and refused.body == wrong.body
    }

    expect anonymous().post("/join", "").status() == 403
    expect anonymous().post("/join", "ann", :text).status() == 403
    expect not can_sign_in("ann")
  })
}
