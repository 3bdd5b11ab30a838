// Signing up, logging in and leaving.
import error
import settings
import server/account
import server/http { Anyone, NoLimit, Request, Response, SignedIn }
import server/members
import server/saved_state
import server/verbs { Verbs }
import ./browser
import ./join_code { JoinCode }
import ./state { database, State }

pub fn add_routes(edit router: http.Router<Text>) {
  // These routes leave every change to server/members. One of their own could remove a member's
  // account or rows with no look at the password. The other claims on leaving are in `leave` and
  // at the top of main.stet.
  claim never uses saved_state.Database.write
  claim never uses saved_state.Database.change

  router.write("POST /logout", log_out)

  // These hash a password, so they get a longer time limit.
  router.with(members.slow, group => {
    group.write("POST /join", join)
    group.write("POST /login", log_in)
    group.write("DELETE /me", leave)
  })

  members.on_removed(edit router, database, State.remove_member)
}

// server/members limits sign-ups and logins itself. It doesn't count a wrong code.
fn join(_: Anyone<NoLimit>, request: Request) -> Response {
  claim before members.sign_up_by_name(_, _) { last JoinCode.admits returned true }

  // This comes first, or the sign-up would tell a stranger which names are taken.
  sent = account.text_if_sent(request, "code") catch _ { none }  // An unreadable code is no code.
  if not settings.Given<JoinCode>.get().admits(sent) {
    fail error.forbidden("You need the club's code to join.", code: "bad_code")
  }

  members.sign_up_by_name(request, database)
}

fn log_in(_: Anyone<NoLimit>, request: Request) -> Response {
  if not browser.wants_page(request) { return members.log_in_by_name(request, database) }

  login = members.Login(account.text_in(request, "name"), account.password_in(request))
  members.log_in(request, login, database, (_, _) => http.redirect("/"))
}

fn log_out(caller: SignedIn<Text>, request: Request) -> Response {
  response = if browser.wants_page(request) { http.redirect("/") } else { http.empty(204) }
  members.log_out(request, caller, database, response)
}

// This can't be undone, so it takes the password, however lately the member logged in.
fn leave(caller: SignedIn<Text>, request: Request) -> Response {
  // The password that's checked is the one that was sent. The claims in `add_routes` and at the top
  // of main.stet rule out the ways round that check.
  claim before members.delete_account(_, _, checked) {
    last account.password_if_sent returned sent and identical(checked, sent)
  }

  password = account.password_if_sent(request)
  members.delete_account(request, caller, password, database, password_grace: 0s)
}
