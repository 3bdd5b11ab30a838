// A service that tells an observing club what will be up, and when, from each member's site.
// NOTES.md lists the rules that must always hold, and README.md says what checks each of them.

import cores
import settings
import system
import server/auth
import server/cached
import server/config
import server/http
import server/members
import server/private_rows
import server/saved_state
import ./access
import ./accounts
import ./browser
import ./join_code
import ./lists
import ./plan_cache { Planner }
import ./plan_routes
import ./privacy
import ./sites
import ./state { database }

// A saved row can only be read for its owner, once they've signed in or in a change that's made for
// them. That takes this claim and those in src/access.stet.
claim never uses private_rows.read_as except [access.viewer_for, access.writer_for]

// Nothing else uses a cache, so nothing else could keep a plan after its site is edited.
claim never uses cached.Store except [plan_routes.agenda_for]

// An account is only made by the route that checks the club's code.
claim never uses members.sign_up_by_name except [accounts.join]
claim never uses members.sign_up except [members.sign_up_by_name]
claim never uses members.sign_up_and_log_in except [members.sign_up_by_name]
claim never uses members.add_account except [members.sign_up_by_name]
claim never uses members.sign_up_as_guest
claim never uses members.sign_up_with_identity
claim never uses members.add_admin_from_env
claim never uses members.add_admin_from_env_with

// An account is never deleted without its password. That takes the next four claims, which cover
// the whole program, and those on `add_routes` and `leave` in accounts.stet, which cover the route.
// The tests are in leaving.tests. First, only the route for leaving removes an account.
claim never uses members.remove_account except [accounts.leave]

// It's the `inside` that forbids something here. Each removal has to be made during a call of
// `delete_account`, which checks the password. Nothing more is asked of it, so the body is `true`.
claim before members.remove_account inside members.delete_account { true }

// `delete_account` asks for the password however lately the member logged in.
claim before members.delete_account(password_grace: grace) { grace == 0s }

// Replacing or clearing the password first would get round that check.
claim never uses members.set_password

fn add_routes(edit router: http.Router<Text>) {
  accounts.add_routes(edit router)
  sites.add_routes(edit router)
  lists.add_routes(edit router)
  plan_routes.add_routes(edit router)
  browser.add_routes(edit router)
  router.health("/healthz", () => true)
}

fn sign_in(request: http.SignInRequest) -> auth.SignIn<Text> {
  members.identify_caller(request, database.members())
}

// HOSTS lists the names that the server answers to, DATA is the folder for its data, and JOIN_CODE
// is what a new member has to send.
fn main() {
  system.private_file_modes()  // so that this machine's other users can't read what it saves
  host = settings.host("HOST") else "127.0.0.1"
  port = settings.port("PORT") else 8080
  club_code = join_code.from_settings()

  http_config = http.Config {
    max_body: 65_536,
    logged_params: ["id"],  // The log shows each write's :id, so it mustn't be a secret.
  }

  // Members open plans in a browser, so a session is kept in a cookie.
  store_options = saved_state.Options { members: members.Options { token_transport: :cookie } }

  // Check the settings first, since opening the data may upgrade it, and that can't be undone.
  http_config.validate(host)
  with saved_state.Store = database.open(store_options),
      settings.Given = settings.give(cached.new(Planner {})),
      settings.Given = settings.give(club_code) {
    // Up to four cores serve requests. They share what's provided above, and each has its own
    // copy of anything that's created inside this call.
    cores.each(config.core_count(port), _ => {
      http.serve(
        host,
        port,
        http_config,
        sign_in,
        browser.error_response,
        add_routes,
        store: database.upkeep(),
      )
    })
  }
}
