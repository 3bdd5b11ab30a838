// What a member needs to reach a plan in a browser: a page to choose one, and refusals as pages.
import error
import server/http { Request, Response, SignedIn }
import server/page
import server/verbs { Verbs }
import ./access
import ./pages { Choice }
import ./state { database }

pub fn add_routes(edit router: http.Router<Text>) { router.read("GET /", show_home) }

fn show_home(caller: SignedIn<Text>, request: Request) -> Response {
  (sites, lists) = database.read(request, state => {
    viewer = access.viewer_for(caller)
    (
      viewer.sites(state).map(((id, site)) => Choice { id, name: site.name }),
      viewer.map_lists(state, (id, list) => Choice { id, name: list.name }),
    )
  })

  page.html(200, pages.home(sites, lists))
}

// A browser asks for HTML by name when it follows a link or sends a form, and programs don't.
pub fn wants_page(request: Request) -> Bool {
  accepted = request.header("accept") catch _ { return false }  // A browser's is never malformed.
  accepted is some(types) and types.contains("text/html")
}

pub fn error_response(request: Request, failure: error.Error) -> Response {
  if not wants_page(request) { return http.coded_errors(request, failure) }
  if failure.status != 401 {
    return page.html(failure.status, pages.refusal(failure.public_message()))
  }

  page.html(401, pages.sign_in(was_wrong: failure.client_code() == "bad_password"))
}
