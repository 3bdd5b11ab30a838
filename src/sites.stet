// The routes for each member's sites.
import format
import json { Json }
import server/http { Created, Request, Response, SignedIn }
import server/private_rows { Private }
import server/verbs { Verbs }
import ./access
import ./site { Site }
import ./state { database }

pub fn add_routes(edit router: http.Router<Text>) {
  router.read("GET /sites", list)

  // allow(mass-assignment): a Site has only what its owner chooses.
  router.write("POST /sites", create)
}

data SiteResponse is Json { id: Text, site: format.Flat<Site> }

fn response_for(id: Str, site: Site) -> SiteResponse {
  SiteResponse { id, site: format.Flat(site) }
}

data SitesResponse is Json { sites: List<SiteResponse> }

fn list(caller: SignedIn<Text>, request: Request) -> SitesResponse {
  database.read(request, state => {
    sites = access.viewer_for(caller).sites(state)
    SitesResponse { sites: sites.map(((id, site)) => response_for(id, site)) }
  })
}

fn create(caller: SignedIn<Text>, request: Request, new: Site) -> Response {
  database.write(request, caller, (state, tx) => {
    id = tx.new_id()
    state.sites.insert(access.writer_for(tx).key(id), Private(tx.user_id, new))
    Created(response_for(id, new)).respond()
  })
}
