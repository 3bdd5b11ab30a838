// The routes for each member's sites.
import format
import json { Json }
import server/http { Created, Request, Response, SignedIn }
import server/private_rows { Private }
import server/verbs { Verbs }
import ./access
import ./site { SavedSite, Site }
import ./state { database }

pub fn add_routes(edit router: http.Router<Text>) {
  router.read("GET /sites", list)

  // allow(mass-assignment): a Site has only what its owner chooses.
  router.write("POST /sites", create)
  router.read("GET /sites/:id", show)
  router.write("PATCH /sites/:id", change)
  router.write("DELETE /sites/:id", delete)
}

data SiteResponse is Json { id: Text, site: format.Flat<Site> }

fn response_for(id: Str, site: Site) -> SiteResponse {
  SiteResponse { id, site: format.Flat(site) }
}

data SitesResponse is Json { sites: List<SiteResponse> }

fn list(caller: SignedIn<Text>, request: Request) -> SitesResponse {
  database.read(request, state => {
    sites = access.viewer_for(caller).sites(state)
    SitesResponse { sites: sites.map(((id, site)) => response_for(id, site)) }
  })
}

fn create(caller: SignedIn<Text>, request: Request, new: Site) -> Response {
  database.write(request, caller, (state, tx) => {
    id = tx.new_id()
    state.sites.insert(access.writer_for(tx).key(id), Private(tx.user_id, SavedSite { site: new }))
    Created(response_for(id, new)).respond()
  })
}

fn show(caller: SignedIn<Text>, request: Request, id: Str) -> SiteResponse {
  database.read(request, state => response_for(id, access.viewer_for(caller).site(state, id).site))
}

fn change(caller: SignedIn<Text>, request: Request, id: Str, patch: http.Patch<Site>) -> Response {
  database.write(request, caller, (state, tx) => {
    viewer = access.writer_for(tx)

    saved = viewer.site(state, id)

    // allow(mass-assignment): a Site has only what its owner chooses.
    edited = patch.applied_to(saved.site)
    state.sites.put(viewer.key(id), Private(tx.user_id, saved.edited(edited)))
    http.json_of(200, response_for(id, edited))
  })
}

fn delete(caller: SignedIn<Text>, request: Request, id: Str) -> Response {
  database.write(request, caller, (state, tx) => {
    viewer = access.writer_for(tx)
    _ = viewer.site(state, id)  // This fails unless the viewer has such a site.
    state.sites.remove(viewer.key(id))
    http.empty(204)
  })
}
