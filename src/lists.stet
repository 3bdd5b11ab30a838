// The routes for each member's lists of catalog objects.
import format
import json { Json }
import server/http { Created, Request, Response, SignedIn }
import server/private_rows { Private }
import server/verbs { Verbs }
import ./access
import ./catalog { ObjectList }
import ./state { database }

pub fn add_routes(edit router: http.Router<Text>) {
  router.read("GET /lists", list)
  router.read("GET /lists/:id", show)
  router.write("DELETE /lists/:id", delete)

  // This fits the longest list, with the longest names, even if JSON escapes all but ASCII.
  router.with(http.Options { max_body: 8 << 20 }, group => {
    // allow(mass-assignment): an ObjectList has only what its owner chooses.
    group.write("POST /lists", create)

    // allow(mass-assignment): an ObjectList has only what its owner chooses.
    group.write("PUT /lists/:id", replace_list)
  })
}

// Writes answer with this too, since their responses are stored for repeats.
pub data ListSummary is Json { id: Text, name: Text, object_count: Int }

fn summary_of(id: Str, object_list: ObjectList) -> ListSummary {
  ListSummary { id, name: object_list.name, object_count: object_list.objects.size }
}

data ListsResponse is Json { lists: List<ListSummary> }

fn list(caller: SignedIn<Text>, request: Request) -> ListsResponse {
  database.read(request, state => {
    ListsResponse { lists: access.viewer_for(caller).map_lists(state, summary_of) }
  })
}

data ListResponse is Json { id: Text, list: format.Flat<ObjectList> }

fn show(caller: SignedIn<Text>, request: Request, id: Str) -> ListResponse {
  database.read(request, state => {
    ListResponse { id, list: format.Flat(access.viewer_for(caller).list(state, id)) }
  })
}

fn create(caller: SignedIn<Text>, request: Request, new: ObjectList) -> Response {
  database.write(request, caller, (state, tx) => {
    id = tx.new_id()
    state.lists.insert(access.writer_for(tx).key(id), Private(tx.user_id, new))
    Created(summary_of(id, new)).respond()
  })
}

fn replace_list(caller: SignedIn<Text>, request: Request, id: Str, new: ObjectList) -> Response {
  database.write(request, caller, (state, tx) => {
    viewer = access.writer_for(tx)
    _ = viewer.list(state, id)  // This fails unless the viewer has such a list.
    state.lists.put(viewer.key(id), Private(tx.user_id, new))
    http.json_of(200, summary_of(id, new))
  })
}

fn delete(caller: SignedIn<Text>, request: Request, id: Str) -> Response {
  database.write(request, caller, (state, tx) => {
    viewer = access.writer_for(tx)
    _ = viewer.list(state, id)  // This fails unless the viewer has such a list.
    state.lists.remove(viewer.key(id))
    http.empty(204)
  })
}
