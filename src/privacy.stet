// Proves that looking up a site or a list reveals nothing of other members' rows. A plan is made
// from just those two lookups. Nothing calls this code.
import error
import server/http
import server/private_rows { Private }
import ./access { Viewer }
import ./catalog { ObjectList }
import ./site { SavedSite }
import ./state { State }

type Outcome<T> = found(T) | refused(error.Error)

fn site_outcome(viewer: Viewer, state: State, id: Str) -> Outcome<SavedSite> {
  :found(viewer.site(state, id) catch refusal { return :refused(refusal) })
}

fn list_outcome(viewer: Viewer, state: State, id: Str) -> Outcome<ObjectList> {
  :found(viewer.list(state, id) catch refusal { return :refused(refusal) })
}

// Adding, changing or removing someone else's site and list makes no difference to what a caller
// finds under any id, or to how they're refused.
pub fn others_rows_change_no_lookup(
  edit state: State,
  caller: http.SignedIn<Text>,
  asked_id: Str,
  key: (Text, Text),
  other_site: Private<SavedSite>?,
  other_list: Private<ObjectList>?,
) -> ProofOnly<Bool> fails nothing {
  claim result

  if key.0 == caller.id { return proof_only(true) }

  viewer = access.viewer_for(caller)
  before = (site_outcome(viewer, state, asked_id), list_outcome(viewer, state, asked_id))
  if other_site is some(row) { state.sites.put(key, row) } else { state.sites.remove(key) }
  if other_list is some(row) { state.lists.put(key, row) } else { state.lists.remove(key) }
  after = (site_outcome(viewer, state, asked_id), list_outcome(viewer, state, asked_id))
  proof_only(identical(before, after))
}
