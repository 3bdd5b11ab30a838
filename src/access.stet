// Who may do what. Handlers look inside rows only through these functions, and don't test the
// caller themselves.
//
// A member may do anything with their own rows, and nothing with anyone else's.

import error
import server/http
import server/private_rows { Private, Reader }
import server/saved_state { Tx }
import ./catalog { ObjectList }
import ./site { SavedSite, Site }
import ./state { State }

// Who is asking. The field is private, so that handlers can't test a role or read a row themselves.
pub check Viewer { reader: Reader }

pub fn viewer_for(caller: http.SignedIn<Text>) -> Viewer {
  claim result.reader.owner == caller.id

  Viewer { reader: private_rows.read_as(caller.id) }
}

// Who a change is for, which a handler can't set. Use this inside a change, so that a proof of the
// rules knows it too.
pub fn writer_for(tx: Tx) -> Viewer {
  claim result.reader.owner == tx.user_id

  Viewer { reader: private_rows.read_as(tx.user_id) }
}

// The key of one of the viewer's own rows.
pub fn Viewer.key(self, id: Str) -> (Text, Text) { (@reader.owner, id) }

// Returns none if the viewer may not see this row.
pub fn Viewer.open<T>(self, stored: Private<T>) -> read T? {
  from stored
  claim (result is not none) == (stored.owner == @reader.owner)

  stored.read(@reader)
}

// The viewer's sites with their ids.
pub fn Viewer.sites(self, state: State) -> List<(Text, Site)> {
  rows = state.sites.all().under(@reader.owner).to_list()
  rows.filter_map((((_, id), stored)) => (id, (try @open(stored)).site))
}

// Someone else's site gets 404, as if it didn't exist.
pub fn Viewer.site(self, state: State, id: Str) -> SavedSite {
  claim if state.sites.row((@reader.owner, id)) is some(stored) and stored.owner == @reader.owner {
    succeeds and identical(some(result), @open(stored))
  } else {
    fails
  }

  error.found(@open(error.found(state.sites.get(@key(id)))))
}

// Describes each of the viewer's lists. They can be long, so this doesn't copy them.
pub fn Viewer.map_lists<T: Owned>(
  self,
  state: State,
  describe: fn(Str, ObjectList) -> T,
) -> List<T> {
  var described = List<T>()
  for row in state.lists.all().under(@reader.owner) {
    row.read(stored => {
      if @open(stored) is some(list) { described.push(describe(row.key().1, list)) }
    })
  }

  described
}

// Someone else's list gets 404, as if it didn't exist.
pub fn Viewer.list(self, state: State, id: Str) -> ObjectList {
  claim if state.lists.row((@reader.owner, id)) is some(stored) and stored.owner == @reader.owner {
    succeeds and identical(some(result), @open(stored))
  } else {
    fails
  }

  error.found(@open(error.found(state.lists.get(@key(id)))))
}
