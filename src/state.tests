// These tests break each rule in `State.rules` on purpose. The routes never do, so nothing else
// would notice if a rule were weakened or removed.
import ./site { Site }

// Returns whether the rules let `user_id` make this edit, starting from a State in which Ann has
// one site and one list.
fn is_allowed(user_id: Str, make_edit: fn(edit State)) -> Bool {
  var before = State {}
  add_site(edit before, "ann", 0)
  add_list(edit before, "ann", 0)
  var after = copy before, tx = saved_state.fake_tx(user_id, Moment.epoch())
  make_edit(edit after)
  saved_state.run_rules(before, after, edit tx)
  tx.broken_rule is none
}

fn garden() -> SavedSite {
  site = Site {
    name: "Garden",
    latitude: 51.5,
    longitude: 0.0,
    elevation: 40.0,
    min_altitude: 20.0,
  }

  SavedSite { site, revision: 5 }
}

fn add_site(edit state: State, owner: Str, number: Int) {
  state.sites.put((owner, "{number}"), Private(owner, garden()))
}

fn empty_list() -> ObjectList { ObjectList { name: "Nothing yet", objects: [] } }

fn add_list(edit state: State, owner: Str, number: Int) {
  state.lists.put((owner, "{number}"), Private(owner, empty_list()))
}

test "a member can change only their own sites" {
  expect is_allowed("ann", state => state.sites.remove(("ann", "0")))
  expect not is_allowed("bo", state => state.sites.remove(("ann", "0")))
  expect not is_allowed("bo", state => add_site(edit state, "ann", 1))
  expect not is_allowed("bo", state => state.sites.insert(("bo", "1"), Private("ann", garden())))
}

test "a member can change only their own lists" {
  expect is_allowed("ann", state => state.lists.remove(("ann", "0")))
  expect not is_allowed("bo", state => state.lists.remove(("ann", "0")))
  expect not is_allowed("bo", state => add_list(edit state, "ann", 1))
  expect not is_allowed(
    "bo",
    state => state.lists.insert(("bo", "1"), Private("ann", empty_list())),
  )
}

test "a member has at most 100 lists" {
  expect is_allowed("ann", state => for i in 1..100 { add_list(edit state, "ann", i) })
  expect not is_allowed("ann", state => for i in 1..101 { add_list(edit state, "ann", i) })
}

test "a member has at most 1,000 sites" {
  expect is_allowed("ann", state => for i in 1..1_000 { add_site(edit state, "ann", i) })
  expect not is_allowed("ann", state => for i in 1..1_001 { add_site(edit state, "ann", i) })
}

test "a removed member's rows are deleted, and nobody else's are" {
  var state = State {}, tx = saved_state.fake_tx("ann", Moment.epoch())
  for owner in ["ann", "bo"] {
    add_site(edit state, owner, 0)
    add_list(edit state, owner, 0)
  }

  state.remove_member(edit tx, "ann")
  expect state.sites.size() == 1 and state.sites.has(("bo", "0"))
  expect state.lists.size() == 1 and state.lists.has(("bo", "0"))
}

fn may_save(site: Site, revision: Int) -> Bool {
  row = Private("ann", SavedSite { site, revision })
  is_allowed("ann", state => state.sites.put(("ann", "0"), row))
}

test "moving a site discards its cached plans" {
  site = garden().site
  expect may_save(Site { ..site, name: "Lawn" }, 5)
  expect not may_save(site, 4)

  for moved in [
    Site { ..site, latitude: 1.0 },
    Site { ..site, longitude: 1.0 },
    Site { ..site, elevation: 1.0 },
    Site { ..site, min_altitude: 1.0 },
  ] {
    expect may_save(moved, 6) and not may_save(moved, 5)
  }
}
