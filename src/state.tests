// These tests break each rule in `State.rules` on purpose. The routes never do, so nothing else
// would notice if a rule were weakened or removed.
import ./fixtures { m42 }
import ./site { Site }

// Returns whether the rules let `user_id` make this edit, starting from a State in which Ann has
// one site and one list.
fn is_allowed(user_id: Str, make_edit: fn(edit State)) -> Bool {
  var before = State {}
  add_site(edit before, "ann", 0)
  add_list(edit before, "ann", 0)
  is_allowed_from(before, user_id, make_edit)
}

fn is_allowed_from(before: State, user_id: Str, make_edit: fn(edit State)) -> Bool {
  var after = copy before, tx = saved_state.fake_tx(user_id, Moment.epoch())
  make_edit(edit after)
  saved_state.run_rules(before, after, edit tx)
  tx.broken_rule is none
}

fn garden() -> SavedSite {
  site = Site {
    name: "Garden",
    latitude: 51.5,
    longitude: 0.0,
    elevation: 40.0,
    min_altitude: 20.0,
  }

  SavedSite { site, revision: 5 }
}

fn add_site(edit state: State, owner: Str, number: Int) {
  state.sites.put((owner, "{number}"), Private(owner, garden()))
}

fn empty_list() -> ObjectList { ObjectList { name: "Nothing yet", objects: [] } }

fn add_list(edit state: State, owner: Str, number: Int) {
  state.lists.put((owner, "{number}"), Private(owner, empty_list()))
}

test "a member can change only their own sites" {
  expect is_allowed("ann", state => state.sites.remove(("ann", "0")))
  expect not is_allowed("bo", state => state.sites.remove(("ann", "0")))
  expect not is_allowed("bo", state => add_site(edit state, "ann", 1))
  expect not is_allowed("bo", state => state.sites.insert(("bo", "1"), Private("ann", garden())))
}

test "a member can change only their own lists" {
  expect is_allowed("ann", state => state.lists.remove(("ann", "0")))
  expect not is_allowed("bo", state => state.lists.remove(("ann", "0")))
  expect not is_allowed("bo", state => add_list(edit state, "ann", 1))
  expect not is_allowed(
    "bo",
    state => state.lists.insert(("bo", "1"), Private("ann", empty_list())),
  )
}

test "a member has at most 100 lists" {
  expect is_allowed("ann", state => for i in 1..100 { add_list(edit state, "ann", i) })
  expect not is_allowed("ann", state => for i in 1..101 { add_list(edit state, "ann", i) })
}

// Leaves the owner with just these lists.
fn set_lists(edit state: State, owner: Str, sizes: [Int]) {
  _ = state.lists.remove_range(:under(owner))
  for i, size in sizes {
    list = ObjectList { name: "Survey", objects: List.filled(size, m42) }
    state.lists.put((owner, "{i}"), Private(owner, list))
  }
}

// Each of these comes with four full lists, so that their totals fall on both sides of the limit.
table Length  | size: Int {
  empty       | 0
  single      | 1
  nearly_full | 9_999
  full        | 10_000
}

type Lengths = List<Length> where it.size <= 3

fn sizes_of(lengths: Lengths) -> List<Int> {
  List.filled(4, 10_000) + lengths.map(length => length.size)
}

test "a change is refused just when it raises a member's objects to more than 50,000" (
  earlier: Lengths,
  later: Lengths,
  neighbors: Lengths,
) {
  var before = State {}
  set_lists(edit before, "ann", sizes_of(earlier))
  set_lists(edit before, "anna", sizes_of(neighbors))

  (old_total, new_total) = (sizes_of(earlier).sum(), sizes_of(later).sum())
  is_refused =
    not is_allowed_from(before, "ann", state => set_lists(edit state, "ann", sizes_of(later)))
  expect is_refused == (new_total > old_total and new_total > 50_000)
}

test "a member has at most 1,000 sites" {
  expect is_allowed("ann", state => for i in 1..1_000 { add_site(edit state, "ann", i) })
  expect not is_allowed("ann", state => for i in 1..1_001 { add_site(edit state, "ann", i) })
}

test "a removed member's rows are deleted, and nobody else's are" {
  var state = State {}, tx = saved_state.fake_tx("ann", Moment.epoch())
  for owner in ["ann", "bo"] {
    add_site(edit state, owner, 0)
    add_list(edit state, owner, 0)
  }

  state.remove_member(edit tx, "ann")
  expect state.sites.size() == 1 and state.sites.has(("bo", "0"))
  expect state.lists.size() == 1 and state.lists.has(("bo", "0"))
}

fn may_save(site: Site, revision: Int) -> Bool {
  row = Private("ann", SavedSite { site, revision })
  is_allowed("ann", state => state.sites.put(("ann", "0"), row))
}

test "changing a site's position or limits discards its cached plans" {
  site = garden().site
  expect may_save(Site { ..site, name: "Lawn" }, 5)
  expect not may_save(site, 4)

  for edited in [
    Site { ..site, latitude: 1.0 },
    Site { ..site, longitude: 1.0 },
    Site { ..site, elevation: 1.0 },
    Site { ..site, min_altitude: 1.0 },
    Site { ..site, max_moon_percent: 1 },
  ] {
    expect may_save(edited, 6) and not may_save(edited, 5)
  }
}
