// The stored data, and the rules that it follows. Rows are kept in memory, and each change is
// synced to a log on disk before its response is sent.
import server/private_rows { Private }
import server/saved_state { Tx }
import server/store
import ./access
import ./catalog { ObjectList }
import ./site { SavedSite }

const max_sites = 1_000
const max_lists = 100
const max_objects = 50_000  // in all of a member's lists

// A row's key is its owner and its id. Only access.stet can look inside a `Private` row.
pub type State {
  pub sites: store.Table<(Text, Text), Private<SavedSite>> = store.Table(),
  pub lists: store.Table<(Text, Text), Private<ObjectList>> = store.Table(),
}

pub State is store.Tables

pub const database = saved_state.Database<State>.new()

// Deletes a removed member's rows. The library calls it as that member.
pub fn State.remove_member(edit self, edit tx: Tx, _member_id: Str) {
  claim every id: Text {
    @sites.row((tx.user_id, id)) is none and @lists.row((tx.user_id, id)) is none
  }

  State { sites: _, lists: _ } = self  // A new table won't compile until it's listed here.
  _ = @sites.remove_range(:under(tx.user_id))
  _ = @lists.remove_range(:under(tx.user_id))
}

pub State is saved_state.Stored {
  keeps_members = true

  // This runs after every change, whichever route made it. If a rule is broken, nothing is saved.
  fn rules(before: State, after: State, edit tx: Tx) {
    State { sites, lists } = after  // A new table won't compile until it's listed here.

    only_own_sites = sites.all_changes(before.sites, ((owner, _), _, _) => owner == tx.user_id)
      and sites.all_new_values(before.sites, row => row.owner, id => id == tx.user_id)
    kept_own_sites = tx.keeps_rule("a member can change only their own sites", only_own_sites)
    proved require kept_own_sites

    only_own_lists = lists.all_changes(before.lists, ((owner, _), _, _) => owner == tx.user_id)
      and lists.all_new_values(before.lists, row => row.owner, id => id == tx.user_id)
    kept_own_lists = tx.keeps_rule("a member can change only their own lists", only_own_lists)
    proved require kept_own_lists

    writer = access.writer_for(tx)
    discards_plans = sites.all_changes(before.sites, (_, old_row, new_row) => {
      earlier = writer.open(old_row else return true) else return true
      later = writer.open(new_row else return true) else return true
      discards_old_plans(earlier, later)
    })

    kept_discards_plans = tx.keeps_rule(
      "changing a site's position or limits discards its cached plans",
      discards_plans,
    )
    proved require kept_discards_plans

    tx.guard_rule(
      "a member has at most 1,000 sites",
      sites.count_under(tx.user_id) <= max_sites,
      message: "You have too many sites.",
    )

    tx.guard_rule(
      "a member has at most 100 lists",
      lists.count_under(tx.user_id) <= max_lists,
      message: "You have too many lists.",
    )

    // Older data may be over this limit. Its owner keeps it, and may do whatever doesn't add to it.
    objects = after.count_objects(writer)
    tx.guard_rule(
      "no change raises a member's objects to more than 50,000",
      objects <= max_objects or objects <= before.count_objects(writer),
      message: "Your lists may hold at most 50,000 objects in all.",
    )
  }
}

fn State.count_objects(self, owner: access.Viewer) -> Int {
  owner.map_lists(self, (_, list) => list.objects.size).sum()
}

// A revision never comes round again, and it's kept only if the site has the same view of the sky.
fn discards_old_plans(earlier: SavedSite, later: SavedSite) -> Bool {
  later.revision > earlier.revision
    or (later.revision == earlier.revision
      and later.site.latitude == earlier.site.latitude
      and later.site.longitude == earlier.site.longitude
      and later.site.elevation == earlier.site.elevation
      and later.site.min_altitude == earlier.site.min_altitude
      and later.site.max_moon_percent == earlier.site.max_moon_percent)
}
