// Runs the server on data that was saved before there was a limit on a member's objects.
import json
import server/members
import server/private_rows { Private }
import server/rules
import server/saved_state
import server/scenarios { run_command, start }
import server/store
import ./catalog { ObjectList }
import ./main
import ./scenes { add_site, list_of, log_in, plan_query }
import ./site { SavedSite }

// The same tables as State, without its rules.
type OldState {
  sites: store.Table<(Text, Text), Private<SavedSite>> = store.Table(),
  lists: store.Table<(Text, Text), Private<ObjectList>> = store.Table(),
}

OldState is store.Tables

OldState is saved_state.Stored {
  keeps_members = true
  fn rules(_before: OldState, _after: OldState, edit _tx: saved_state.Tx) {}
}

// Adds Ann, with seven lists of 10,000 objects, whose ids are 0 to 6.
fn save_old_lists() {
  old_database = saved_state.Database<OldState>.new()
  with saved_state.Store = old_database.open() {
    password = members.hash_password("ann password", old_database)
    list = json.decode<ObjectList>(list_of(10_000))
    old_database.change(rules.no_caller(), (state, tx) => {
      ann = members.add_account(edit tx, "ann", password, old_database)
      for id in 0..7 { state.lists.insert((ann.id, "{id}"), Private(ann.id, list)) }
    })

    old_database.close()
  }
}

fn main_or_old_lists() -> u8 {
  if Env.args().is_empty() { return main.main() }
  save_old_lists() catch _ { return 1 }
  0
}

test "a member who's already over 50,000 objects may do anything that doesn't add to them"
    with scenarios {
  scenarios.run(main_or_old_lists, autostart: false, () => {
    expect run_command("save-old-lists").exit_code == 0
    start([])

    ann = log_in("ann")
    site = add_site(ann)
    expect ann.patch("/sites/{site}", `{"min_altitude":30}`).status() == 200
    for id in 0..7 {
      expect ann.get("/lists/{id}").int_at("objects.size") == 10_000
      expect ann.get("/plan.csv?{plan_query(site, "{id}")}").body.count("M42") == 10_000
    }

    expect ann.post("/lists", list_of(0)).status() == 201
    expect ann.put("/lists/0", list_of(10_000, "Renamed")).status() == 200
    expect ann.put("/lists/1", list_of(5_000)).status() == 200
    expect ann.delete("/lists/2").status() == 204

    // That leaves 55,000.
    expect ann.put("/lists/1", list_of(5_001)).status() == 409
    expect ann.post("/lists", list_of(1)).status() == 409
    expect ann.get("/lists/1").int_at("objects.size") == 5_000
  })
}
