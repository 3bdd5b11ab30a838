// Runs the server on data that was saved before there were limits on a member's objects, or on the
// Moon.
import json { Json }
import server/members
import server/private_rows { Private }
import server/rules
import server/saved_state
import server/scenarios { run_command, start }
import server/store
import ./main
import ./scenes {
  add_list, add_site, favorites, greenwich, list_of, log_in, plan_query, with_moon_limit,
}

data OldSite is Json {
  name: Text,
  latitude: F64,
  longitude: F64,
  elevation: F64,
  min_altitude: F64,
  time_zone: Text = "UTC",
}

data OldSavedSite { site: OldSite, revision: Int = 0 }
data OldObject is Json { name: Text, ra_hours: F64, dec_degrees: F64 }
data OldList is Json { name: Text, objects: List<OldObject> }

// The same tables as State, without its rules.
type OldState {
  sites: store.Table<(Text, Text), Private<OldSavedSite>> = store.Table(),
  lists: store.Table<(Text, Text), Private<OldList>> = store.Table(),
}

OldState is store.Tables

OldState is saved_state.Stored {
  keeps_members = true
  fn rules(_before: OldState, _after: OldState, edit _tx: saved_state.Tx) {}
}

// Adds Ann, with seven lists of 10,000 objects, whose ids are 0 to 6, and Bo, with a site and a
// list whose ids are 0.
fn save_old_data() {
  old_database = saved_state.Database<OldState>.new()
  with saved_state.Store = old_database.open() {
    password = members.hash_password("ann password", old_database)
    list = json.decode<OldList>(list_of(10_000))
    old_database.change(rules.no_caller(), (state, tx) => {
      ann = members.add_account(edit tx, "ann", password, old_database)
      for id in 0..7 { state.lists.insert((ann.id, "{id}"), Private(ann.id, list)) }
    })

    bo_password = members.hash_password("bo password", old_database)
    site = OldSavedSite { site: json.decode<OldSite>(greenwich) }
    short_list = json.decode<OldList>(favorites)
    old_database.change(rules.no_caller(), (state, tx) => {
      bo = members.add_account(edit tx, "bo", bo_password, old_database)
      state.sites.insert((bo.id, "0"), Private(bo.id, site))
      state.lists.insert((bo.id, "0"), Private(bo.id, short_list))
    })

    old_database.close()
  }
}

fn main_or_old_data() -> u8 {
  if Env.args().is_empty() { return main.main() }
  save_old_data() catch _ { return 1 }
  0
}

test "a member who's already over 50,000 objects may do anything that doesn't add to them"
    with scenarios {
  scenarios.run(main_or_old_data, autostart: false, () => {
    expect run_command("save-old-data").exit_code == 0
    start([])

    ann = log_in("ann")
    site = add_site(ann)
    expect ann.patch("/sites/{site}", `{"min_altitude":30}`).status() == 200
    for id in 0..7 {
      expect ann.get("/lists/{id}").int_at("objects.size") == 10_000
      expect ann.get("/plan.csv?{plan_query(site, "{id}")}").body.count("M42") == 10_000
    }

    expect ann.post("/lists", list_of(0)).status() == 201
    expect ann.put("/lists/0", list_of(10_000, "Renamed")).status() == 200
    expect ann.put("/lists/1", list_of(5_000)).status() == 200
    expect ann.delete("/lists/2").status() == 204

    // That leaves 55,000.
    expect ann.put("/lists/1", list_of(5_001)).status() == 409
    expect ann.post("/lists", list_of(1)).status() == 409
    expect ann.get("/lists/1").int_at("objects.size") == 5_000
  })
}

test "an old site and list have neither limit on the Moon, and the same plan as new ones"
    with scenarios {
  scenarios.run(main_or_old_data, autostart: false, () => {
    expect run_command("save-old-data").exit_code == 0
    start([])

    bo = log_in("bo")
    expect bo.get("/sites/0").body == `{"id":"0",` + with_moon_limit("0")[1..]
    expect bo.get("/lists/0").body == `{"id":"0",` + favorites[1..]

    sheet = bo.get("/plan.csv?{plan_query("0", "0", "2027-01-14")}").body
    expect sheet.contains("Thu 23:56 to Fri 01:12")
    expect sheet
      == bo.get("/plan.csv?{plan_query(add_site(bo), add_list(bo, favorites), "2027-01-14")}").body
  })
}
