// A member with one site and one list, for the tests of the club's examples.
import server/scenarios { TestClient }
import ./model { clocks_of }
import ./replies { Printed, SentPlan }
import ./scenes { add_list, add_site, favorites, plan_query, sign_up }

pub data Observer { member: TestClient, site: Text, list: Text }

pub fn observer_at(site: Str, list: Str = favorites) -> Observer {
  member = sign_up("ann")
  Observer { site: add_site(member, site), list: add_list(member, list), member }
}

pub fn Observer.edit_site(self, change: Str) {
  expect @member.patch("/sites/{@site}", change).status() == 200
}

pub fn Observer.replace_list(self, list: Str) {
  expect @member.put("/lists/{@list}", list).status() == 200
}

// Returns the page, once it's been checked against the sheet and the JSON.
pub fn Observer.plan(self, night: Str) -> Printed {
  zone_name = @member.get("/sites/{@site}").text_at("time_zone")
  query = plan_query(@site, @list, night)
  _ = replies.read_every_form(@member, query, clocks_of(zone_name))
  replies.read_page(@member, query)
}

pub fn Observer.sent(self, night: Str) -> SentPlan {
  replies.read_json(@member, plan_query(@site, @list, night))
}
