// The routes that give a night's plan for one of a member's sites and one of their lists.
import server/http { Request, SignedIn }
import server/verbs { Verbs }
import ./access
import ./agenda { Agenda }
import ./night { NightDate }
import ./plan
import ./plan_json { PlanResponse }
import ./state { database }

pub fn add_routes(edit router: http.Router<Text>) { router.read("GET /plan.json", show_json) }

data Wanted is http.Query { site: Text, list: Text, night: NightDate }

fn show_json(caller: SignedIn<Text>, request: Request, wanted: Wanted) -> PlanResponse {
  plan_json.response_for(agenda_for(caller, request, wanted))
}

fn agenda_for(caller: SignedIn<Text>, request: Request, wanted: Wanted) -> Agenda {
  (site, list) = database.read(request, state => {
    viewer = access.viewer_for(caller)
    (viewer.site(state, wanted.site), viewer.list(state, wanted.list))
  })

  night_span = night.night_of(wanted.night, site.longitude, site.clocks())
  Agenda {
    site,
    list_name: list.name,
    date: wanted.night,
    plan: plan.plan_for(site.viewpoint(), night_span, list.objects),
  }
}
