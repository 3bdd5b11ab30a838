// The routes that give a night's plan for one of a member's sites and one of their lists.
import settings
import server/cached
import server/http { Request, Response, SignedIn }
import server/page
import server/rate
import server/sheets
import server/verbs { Verbs }
import ./access
import ./agenda { Agenda }
import ./night { NightDate }
import ./pages
import ./printout
import ./plan_json { PlanResponse }
import ./planner { Planner }
import ./sheet
import ./state { database }

pub fn add_routes(edit router: http.Router<Text>) {
  router.read("GET /plan", show_page)
  router.read("GET /plan.csv", download_sheet)
  router.read("GET /plan.json", show_json)
}

data Wanted is http.Query { site: Text, list: Text, night: NightDate }

fn show_page(caller: SignedIn<Text>, request: Request, wanted: Wanted) -> Response {
  agenda = agenda_for(caller, request, wanted)
  sheet_link: Href = "/plan.csv?site={wanted.site}&list={wanted.list}&night={wanted.night}"
  page.html(200, request.compute(() => pages.plan(printout.printout_of(agenda), sheet_link)))
}

fn download_sheet(caller: SignedIn<Text>, request: Request, wanted: Wanted) -> Response {
  agenda = agenda_for(caller, request, wanted)
  filled = request.compute(() => sheet.sheet_of(printout.printout_of(agenda)))
  sheets.download("plan-{wanted.night}.csv", filled)
}

fn show_json(caller: SignedIn<Text>, request: Request, wanted: Wanted) -> PlanResponse {
  plan_json.response_for(agenda_for(caller, request, wanted))
}

// Each new plan takes room in the cache, so this keeps one member from crowding out the others'.
const plan_requests = rate.Rate { name: "plans", n: 600, per: 1m, burst: 600 }

fn agenda_for(caller: SignedIn<Text>, request: Request, wanted: Wanted) -> Agenda {
  rate.enforce(plan_requests, caller.id)
  (saved, list) = database.read(request, state => {
    viewer = access.viewer_for(caller)
    (viewer.site(state, wanted.site), viewer.list(state, wanted.list))
  })

  night_span = night.night_of(wanted.night, saved.site.longitude, saved.site.clocks())
  question = planner.question_for(wanted.site, saved, night_span, list.objects)
  plan = settings.Given<cached.Cache<Planner>>.get().ask(question)
  Agenda { site: saved.site, list_name: list.name, date: wanted.night, plan }
}
