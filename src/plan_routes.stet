// The routes that give a night's plan for one of a member's sites and one of their lists.
import settings
import server/cached
import server/http { Request, Response, SignedIn }
import server/page
import server/rate
import server/sheets
import server/verbs { Verbs }
import ./access
import ./agenda { Agenda }
import ./night { NightDate }
import ./pages
import ./plan_cache { Planner }
import ./plan_json { PlanResponse }
import ./printout
import ./sheet
import ./state { database }

pub fn add_routes(edit router: http.Router<Text>) {
  router.read("GET /plan", show_page)
  router.read("GET /plan.csv", download_sheet)
  router.read("GET /plan.json", show_json)
}

data Wanted is http.Query { site: Text, list: Text, night: NightDate }

// Each form of reply is claimed to be made from this request's agenda, so none can keep an old one.
fn show_page(caller: SignedIn<Text>, request: Request, wanted: Wanted) -> Response {
  claim before page_reply(shown, _) {
    last agenda_for(wanted: wanted) returned agenda and identical(shown, agenda)
  }

  claim if succeeds {
    any page_reply returned reply { identical(result, reply) }
  }

  agenda = agenda_for(caller, request, wanted)
  request.compute(() => page_reply(agenda, wanted))
}

fn page_reply(agenda: Agenda, wanted: Wanted) -> Response {
  sheet_link: Href = "/plan.csv?site={wanted.site}&list={wanted.list}&night={wanted.night}"
  page.html(200, pages.plan(printout.printout_of(agenda), sheet_link))
}

fn download_sheet(caller: SignedIn<Text>, request: Request, wanted: Wanted) -> Response {
  claim before sheet_reply(shown) {
    last agenda_for(wanted: wanted) returned agenda and identical(shown, agenda)
  }

  claim if succeeds {
    any sheet_reply returned reply { identical(result, reply) }
  }

  agenda = agenda_for(caller, request, wanted)
  request.compute(() => sheet_reply(agenda))
}

fn sheet_reply(agenda: Agenda) -> Response {
  sheets.download("plan-{agenda.date}.csv", sheet.sheet_of(printout.printout_of(agenda)))
}

fn show_json(caller: SignedIn<Text>, request: Request, wanted: Wanted) -> PlanResponse {
  claim if succeeds {
    last agenda_for(wanted: wanted) returned agenda
      and identical(result, plan_json.response_for(agenda))
  }

  plan_json.response_for(agenda_for(caller, request, wanted))
}

// This bounds one member's use of the CPU. Their long plans can still evict others' from the cache.
const plan_requests = rate.Rate { name: "plans", n: 600, per: 1m, burst: 600 }

fn agenda_for(caller: SignedIn<Text>, request: Request, wanted: Wanted) -> Agenda {
  // The cache is asked about the site and the list as this request found them in the store.
  claim before cached.Cache<Planner>.ask(_, question) {
    any access.Viewer.site(_, _, site_id) returned saved {
      any access.Viewer.list(_, _, list_id) returned list {
        site_id == wanted.site
          and list_id == wanted.list
          and identical(
            question,
            plan_cache.question_for(site_id, saved, wanted.night, list.objects),
          )
      }
    }
  }

  claim if succeeds {
    last cached.Cache<Planner>.ask returned answer and identical(result.plan, answer)
  }

  // It's shown under the same site and list, and the date that was asked for.
  claim if succeeds {
    result.date == wanted.night
      and (any access.Viewer.site returned saved { identical(result.site, saved.site) })
      and any access.Viewer.list returned list { result.list_name == list.name }
  }

  rate.enforce(plan_requests, caller.id)
  (saved, list) = database.read(request, state => {
    viewer = access.viewer_for(caller)
    (viewer.site(state, wanted.site), viewer.list(state, wanted.list))
  })

  question = plan_cache.question_for(wanted.site, saved, wanted.night, list.objects)
  plan = settings.Given<cached.Cache<Planner>>.get().ask(question)
  Agenda { site: saved.site, list_name: list.name, date: wanted.night, plan }
}
