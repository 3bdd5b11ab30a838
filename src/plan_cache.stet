// The cache of computed plans.
import json { Json }
import logging
import server/cached
import ./catalog { Objects }
import ./night { NightDate }
import ./plan { Plan }
import ./site { SavedSite, Viewpoint }
import ./span { Span }

// A cached plan's key. It has all that the plan is computed from, so no plan can be out of date,
// even one that was being computed during an edit. The cache can't remove an entry, so a new
// `revision` discards a site's plans by putting them out of reach.
pub data PlanQuestion is Json {
  site_id: Text,
  revision: Int,
  viewpoint: Viewpoint,
  night: Span,
  objects: Objects,
}

pub data Planner {}

pub Planner is cached.Source {
  name = "plans"
  ttl = 24h

  fn answer(self, question: PlanQuestion) -> Plan {
    claim succeeds
      and identical(result, plan.plan_for(question.viewpoint, question.night, question.objects))

    logging.info("compute plan", [
      ("site", "{question.site_id}"),
      ("objects", "{question.objects.size}"),
    ])
    plan.plan_for(question.viewpoint, question.night, question.objects)
  }
}

pub fn question_for(
  site_id: Str,
  saved: SavedSite,
  date: NightDate,
  take objects: Objects,
) -> PlanQuestion {
  spec site = saved.site
  claim result.site_id == site_id and result.revision == saved.revision
  claim identical(result.objects, old objects)
  claim result.night == night.night_of(date, site.longitude, site.clocks())
  claim identical(result.viewpoint, Viewpoint {
    latitude: site.latitude,
    longitude: site.longitude,
    elevation: site.elevation,
    min_altitude: site.min_altitude,
    max_moon_percent: site.max_moon_percent,
  })

  PlanQuestion {
    site_id,
    revision: saved.revision,
    viewpoint: saved.site.viewpoint(),
    night: night.night_of(date, saved.site.longitude, saved.site.clocks()),
    objects,
  }
}

// The cache goes by a question's JSON. That leaves nothing out, so two revisions, or two sites,
// never share an entry.
pub proof fn questions_have_their_own_keys(a: PlanQuestion, b: PlanQuestion) {
  claim if json.encode(a) == json.encode(b) {
    identical(json.try_decode<PlanQuestion>(json.encode(a)), some(a)) and identical(a, b)
  }
}

// A plan comes out of the cache's JSON as it went in.
pub proof fn plans_read_back(kept: Plan) {
  claim identical(json.try_decode<Plan>(json.encode(kept)), some(kept))
}
