// The cache of computed plans.
import json { Json }
import logging
import server/cached
import ./catalog { Objects }
import ./night { Span }
import ./plan { Plan }
import ./site { SavedSite, Viewpoint }

// A cached plan's key. It has all that the plan is computed from, so no plan can be out of date,
// even one that was being computed during an edit. The cache can't remove an entry, so a new
// `revision` discards a site's plans by putting them out of reach.
pub data PlanQuestion is Json {
  site_id: Text,
  revision: Int,
  viewpoint: Viewpoint,
  night: Span,
  objects: Objects,
}

pub data Planner {}

pub Planner is cached.Source {
  name = "plans"
  ttl = 24h

  fn answer(self, question: PlanQuestion) -> Plan {
    logging.info("compute plan", [
      ("site", "{question.site_id}"),
      ("objects", "{question.objects.size}"),
    ])
    plan.plan_for(question.viewpoint, question.night, question.objects)
  }
}

pub fn question_for(
  site_id: Str,
  saved: SavedSite,
  night: Span,
  take objects: Objects,
) -> PlanQuestion {
  claim result.site_id == site_id and result.revision == saved.revision

  PlanQuestion {
    site_id,
    revision: saved.revision,
    viewpoint: saved.site.viewpoint(),
    night,
    objects,
  }
}
