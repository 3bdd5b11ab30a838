// A plan as it's sent to programs. Times are in UTC, and one that doesn't exist is null.
import json { Json }
import time { Timestamp }
import ./agenda { Agenda }
import ./night { Span }
import ./plan { Sighting }
import ./sky { Instant }
import ./track { Class }

data SpanResponse is Json { start: Timestamp, end: Timestamp }

data ObjectResponse {
  name: Text,
  class: Class,
  rise: Timestamp?,
  transit: Timestamp?,
  set: Timestamp?,
  windows: List<SpanResponse>,
}

ObjectResponse is Json { writes_null = true }

pub data PlanResponse {
  site: Text,
  list: Text,
  night: time.Date,
  dusk: Timestamp?,
  dawn: Timestamp?,
  darkness: SpanResponse?,
  objects: List<ObjectResponse>,
}

pub PlanResponse is Json { writes_null = true }

pub fn response_for(agenda: Agenda) -> PlanResponse {
  PlanResponse {
    site: agenda.site.name,
    list: agenda.list_name,
    night: agenda.date,
    dusk: agenda.plan.dusk().map(timestamp),
    dawn: agenda.plan.dawn().map(timestamp),
    darkness: agenda.plan.darkness.map(span_response),
    objects: agenda.plan.sightings.map(object_response),
  }
}

fn object_response(sighting: Sighting) -> ObjectResponse {
  claim result.class == sighting.course.class()
  claim (result.rise is not none) == (result.class is :rises_and_sets)
  claim (result.set is not none) == (result.class is :rises_and_sets)

  ObjectResponse {
    name: sighting.object.name,
    class: sighting.course.class(),
    rise: sighting.course.rise().map(timestamp),
    transit: sighting.course.transit().map(timestamp),
    set: sighting.course.set().map(timestamp),
    windows: sighting.windows.map(span_response),
  }
}

fn span_response(span: Span) -> SpanResponse {
  SpanResponse { start: timestamp(span.start), end: timestamp(span.end) }
}

fn timestamp(at: Instant) -> Timestamp { Timestamp.of(Moment.from_seconds(at)) }
