// A plan as it's sent to programs. Times are in UTC, and one that doesn't exist is null.
import json { Json }
import time { Timestamp }
import ./agenda { Agenda }
import ./look_at { time_to_look }
import ./moon { Moon }
import ./plan { Sighting }
import ./sky { Instant }
import ./span { Span }
import ./track { Class }

data SpanResponse is Json { start: Timestamp, end: Timestamp }

data ObjectResponse {
  name: Text,
  class: Class,
  rise: Timestamp?,
  transit: Timestamp?,
  set: Timestamp?,
  windows: List<SpanResponse>,
  moon_distance: Int,
  moon_free_windows: List<SpanResponse>,
  look_at: Timestamp?,
}

ObjectResponse is Json { writes_null = true }

data MoonResponse is Json {
  percent_lit: Int,
  waxing: Bool,
  up_at_noon: Bool,
  rises: List<Timestamp>,
  sets: List<Timestamp>,
}

pub data PlanResponse {
  site: Text,
  list: Text,
  night: time.Date,
  dusk: Timestamp?,
  dawn: Timestamp?,
  darkness: SpanResponse?,
  moon: MoonResponse,
  moonless: List<SpanResponse>,
  objects: List<ObjectResponse>,
}

pub PlanResponse is Json { writes_null = true }

// A Timestamp only reaches the years 0 to 9999, which is far beyond any night that can be asked
// for.
spec fn fits_timestamp(at: Int) -> Bool { -62_167_219_200 <= at <= 253_402_300_799 }

spec fn is_time(sent: Timestamp, at: Int) -> Bool {
  if fits_timestamp(at) { sent.to_parts() == (at, 0) }
}

spec fn is_time_if_any(sent: Timestamp?, wanted: Instant?) -> Bool {
  if wanted is some(at) { sent is some(time) and is_time(time, at) } else { sent is none }
}

spec fn SpanResponse.shows(self, span: Span) -> Bool {
  is_time(@start, span.start) and is_time(@end, span.end)
}

spec fn are_spans(sent: [SpanResponse], spans: [Span]) -> Bool {
  sent.size == spans.size and every i, span in spans { sent[i].shows(span) }
}

spec fn are_times(sent: [Timestamp], times: [Instant]) -> Bool {
  sent.size == times.size and every i, at in times { is_time(sent[i], at) }
}

// It has the object's class, just the times of that class, each window in its place, and the time
// to look.
spec fn ObjectResponse.shows(self, sighting: Sighting) -> Bool {
  has_course = match sighting.course {
    :rises_and_sets(rise, transit, set) => @class is :rises_and_sets
      and is_time_if_any(@rise, rise)
      and is_time_if_any(@transit, transit)
      and is_time_if_any(@set, set)
    :circumpolar(transit) => @class is :circumpolar
      and @rise is none
      and is_time_if_any(@transit, transit)
      and @set is none
    :never_rises => @class is :never_rises and @rise is none and @transit is none and @set is none
  }

  @name == sighting.object.name
    and has_course
    and are_spans(@windows, sighting.windows)
    and @moon_distance == sighting.moon_distance
    and are_spans(@moon_free_windows, sighting.moon_free_windows)
    and is_time_if_any(@look_at, time_to_look(sighting))
}

spec fn second_of(sent: Timestamp) -> Int { sent.to_parts().0 }

// The rules on windows, as a reader would check them with nothing but the reply.
spec fn ObjectResponse.has_sound_windows(self, darkness: SpanResponse?) -> Bool {
  every i, window in @windows {
    darkness is some(dark)
      and second_of(dark.start)
        <= second_of(window.start)
        < second_of(window.end)
        <= second_of(dark.end)
      and every j in i + 1..@windows.size { second_of(window.end) < second_of(@windows[j].start) }
  }
}

pub fn response_for(agenda: Agenda) -> PlanResponse {
  spec plan = agenda.plan
  claim result.site == agenda.site.name and result.list == agenda.list_name
  claim result.night == agenda.date
  claim is_time_if_any(result.dusk, plan.dusk()) and is_time_if_any(result.dawn, plan.dawn())
  claim if plan.darkness is some(dark) {
    result.darkness is some(sent) and sent.shows(dark)
  } else {
    result.darkness is none
  }

  claim result.moon.percent_lit == plan.moon.percent_lit
    and result.moon.waxing == plan.moon.is_waxing
  claim result.moon.up_at_noon == plan.moon.is_up_at_noon(plan.night)
  claim are_times(result.moon.rises, plan.moon.rises(plan.night))
  claim are_times(result.moon.sets, plan.moon.sets(plan.night))
  claim are_spans(result.moonless, plan.moonless)
  claim result.objects.size == plan.sightings.size
    and every i, sighting in plan.sightings { result.objects[i].shows(sighting) }

  claim if fits_timestamp(plan.night.start) and fits_timestamp(plan.night.end) {
    every object in result.objects { object.has_sound_windows(result.darkness) }
  }

  PlanResponse {
    site: agenda.site.name,
    list: agenda.list_name,
    night: agenda.date,
    dusk: agenda.plan.dusk().map(timestamp),
    dawn: agenda.plan.dawn().map(timestamp),
    darkness: agenda.plan.darkness.map(span_response),
    moon: moon_response(agenda.plan.moon, agenda.plan.night),
    moonless: agenda.plan.moonless.map(span_response),
    objects: agenda.plan.sightings.map(object_response),
  }
}

fn moon_response(moon: Moon, night: Span) -> MoonResponse {
  MoonResponse {
    percent_lit: moon.percent_lit,
    waxing: moon.is_waxing,
    up_at_noon: moon.is_up_at_noon(night),
    rises: moon.rises(night).map(timestamp),
    sets: moon.sets(night).map(timestamp),
  }
}

fn object_response(sighting: Sighting) -> ObjectResponse {
  claim result.shows(sighting)

  ObjectResponse {
    name: sighting.object.name,
    class: sighting.course.class(),
    rise: sighting.course.rise().map(timestamp),
    transit: sighting.course.transit().map(timestamp),
    set: sighting.course.set().map(timestamp),
    windows: sighting.windows.map(span_response),
    moon_distance: sighting.moon_distance,
    moon_free_windows: sighting.moon_free_windows.map(span_response),
    look_at: time_to_look(sighting).map(timestamp),
  }
}

fn span_response(span: Span) -> SpanResponse {
  SpanResponse { start: timestamp(span.start), end: timestamp(span.end) }
}

fn timestamp(at: Instant) -> Timestamp { Timestamp.of(Moment.from_seconds(at)) }
