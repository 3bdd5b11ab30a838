import ./fixtures { m13, m42, plan_on, viewpoint_at }
import ./model { date }

test "on a midsummer night that never gets dark, objects have times but no windows" {
  plan = plan_on(date("2027-06-21"), viewpoint_at(51.5, 0.0, 0.0), [m13])
  expect plan.dusk() is none and plan.dawn() is none
  expect plan.sightings[0].course is :rises_and_sets(_, _, _)
  expect plan.sightings[0].windows.is_empty()
}

test "the polar night has no dusk or dawn, and what's up is in view for all of it" {
  plan = plan_on(date("2027-06-21"), viewpoint_at(-90.0, 0.0, 5.0), [m42, m13])
  expect plan.dusk() is none and plan.dawn() is none
  expect plan.sightings[0].course is :circumpolar(_) and plan.sightings[0].windows == [plan.night]
  expect plan.sightings[1].course is :never_rises and plan.sightings[1].windows.is_empty()
}

test "a plan reads back from JSON, unless a window has strayed into twilight" {
  plan = plan_on(date("2026-12-10"), viewpoint_at(51.5, 0.0, 10.0), [m13, m42])
  text = json.encode(plan)
  expect json.try_decode<Plan>(text) == plan

  dusk = plan.dusk() else panic("it gets dark")
  strayed = text.replace(`[{"start":` + "{dusk}", `[{"start":` + "{dusk - 1}")
  expect json.try_decode<Plan>(strayed) is none
}
