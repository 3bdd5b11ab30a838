// The club's own examples of the time to look, through the server, and where the trees overrule it.
import time { Timestamp }
import server/scenarios
import ./fixtures { m13, m42, m81, ngc_6946, tuc_47 }
import ./observers { observer_at }
import ./scenes { greenwich, list_json, siding_spring, with_moon_distance, with_server }

with scenarios

const targets = list_json("Targets", [m42, m81, m13, tuc_47])

fn second_before(sent: Timestamp?) -> Timestamp {
  Timestamp.of((sent else panic("that time is sent")).moment() - 1s)
}

test "at new Moon, the time to look is the transit, or the last second before dawn" {
  with_server(() => {
    ann = observer_at(greenwich, targets)
    (plan, sent) = (ann.plan("2027-01-07"), ann.sent("2027-01-07"))
    expect plan.headings.last() == "Look at"
    expect plan.column("Object") == ["M42", "M81", "M13", "47 Tuc"]
    expect plan.column("Look at") == ["Thu 22:28", "Fri 02:48", "Fri 06:02", "—"]
    expect sent.objects.map(object => object.look_at)
      == [sent.objects[0].transit, sent.objects[1].transit, second_before(sent.dawn), none]
  })
}

test "an object waits for the Moon to set, unless it's as far off as its limit" {
  with_server(() => {
    ann = observer_at(greenwich, targets)
    (plan, sent) = (ann.plan("2027-01-14"), ann.sent("2027-01-14"))
    expect plan.fact("Moon") == "41% lit, waxing" and plan.cell("M42", "Transit") == "Thu 22:00"
    expect plan.column("Look at") == ["Thu 23:56", "Fri 02:20", "Fri 05:59", "—"]
    expect sent.objects[0].look_at == sent.moon.sets[0]

    for (limit, time_to_look) in [("74", "Thu 22:00"), ("75", "Thu 23:56")] {
      ann.replace_list(with_moon_distance(targets, "M42", limit))
      expect ann.plan("2027-01-14").cell("M42", "Look at") == time_to_look
    }
  })
}

test "the nearest transit needn't be the one that's listed" {
  with_server(() => {
    ann = observer_at(greenwich, list_json("Fireworks", [ngc_6946]))
    plan = ann.plan("2027-01-14")
    expect plan.column("Transit") == ["Thu 13:00"] and plan.column("Look at") == ["Fri 05:59"]

    ann.edit_site(`{"max_moon_percent":41}`)
    expect ann.plan("2027-01-14").column("Look at") == ["Thu 18:19"]
    sent = ann.sent("2027-01-14")
    expect sent.objects[0].look_at == sent.dusk
  })
}

test "with no moonless darkness, the time is chosen from all of the darkness" {
  with_server(() => {
    plan = observer_at(greenwich, targets).plan("2027-01-23")
    expect plan.fact("Moonless darkness") == "None"
    expect plan.column("Look at") == ["Sat 21:25", "Sun 01:45", "Sun 05:52", "—"]
    expect plan.column("Moon-free windows").all(text => text == "None")
  })
}

test "the time may be dusk or the last second before moonrise, and is marked once clocks change" {
  with_server(() => {
    ann = observer_at(greenwich, targets)
    (plan, sent) = (ann.plan("2027-03-27"), ann.sent("2027-03-27"))
    expect plan.column("Look at") == ["Sat 20:21", "Sat 21:37", "Sun 02:15 BST", "—"]
    expect sent.objects[0].look_at == sent.dusk
    expect sent.objects[2].look_at == second_before(sent.moon.rises[0])
  })
}

test "on a night that doesn't get dark, no object has a time" {
  with_server(() => {
    ann = observer_at(greenwich, targets)
    expect ann.plan("2027-06-21").column("Look at") == ["—", "—", "—", "—"]
    expect ann.sent("2027-06-21").objects.all(object => object.look_at is none)
  })
}

test "in Australia, the time is as the Moon rises, unless the site ignores any Moon" {
  with_server(() => {
    ann = observer_at(siding_spring, list_json("Toucan", [tuc_47]))
    expect ann.plan("2027-08-25").column("Look at") == ["Thu 01:26"]

    ann.edit_site(`{"max_moon_percent":100}`)
    expect ann.plan("2027-08-25").column("Look at") == ["Thu 02:14"]
  })
}

test "an object that's gone by moonset is looked at in moonlight, and not behind the trees" {
  with_server(() => {
    ann = observer_at(greenwich, targets)
    hidden = ann.plan("2027-01-16")
    expect hidden.cell("M42", "Viewing windows") == "Sat 18:41 to Sun 01:04"
    expect hidden.fact("Moonset") == "Sun 02:39" and hidden.cell("M42", "Look at") == "Sat 21:52"

    set = ann.plan("2027-01-17")
    expect set.cell("M42", "Set") == "Mon 03:24" and set.fact("Moonset") == "Mon 04:05"
    expect set.cell("M42", "Look at") == "Sun 21:48"

    // With no trees, it's still in view at moonset on the first of those nights.
    ann.edit_site(`{"min_altitude":0}`)
    expect ann.plan("2027-01-16").cell("M42", "Look at") == "Sun 02:39"
  })
}

test "an object that rises, but is behind the trees for all of the darkness, has no time" {
  with_server(() => {
    ann = observer_at(greenwich, targets)
    plan = ann.plan("2027-03-29")
    expect plan.cell("M42", "Class") == "Rises and sets"
    expect plan.cell("M42", "Viewing windows") == "None" and plan.cell("M42", "Look at") == "—"

    ann.edit_site(`{"min_altitude":10}`)
    expect ann.plan("2027-03-29").cell("M42", "Look at") == plan.fact("Astronomical dusk")
  })
}
