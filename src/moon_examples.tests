// The club's own examples of the Moon in a plan, through the server.
import server/scenarios
import ./observers { observer_at }
import ./replies { Printed }
import ./scenes { favorites, greenwich, siding_spring, with_moon_distance, with_server }

with scenarios

fn Printed.moon_free(self, name: Str) -> Text { @cell(name, "Moon-free windows") }

test "a waxing Moon leaves each object the part of its window after moonset" {
  with_server(() => {
    ann = observer_at(greenwich)
    plan = ann.plan("2027-01-14")
    expect plan.fact("Moon") == "41% lit, waxing"
    expect ann.sent("2027-01-14").moon.up_at_noon
    expect plan.fact("Moonset") == "Thu 23:56" and plan.fact("Moonrise") == "Fri 10:27"
    expect plan.fact("Moonless darkness") == "Thu 23:56 to Fri 05:59"
    expect plan.cell("M42", "Viewing windows") == "Thu 18:48 to Fri 01:12"
    expect plan.cell("47 Tuc", "Class") == "Never rises"
    for (name, from_moon, moon_free) in [
      ("M42", "74°", "Thu 23:56 to Fri 01:12"),
      ("M81", "97°", "Thu 23:56 to Fri 05:59"),
      ("47 Tuc", "81°", "None"),
    ] {
      expect plan.cell(name, "From Moon") == from_moon and plan.moon_free(name) == moon_free
    }
  })
}

test "a Moon that's no fuller than the site's limit bothers nothing" {
  with_server(() => {
    ann = observer_at(greenwich)
    before = ann.plan("2027-01-14")

    for change in [`{"max_moon_percent":41}`, `{"name":"Park"}`] {
      ann.edit_site(change)
      plan = ann.plan("2027-01-14")
      expect plan.column("Moon-free windows") == before.column("Viewing windows")
      expect plan.fact("Moon ignored up to") == "41% lit"
      expect plan.fact("Moonless darkness") == before.fact("Moonless darkness")
    }

    ann.edit_site(`{"max_moon_percent":40}`)
    expect ann.plan("2027-01-14").rows == before.rows
  })
}

test "a full Moon bothers every object but those that are as far off as their limits" {
  with_server(() => {
    ann = observer_at(greenwich)
    plan = ann.plan("2027-01-23")
    expect plan.fact("Moon") == "97% lit, waning"
    expect plan.fact("Moonrise") == "Sat 18:08" and plan.fact("Moonset") == "Sun 08:47"
    expect plan.fact("Moonless darkness") == "None" and plan.cell("M45", "From Moon") == "85°"
    expect plan.column("Moon-free windows").all(text => text == "None")

    sent = ann.sent("2027-01-23")
    expect sent.moonless.is_empty()
    expect sent.objects.count(object => object.moon_free_windows.is_empty()) == 4

    m42_limited = with_moon_distance(favorites, "M42", "30")
    ann.replace_list(with_moon_distance(m42_limited, "M45", "85"))
    limited = ann.plan("2027-01-23")
    expect limited.moon_free("M45") == "Sat 18:31 to Sun 01:28"
    expect limited.moon_free("M42") == "Sat 18:31 to Sun 00:36"
    expect limited.moon_free("M81") == "None" and limited.fact("Moonless darkness") == "None"

    ann.replace_list(with_moon_distance(m42_limited, "M45", "86"))
    expect ann.plan("2027-01-23").moon_free("M45") == "None"
  })
}

test "a new Moon takes nothing away, a Moon may not rise, and a light night has nothing to give" {
  with_server(() => {
    ann = observer_at(greenwich)
    new = ann.plan("2027-01-07")
    expect new.fact("Moon").starts_with("0% lit")
    expect new.fact("Moonset") == "Thu 15:29" and new.fact("Moonrise") == "Fri 08:47"
    expect new.fact("Moonless darkness")
      == "{new.fact("Astronomical dusk")} to {new.fact("Astronomical dawn")}"
    expect new.column("Moon-free windows") == new.column("Viewing windows")

    gibbous = ann.plan("2027-01-18")
    expect gibbous.fact("Moonrise") == "None" and gibbous.fact("Moonset") == "Tue 05:27"

    summer = ann.plan("2027-06-21")
    expect summer.fact("Moon") == "92% lit, waning" and summer.fact("Moonrise") == "Mon 23:12"
    expect summer.fact("Moonless darkness") == "None"
    expect summer.column("Moon-free windows").all(text => text == "None")
  })
}

test "a moonrise after the clocks change is marked, and trees don't put it off" {
  with_server(() => {
    ann = observer_at(greenwich)
    for trees in [`{"min_altitude":20}`, `{"min_altitude":0}`] {
      ann.edit_site(trees)
      plan = ann.plan("2027-03-27")
      expect plan.fact("Moon") == "69% lit, waning" and plan.fact("Moonrise") == "Sun 02:15 BST"
      expect plan.moon_free("M81") == "Sat 20:21 to Sun 02:15 BST"
    }
  })
}

test "in Australia, a waning Moon leaves the evening free" {
  with_server(() => {
    plan = observer_at(siding_spring).plan("2027-08-25")

    expect plan.fact("Moon") == "45% lit, waning" and plan.fact("Moonrise") == "Thu 01:26"
    expect plan.cell("47 Tuc", "From Moon") == "107°"
    expect plan.moon_free("47 Tuc") == "Wed 19:04 to Thu 01:26"
    expect plan.cell("M42", "Viewing windows") != "None" and plan.moon_free("M42") == "None"
  })
}

test "in the Arctic, the Moon may stay up, stay down, or rise twice" {
  with_server(() => {
    ann = observer_at(
      `{"name":"Longyearbyen","latitude":78.22,"longitude":15.63,"elevation":0,`
        + `"min_altitude":20,"time_zone":"Europe/Oslo"}`
    )

    up = ann.plan("2027-01-18")
    expect up.fact("Moonrise") == "None: up all night" and up.fact("Moonset") == up.fact("Moonrise")
    expect up.fact("Moonless darkness") == "None"

    down = ann.plan("2027-01-03")
    expect down.fact("Moonrise") == "None: down all night"
    expect down.fact("Moonset") == "None: down all night"
    expect down.fact("Moonless darkness")
      == "{down.fact("Astronomical dusk")} to {down.fact("Astronomical dawn")}"

    twice = ann.plan("2026-12-16")
    expect twice.fact("Moonrise") == "Wed 12:36 and Thu 11:27"
    expect twice.fact("Moonset") == "Wed 23:16"
  })
}
