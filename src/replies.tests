// Reads a plan back from each form that it's sent in, as a member would, and checks what's
// there. It calls nothing of the program's.
import csv
import json { Json }
import time { Timestamp }
import zone { Zone }
import server/scenarios { TestClient }

pub data SentSpan is Json { start: Timestamp, end: Timestamp }

pub data SentObject is Json {
  name: Text,
  class: Text,
  rise: Timestamp?,
  transit: Timestamp?,
  set: Timestamp?,
  windows: List<SentSpan>,
  moon_distance: Int,
  moon_free_windows: List<SentSpan>,
  look_at: Timestamp?,
}

pub data SentMoon is Json {
  percent_lit: Int,
  waxing: Bool,
  up_at_noon: Bool,
  rises: List<Timestamp>,
  sets: List<Timestamp>,
}

pub data SentPlan is Json {
  dusk: Timestamp?,
  dawn: Timestamp?,
  darkness: SentSpan?,
  moon: SentMoon,
  moonless: List<SentSpan>,
  objects: List<SentObject>,
}

pub fn read_json(member: TestClient, query: Str) -> SentPlan {
  json.decode<SentPlan>(member.get("/plan.json?{query}").body)
}

// All that's printed: the title, each fact with its label, and a row for each object.
pub data Printed {
  title: Text,
  facts: List<(Text, Text)>,
  headings: List<Text>,
  rows: List<List<Text>>,
}

pub fn Printed.fact(self, label: Str) -> Text {
  (@facts.first_where(fact => fact.0 == label) else panic("that fact is printed")).1
}

// The cell under this heading, in the row of the object that has this name.
pub fn Printed.cell(self, name: Str, heading: Str) -> Text {
  row = @rows.first_where(row => row[0] == name) else panic("that object is printed")
  row[@headings.find_where(text => text == heading) else panic("that column is printed")]
}

pub fn Printed.column(self, heading: Str) -> List<Text> { @rows.map(row => @cell(row[0], heading)) }

// Each piece of `html` that's between these tags.
fn between(html: Str, open: Str, close: Str) -> List<Text> {
  html.split_text(open).list()[1..].map(rest => copy rest.cut_text(close).0)
}

pub fn read_page(member: TestClient, query: Str) -> Printed {
  html = member.get("/plan?{query}").body
  rows = between(between(html, "<tbody>", "</tbody>")[0], "<tr>", "</tr>")
  (labels, texts) = (between(html, "<dt>", "</dt>"), between(html, "<dd>", "</dd>"))
  Printed {
    title: between(html, "<h1>", "</h1>")[0],
    facts: List.filled_by(labels.size, i => (labels[i], texts[i].replace("&#39;", "'"))),
    headings: between(html, "<th scope='col'>", "</th>"),
    rows: rows.map(row => between(row, "<td>", "</td>")),
  }
}

pub fn read_sheet(member: TestClient, query: Str) -> Printed {
  rows = csv.rows(member.get("/plan.csv?{query}").body, ',')
  gap = rows.find_where(row => row[0].is_empty()) else panic("a blank row ends the facts")
  Printed {
    title: rows[0][1],
    facts: rows[1..gap].map(row => (row[0], row[1])),
    headings: rows[gap + 1],
    rows: rows[gap + 2..],
  }
}

// Checks the JSON against the rules, and the page and the sheet against the JSON, which it returns.
pub fn read_every_form(member: TestClient, query: Str, clocks: Zone) -> SentPlan {
  (sent, printed) = (read_json(member, query), read_page(member, query))
  expect read_sheet(member, query) == printed
  (dusk, dawn) = (printed.fact("Astronomical dusk"), printed.fact("Astronomical dawn"))
  expect is_printed(dusk, sent.dusk, clocks, dusk.starts_with("None: "))
  expect is_printed(dawn, sent.dawn, clocks, dawn.starts_with("None: "))
  check_moonless(sent.moonless, sent.darkness.map(dark => List.filled(1, dark)) else [], sent.moon)
  check_moon(printed, sent.moon, clocks)
  check_stretches(printed.fact("Moonless darkness"), sent.moonless, clocks)
  expect printed.rows.size == sent.objects.size
  for i, object in sent.objects {
    check_rules(object, sent.darkness)
    if object.moon_free_windows != object.windows {
      check_moonless(object.moon_free_windows, object.windows, sent.moon)
    }

    check_row(printed.rows[i], object, clocks)
  }

  sent
}

fn check_rules(object: SentObject, darkness: SentSpan?) {
  expect (object.rise is not none) == (object.class == "rises_and_sets")
  expect (object.set is not none) == (object.class == "rises_and_sets")
  for i, window in object.windows {
    expect darkness is some(dark) and dark.start <= window.start < window.end <= dark.end
    expect i == 0 or object.windows[i - 1].end < window.start
  }

  expect (object.look_at is none) == object.windows.is_empty()
  if object.look_at is some(at) {
    expect darkness is some(dark) and dark.start <= at < dark.end
    expect is_in(object.windows, at)
    expect object.moon_free_windows.is_empty() or is_in(object.moon_free_windows, at)
  }
}

fn SentMoon.is_up(self, at: Timestamp) -> Bool {
  crossings = (@rises + @sets).count(crossing => crossing <= at)
  @up_at_noon == (crossings % 2 == 0)
}

fn is_in(spans: [SentSpan], at: Timestamp) -> Bool {
  spans.any(span => span.start <= at < span.end)
}

// `kept` is all of `whole` in which the Moon is down. Nothing changes between the times it tries.
fn check_moonless(kept: [SentSpan], whole: [SentSpan], moon: SentMoon) {
  for i, span in kept {
    expect span.start < span.end and (i == 0 or kept[i - 1].end < span.start)
  }

  for at in moon.rises + moon.sets + (kept + whole).flat_map(span => [span.start, span.end]) {
    expect is_in(kept, at) == (is_in(whole, at) and not moon.is_up(at))
  }
}

fn check_row(row: [Text], object: SentObject, clocks: Zone) {
  [name, _, _, class, rise, transit, set, windows, from_moon, moon_free, look_at] =
    row else panic("a row has eleven cells")
  expect name == object.name and class.lower_ascii().replace(" ", "_") == object.class
  expect is_printed(rise, object.rise, clocks, rise == "—")
  expect is_printed(transit, object.transit, clocks, transit == "—")
  expect is_printed(set, object.set, clocks, set == "—")
  expect is_printed(look_at, object.look_at, clocks, look_at == "—")

  expect from_moon == "{object.moon_distance}°"
  check_stretches(windows, object.windows, clocks)
  check_stretches(moon_free, object.moon_free_windows, clocks)
}

fn check_stretches(text: Str, sent: [SentSpan], clocks: Zone) {
  stretches = text.split_text(" and ").filter(stretch => stretch != "None")
  expect stretches.size == sent.size
  for i, window in sent {
    [start, end] = stretches[i].split_text(" to ").list() else panic("a window has two ends")
    expect is_read_near(start, window.start, clocks) and is_read_near(end, window.end, clocks)
  }
}

fn check_moon(printed: Printed, moon: SentMoon, clocks: Zone) {
  expect printed.fact("Moon")
    == "{moon.percent_lit}% lit, " + if moon.waxing { "waxing" } else { "waning" }
  for (text, sent) in [
    (printed.fact("Moonrise"), moon.rises),
    (printed.fact("Moonset"), moon.sets),
  ] {
    if (moon.rises + moon.sets).is_empty() {
      expect text == if moon.up_at_noon { "None: up all night" } else { "None: down all night" }
    } else {
      times = text.split_text(" and ").filter(time => time != "None")
      expect times.size == sent.size
      for i, at in sent { expect is_read_near(times[i], at, clocks) }
    }
  }
}

fn is_printed(text: Str, sent: Timestamp?, clocks: Zone, says_none: Bool) -> Bool {
  is_read_near(text, sent else return says_none, clocks)
}

// Whether the clocks come to this reading within half a minute of `sent`.
fn is_read_near(text: Str, sent: Timestamp, clocks: Zone) -> Bool {
  for seconds in -29..=30 {
    at = sent.moment() + 1s * seconds
    pattern = if clocks.to_local(at).time.second == 0 { "%a %H:%M" } else { "%a %H:%M:%S" }
    if text == clocks.format(pattern, at) or text == clocks.format("{pattern} %Z", at) {
      return true
    }
  }

  false
}
