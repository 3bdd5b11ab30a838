import server/scenarios
import ./catalog { CatalogObject }
import ./observers { Observer, observer_at }
import ./replies
import ./scenes {
  add_list, add_site, greenwich, list_json, plan_query, showpieces, sign_up, with_server,
}

test "a plan's page links to its sheet, in which names can't be formulas" with scenarios {
  with_server(() => {
    ann = sign_up("ann")
    query = plan_query(add_site(ann), add_list(ann, showpieces.replace("M81", "=1+1")))
    expect ann.get("/plan?{query}").contains("/plan.csv?{query}")

    reply = ann.get("/plan.csv?{query}")
    expect reply.header("content-type") == "text/csv; charset=utf-8"
    expect reply.header("content-disposition")
      .contains(`attachment; filename="plan-2027-01-07.csv"`)
    expect reply.body.starts_with("\u{feff}")  // Excel needs this mark, which `lines` skips.
    expect reply.body.replace(`"`, "").lines() == [
      "Plan,Greenwich, night of Thursday 7 January 2027,,,,,,,,,",
      "List,Showpieces,,,,,,,,,",
      "Position,51.4769° N, 0.0005° W,,,,,,,,,",
      "Elevation,46 m,,,,,,,,,",
      "Minimum altitude,20°,,,,,,,,,",
      "Time zone,Europe/London (GMT unless marked),,,,,,,,,",
      "Astronomical dusk,Thu 18:11,,,,,,,,,",
      "Astronomical dawn,Fri 06:02,,,,,,,,,",
      "Moon,0% lit, waxing,,,,,,,,,",
      "Moonrise,Fri 08:47,,,,,,,,,",
      "Moonset,Thu 15:29,,,,,,,,,",
      "Moonless darkness,Thu 18:11 to Fri 06:02,,,,,,,,,",
      "Moon ignored up to,0% lit,,,,,,,,,",
      ",,,,,,,,,,",
      "Object,RA (J2000),Dec (J2000),Class,Rise,Transit,Set,Viewing windows,From Moon"
        + ",Moon-free windows,Look at",
      "M42,05h 35m 17s,05° 23′ S,Rises and sets,Thu 16:52,Thu 22:28,Fri 04:03,Thu 19:16 to Fri 01:39"
        + ",140°,Thu 19:16 to Fri 01:39,Thu 22:28",
      "'=1+1,09h 55m 33s,69° 04′ N,Circumpolar,—,Fri 02:48,—,Thu 18:11 to Fri 06:02"
        + ",131°,Thu 18:11 to Fri 06:02,Fri 02:48",
      "47 Tuc,00h 24m 06s,72° 05′ S,Never rises,—,—,—,None,62°,None,—",
    ]
  })
}

test "the sheet for a site below sea level has no stray apostrophe" with scenarios {
  with_server(() => {
    ann = sign_up("ann")
    site = add_site(ann, greenwich.replace(`"elevation":46`, `"elevation":-430`))
    sheet = ann.get("/plan.csv?{plan_query(site, add_list(ann))}").body
    expect sheet.contains("430 m") and not sheet.contains("'")
  })
}

const dates: List<Text> = [
  "Mar 50", "MAR12", "1-Mar", "6 Oct", "Dec 1", "Sept 3", "jan. 7, 2027", "7/Jan/27",
  "7 January 21:30",
]

const ordinary_names: List<Text> = [
  "M42", "NGC 6946", "47 Tuc", "Markarian 50", "Mayall 2", "Octans 1", "R Oct", "May", "Dec +60",
  "Jan 7 targets", "Mar-Apr 2027", "12",
]

const numbers_and_formulas: List<Text> = ["1-2", "+40 1234", "=Mar 50", "-1 Mar"]

// The site is called "Jan 7", and the list "March 2027".
fn observer_of(names: [Text]) -> Observer {
  objects = names.map(name => CatalogObject { name, ra_hours: 22.9, dec_degrees: 60.4 })
  observer_at(greenwich.replace("Greenwich", "Jan 7"), list_json("March 2027", objects))
}

test "on the sheet, a date, a number or a formula has one apostrophe, and other names have none"
    with scenarios {
  with_server(() => {
    marked = dates + numbers_and_formulas
    ann = observer_of(marked + ordinary_names)
    sheet = replies.read_sheet(ann.member, plan_query(ann.site, ann.list))
    expect sheet.column("Object") == marked.map(name => "'{name}") + ordinary_names
    expect sheet.rows[0] == [
      "'Mar 50",
      "22h 54m 00s",
      "60° 24′ N",
      "Circumpolar",
      "—",
      "Thu 15:47",
      "—",
      "Thu 18:11 to Fri 06:02",
      "96°",
      "Thu 18:11 to Fri 06:02",
      "Thu 18:11",
    ]

    expect sheet.title == "Jan 7, night of Thursday 7 January 2027"
    expect sheet.facts[0] == ("List", "'March 2027")
  })
}

test "on the sheet, a name's own apostrophe is doubled, and its quotes and odd spaces are kept"
    with scenarios {
  with_server(() => {
    unchanged: List<Text> = [`M31, "Andromeda"`, "Mar\u{a0}50"]
    ann = observer_of(["'Mar 50", "M1;=2"] + unchanged)
    sheet = replies.read_sheet(ann.member, plan_query(ann.site, ann.list))
    expect sheet.column("Object") == ["''Mar 50", "M1;'=2"] + unchanged
  })
}

test "the page, the JSON and the stored list add no apostrophe to a name" with scenarios {
  with_server(() => {
    names = dates + numbers_and_formulas + ordinary_names
    ann = observer_of(names)
    query = plan_query(ann.site, ann.list)
    _ = replies.read_sheet(ann.member, query)  // This one puts the plan in the cache.

    page = replies.read_page(ann.member, query)
    expect page.column("Object") == names and page.fact("List") == "March 2027"
    expect page.title == "Jan 7, night of Thursday 7 January 2027"

    (plan, list) = (ann.member.get("/plan.json?{query}"), ann.member.get("/lists/{ann.list}"))
    expect plan.text_at("site") == "Jan 7" and plan.text_at("list") == "March 2027"
    expect list.text_at("name") == "March 2027"
    for i, name in names {
      expect plan.text_at("objects.{i}.name") == name and list.text_at("objects.{i}.name") == name
    }
  })
}

// The cells of the sheet for a list and an object that both have this name.
fn sheet_with(name: Str) -> List<List<Text>> {
  shown = Printout { title: "Home", facts: [("List", name)], rows: [[name, "22h 54m 00s"]] }
  var sheet = sheet_of(shown)
  csv.rows(sheet.take_text(), ',')
}

// A name that isn't a date has just the marks that csv gives to words. A date has those too, and
// exactly one in front.
fn check_marks(name: Str, is_date: Bool) {
  var words = csv.Writer.for_people(',', [:words])
  words.write_row([name, ""])
  var cell = csv.rows(words.take_text(), ',')[0][0]
  if is_date { cell = "'{cell.trim_prefix("'")}" }

  blanks = List.filled(9, Text(""))
  expect sheet_with(name) == [
    ["Plan", "Home"] + blanks,
    ["List", cell] + blanks,
    ["", ""] + blanks,
    headings,
    [cell, "22h 54m 00s"],
  ]
}

const months: List<Text> = [
  "january", "february", "march", "april", "may", "june", "july", "august", "september", "october",
  "november", "december", "jan", "feb", "mar", "apr", "jun", "jul", "aug", "sep", "sept", "oct",
  "nov", "dec",
]

// No run of these and the months spells a month.
const other_words: List<Text> = ["Markarian", "ar", "Juli", "Mai", "März", "x", "+", "=", "'", "٣"]

type Digit = Int where 0 <= it <= 9
type Filler = digit(Digit) | space | hyphen | slash | period | comma | colon
type Fillers = List<Filler> where it.size <= 5

fn text_of(fillers: [Filler]) -> Text {
  fillers
    .map(filler => match filler {
      :digit(digit) => "{digit}"
      :space => " "
      :hyphen => "-"
      :slash => "/"
      :period => "."
      :comma => ","
      :colon => ":"
    })
    .join("")
}

type MonthNumber = Int where 0 <= it < 24
type OtherNumber = Int where 0 <= it < 10
type Word = month(number: MonthNumber, capitals: u16) | other(OtherNumber)

// Each bit of `capitals` is for one letter.
fn Word.spelling(self) -> Text {
  match self {
    :other(number) => other_words[number]
    :month(number, capitals) => {
      month = months[number]
      List
        .filled_by(month.size, i => {
          letter = month[i..i + 1]
          if (capitals >> i) % 2 == 1 { letter.upper_ascii() } else { Text(letter) }
        })
        .join("")
    }
  }
}

// The name is built from its parts, so the test knows what it is without reading it.
test "a name gains an apostrophe just if it's one month among digits and separators" (
  start: Fillers,
  first: Word?,
  middle: Fillers,
  second: Word?,
  end: Fillers,
) {
  spellings = [first, second].map(word => word?.spelling() else "")
  name = text_of(start) + spellings[0] + text_of(middle) + spellings[1] + text_of(end)
  has_digit = (start + middle + end).any(filler => filler is :digit(_))
  check_marks(name, has_digit and [first, second].filter_map(word => word) is [:month(_, _)])
}

test "of the ways to cut a month short, only its first three letters and Sept get an apostrophe" {
  for month in months {
    for size in 1..=month.size { check_marks("{month[..size]} 1", months.has(month[..size])) }
  }
}

test "beside a month, only a digit or one of six separators keeps the apostrophe" {
  for code in 32..127 {
    sign = "{Char(u8(code))}"
    is_allowed = "0123456789 -/.,:".contains(sign)
    check_marks("1{sign}May", is_allowed)
    check_marks("May 1{sign}", is_allowed)
    check_marks("May{sign}", "0123456789".contains(sign))
  }
}

test "a date keeps the apostrophe that stops a formula after its comma" {
  expect sheet_with("1,-Mar")[1][1] == "'1,'-Mar"
}
