import json
import server/scenarios
import ./observers { Observer, observer_at }
import ./replies
import ./scenes { greenwich, plan_query, with_server }

const dates: List<Text> = [
  "Mar 50", "MAR12", "1-Mar", "6 Oct", "Dec 1", "Sept 3", "jan. 7, 2027", "7/Jan/27",
  "7 January 21:30",
]

const ordinary_names: List<Text> = [
  "M42", "NGC 6946", "47 Tuc", "Markarian 50", "Mayall 2", "Octans 1", "R Oct", "May", "Dec +60",
  "Jan 7 targets", "Mar-Apr 2027", "12",
]

const numbers_and_formulas: List<Text> = ["1-2", "+40 1234", "=Mar 50", "-1 Mar"]

// The site is called "Jan 7", and the list "March 2027".
fn observer_of(names: [Text]) -> Observer {
  objects = names.map(name => {
    json.object().put("name", name).put("ra_hours", 22.9).put("dec_degrees", 60.4).finish()
  })

  observer_at(
    greenwich.replace("Greenwich", "Jan 7"),
    `{"name":"March 2027","objects":[` + objects.join(",") + "]}",
  )
}

test "on the sheet, a date, a number or a formula has one apostrophe, and other names have none"
    with scenarios {
  with_server(() => {
    marked = dates + numbers_and_formulas
    ann = observer_of(marked + ordinary_names)
    sheet = replies.read_sheet(ann.member, plan_query(ann.site, ann.list))
    expect sheet.column("Object") == marked.map(name => "'{name}") + ordinary_names
    expect sheet.rows[0] == [
      "'Mar 50",
      "22h 54m 00s",
      "60° 24′ N",
      "Circumpolar",
      "—",
      "Thu 15:47",
      "—",
      "Thu 18:11 to Fri 06:02",
      "96°",
      "Thu 18:11 to Fri 06:02",
      "Thu 18:11",
    ]

    expect sheet.title == "Jan 7, night of Thursday 7 January 2027"
    expect sheet.facts[0] == ("List", "'March 2027")
  })
}

test "the page, the JSON and the stored list add no apostrophe to a name" with scenarios {
  with_server(() => {
    names = dates + numbers_and_formulas + ordinary_names
    ann = observer_of(names)
    query = plan_query(ann.site, ann.list)
    _ = replies.read_sheet(ann.member, query)  // This one puts the plan in the cache.

    page = replies.read_page(ann.member, query)
    expect page.column("Object") == names and page.fact("List") == "March 2027"
    expect page.title == "Jan 7, night of Thursday 7 January 2027"

    (plan, list) = (ann.member.get("/plan.json?{query}"), ann.member.get("/lists/{ann.list}"))
    expect plan.text_at("site") == "Jan 7" and plan.text_at("list") == "March 2027"
    expect list.text_at("name") == "March 2027"
    for i, name in names {
      expect plan.text_at("objects.{i}.name") == name and list.text_at("objects.{i}.name") == name
    }
  })
}
