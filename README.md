# Nightly object visibility

An HTTP service that tells an observing club what will be up, and when, from each member's site.
For a site, a list of objects and a night, it gives astronomical dusk and dawn, each object's rise,
transit and set, and the windows when it's above the site's minimum altitude in a dark sky. An
object that never sets or never rises is labeled so. It also gives the Moon's phase, rises and sets,
the moonless darkness, when each object is free of the Moon, and one time to look at it. A plan comes
as a web page, a sheet or JSON.

## Running it

    stet build
    tmp/main

It listens on `HOST` and `PORT` (127.0.0.1:8080), and keeps its data in the folder `DATA` (data/).
Behind a TLS proxy, set `STET_BEHIND_PROXY=https`, and `HOSTS` to the names that it answers to.

**Set `JOIN_CODE` on any server that others can reach.** `POST /join` then needs the same text in a
field `code`, and gets 403 without it. If it isn't set, anyone may join. A code of under 12
characters, even an empty one, stops the server at startup. Guesses aren't limited, so choose a long
random one. Members need no code to sign in, so you can change it at a restart.

Join, register a site and a list, and ask for a plan:

    api() { path=$1; shift; curl -s -b cookies -c cookies "127.0.0.1:8080$path" "$@"; }
    api /join --json '{"name": "ann", "password": "a long password"}'
    site=$(api /sites --json '{"name": "Greenwich", "latitude": 51.4769, "longitude": -0.0005,
      "elevation": 46, "min_altitude": 20, "time_zone": "Europe/London"}' | cut -d'"' -f4)
    list=$(api /lists --json '{"name": "Showpieces", "objects": [
      {"name": "M42", "ra_hours": 5.5881, "dec_degrees": -5.3911},
      {"name": "M81", "ra_hours": 9.9259, "dec_degrees": 69.0653}]}' | cut -d'"' -f4)
    api "/plan.csv?site=$site&list=$list&night=2027-01-07"

Or open http://127.0.0.1:8080/ in a browser, sign in, and choose the plan there.

| Route | What it does |
|-|-|
| `POST /join`, `/login`, `/logout` | Accounts. A session is a cookie |
| `DELETE /me` | Deletes your account, sites and lists. It gets 403 without your `password` |
| `GET`, `POST /sites` and `GET`, `PATCH`, `DELETE /sites/:id` | Your sites |
| `GET`, `POST /lists` and `GET`, `PUT`, `DELETE /lists/:id` | Your lists, which hold up to 50,000 objects in all |
| `GET /plan?site=ID&list=ID&night=DATE` | The plan for the night that begins on that date, as a page |
| `GET /plan.csv?…` | The same, as a sheet to print |
| `GET /plan.json?…` | The same, as JSON, with times in UTC |
| `GET /healthz` | Whether the server is up |

Latitude is in degrees north, longitude in degrees east, elevation in meters and minimum altitude in
degrees. An object's coordinates are J2000. The page and the sheet show times in the site's
`time_zone`, which is UTC if it's left out. NOTES.md has the finer rules and the limits.

A plan has one dark stretch. Within 6° of a pole, as the polar night begins or ends, a night can
have two. The plan has the deeper one, and leaves out the other, in which the Sun is less than 0.02°
past the limit. At 89° that's minutes, but at 89.95° N, 150° W on 2027-01-28 it's five hours, and
the plan keeps three.

## The Moon
An object's Moon-free windows are its viewing windows, less the time when a Moon that bothers it is
up. The Moon bothers every object, unless one of two limits says otherwise:

| Field | Of | The Moon doesn't bother | If it's left out |
|-|-|-|-|
| `max_moon_percent`, 0 to 100 | A site | Any object, if it's at most this percent lit | 0 |
| `min_moon_distance`, 0 to 180 | An object | That object, if it's at least this many degrees away | No limit |

The JSON has `moon` (with `percent_lit`, `waxing`, `up_at_noon`, `rises` and `sets`), `moonless`,
and each object's `moon_distance` and `moon_free_windows`.

The Moon's place is right to about 0.02° today, and to about 0.03° back to 1900. That moves a rise
or a set by seconds, or by minutes where the Moon skims the horizon. Later years depend on how the
Earth's spin slows, which the program leaves out. By the usual forecast, the error grows to about
0.04° in 2100 and 0.08° in 2200, and that forecast is itself uncertain.

Data from before the Moon was added opens with neither limit set. An older release can't read the
rows that this one saves, so keep a backup if you may go back.

## The time to look
An object's time to look is the second of the darkness when it stands highest, which is the one
nearest to any of its transits. If the Moon bothers it, that's chosen from the moonless darkness, if
the night has any. Of two seconds that tie, it's the earlier. It's the last column of the page and
the sheet, "Look at", and each object's `look_at` in the JSON.

It's never a time when the object is behind your trees. One that only clears them in moonlight gets
its highest moonlit second, and its Moon-free windows say "None". One with no viewing window has "—"
and null, as when it never rises or the night doesn't get dark.

## What's proved
Each proof is about calls that return, and takes Stet's libraries at their word.

**The plan**
- For the site's latitude and its declination on the night, each object in a computed plan is
  exactly one of rising and setting, circumpolar or never rising, by the textbook's conditions for a
  horizon 34′ down. Only the first kind has rise and set times. Working out that declination from
  the catalog's, and turning degrees into whole millionths, are only tested.
- In every plan, cached or not, each window lies inside the darkness, and the darkness inside the
  night. An object's windows are in order and never touch, and one that never rises has none.
- In a computed plan, an object's windows cover just the seconds when it's dark and the object is
  above that site's trees. Working out its transit, and how long it stays above the trees once the
  air has lifted it, is only tested.
- By the program's formula for the Sun, it's over 18° down in the first and last seconds of the
  darkness, and isn't in the night's seconds just outside it. A night only has no darkness if the
  Sun is never that low at any of its minutes. That it stays down in between is only tested. So is
  that there's no other dark stretch, which holds only up to 84° of latitude (see above).
- The step that allows for the date line puts a noon on the date that was asked for, by the offset
  that it's given. Finding that offset, the noon and the Sun's transit is only tested.
- There's a dusk just when the darkness starts after noon, and a dawn just when it ends before the
  next noon.

**The Moon**
- In every plan, cached or not, an object's Moon-free windows lie inside its viewing windows, and
  the moonless darkness lies inside the darkness. Their stretches are in order, and never touch.
- In a computed plan, an object's Moon-free windows cover just the seconds of its viewing windows
  when the plan's Moon is down or doesn't bother it, by the plan's percent and distance and the two
  limits. The moonless darkness covers just the dark seconds when that Moon is down. Working out the
  percent, the waxing and the distance is only tested.
- The plan's Moon is up or down as the program's formula for its upper edge says, at each of the
  night's minutes and on both sides of each rise and set. The seconds in between are only tested.
- The rises and sets are just the seconds when the plan's Moon comes up or goes down, in order.

**The time to look**
- In every plan, cached or not, an object has a time to look just when it has a viewing window. The
  time is inside one of those windows, and so inside the darkness.
- It's the second nearest to a transit in the object's Moon-free windows, or in its viewing windows
  if it has no Moon-free ones, and the earliest of any that tie. That the object stands highest then
  is only tested.
- In a computed plan, take the second nearest to a transit in the darkness, or in the moonless
  darkness if there is any and the Moon bothers the object. Whenever that's in a viewing window,
  it's the time to look.

**What a member is sent**
- The JSON has the plan's own dusk, dawn and darkness, and each object's class, times and windows,
  in order and to the second. So the rules on windows hold of it too. That's for times in the years
  0 to 9999, and the proof stops at the record that's encoded.
- It also has the plan's own Moon and moonless darkness, and each object's distance, Moon-free
  windows and time to look, in the same way.
- The printout that the page and the sheet share has the plan's dusk and dawn, and a row for each
  object with its class, just the times of that class, and every window in order. Spelling a time
  as a weekday and a clock reading, and laying the printout out as HTML or CSV, are only tested.
- The printout also has the moonless darkness, and each object's distance, every Moon-free window in
  order, and its time to look. Its other facts about the Moon are only tested.
- Rounding moves a time by at most 30 seconds. After it, windows are still inside the rounded
  darkness and in order, and don't overlap, though they may meet or have no length. The same goes
  for Moon-free windows, inside the rounded viewing windows.

**Editing a site**
- No route can change a site's position, minimum altitude or limit on the Moon without raising its
  revision, and a revision never goes back.
- The page, the sheet and the JSON each ask the cache about the site and the list as that request
  found them in the store. The question has the site's id, revision, position, minimum altitude and
  limit on the Moon, each object with its own limit, and the night by the site's longitude and time
  zone. Finding when that night begins is only tested.
- Two different questions are never written alike, a new answer is the plan for its question, and a
  plan reads back as it was written. That the library's cache only gives an answer for the question
  that it was stored under is only tested.
- Each of the three passes the cache's answer to the code that lays out its reply, and sends what
  that returns. No other code uses server/cached's store.

**Privacy,** taking sign-in on trust
- A stored site or list can only be opened for its owner, who always finds it under its id.
- No route can add, change or remove another member's site or list.
- Another member's rows make no difference to what looking up a site or a list gives, or to how it's
  refused. The routes that list them, the replies to writes, and the sign-in routes are only tested.
- The change that removes a member's rows leaves none of their sites or lists. That it runs when
  they leave is only tested.

**Joining and leaving**
- Only `POST /join` uses server/members' calls that make an account, and it signs someone up only
  after the check of the code has passed. Where there's a code, that check passes just for the same
  text. Reading the code from the setting and from the request is only tested.
- Only `DELETE /me` uses the call that removes an account, and it always has the library ask for the
  password. That the library then refuses a wrong or missing one is only tested.

## What's checked as it runs
- Every write is refused if it goes over the quota of sites or of lists, or raises the objects in a
  member's lists to more than 50,000. The proved rules on who may change a row, and on revisions,
  are checked at every write too.
- A plan that's read from the cache is checked against the rules on windows.

## What's only tested
Besides what's named above:
- The astronomy. It's compared with worked examples from Meeus's *Astronomical Algorithms*, and with
  a separate model from pole to pole over the years 1900 to 2200, to 0.05° of altitude. Each window
  is checked to lie between a rise and a set, if the object has those.
- The Moon's place and phase. They're compared with Meeus's examples, with seven total eclipses of
  the Sun from 1919 to 2186, and with a separate, rougher model from pole to pole over the years
  1900 to 2200, to 0.1°. Its rises and sets are compared with that model, and with the club's
  examples.
- That a time to look agrees with the club's examples, and that the separate model has the object
  above the trees in a dark sky then.
- The text that's sent. The page, the sheet and the JSON are read back and compared, at sites on
  both sides of the date line and below sea level, on nights when the clocks change, and in the
  polar night.
- The escaping of names.
- The cache, through all three forms: against a plain model over runs of edits and crashes, with
  requests that race with an edit, and that a browser is told to keep no copy.
- That members can't learn of each other's rows by any route, and that an acknowledged write
  survives a crash.
- That a refused sign-up doesn't show whether the name is taken, that the club's code isn't sent,
  logged or saved, and that a short one stops the server before it touches the data.
- The limit on objects: with lists that arrive at once, on data that's already over it, and that a
  member who reaches it leaves a server of 256 MB room for another's plan of 10,000 objects, in
  under a second.
- That older data opens with neither limit on the Moon, and that a bad limit changes nothing.
- The longest list, through the built server, and that naming a member's lists doesn't copy them.
