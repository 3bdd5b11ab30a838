# Nightly object visibility

An HTTP service that tells an observing club what will be up, and when, from each member's site.
For a site, a list of objects and a night, it gives astronomical dusk and dawn, each object's rise,
transit and set, and the windows when it's above the site's minimum altitude in a dark sky. An
object that never sets or never rises is labeled so. It also gives the Moon's phase, rises and sets,
the moonless darkness, when each object is free of the Moon, and one time to look at it. A plan comes
as a web page, a sheet or JSON.

## Running it

    stet build
    tmp/main

It listens on `HOST` and `PORT` (127.0.0.1:8080), and keeps its data in the folder `DATA` (data/).
Behind a TLS proxy, set `STET_BEHIND_PROXY=https`, and `HOSTS` to the names that it answers to.

**Set `JOIN_CODE` on any server that others can reach.** `POST /join` then needs the same text in a
field `code`, and gets 403 without it. If it isn't set, anyone may join. A code of under 12
characters, even an empty one, stops the server at startup. Guesses aren't limited, so choose a long
random one. Members need no code to sign in, so you can change it at a restart.

**Stop the server before you replace its data,** as when you restore a backup. If the folder is
replaced while it runs, a write can be acknowledged and then lost, and later writes and signing in
get 503. `/healthz` doesn't show whether writes are being saved, and goes on saying `ok`.

Join, register a site and a list, and ask for a plan:

    api() { path=$1; shift; curl -s -b cookies -c cookies "127.0.0.1:8080$path" "$@"; }
    api /join --json '{"name": "ann", "password": "a long password"}'
    site=$(api /sites --json '{"name": "Greenwich", "latitude": 51.4769, "longitude": -0.0005,
      "elevation": 46, "min_altitude": 20, "time_zone": "Europe/London"}' | cut -d'"' -f4)
    list=$(api /lists --json '{"name": "Showpieces", "objects": [
      {"name": "M42", "ra_hours": 5.5881, "dec_degrees": -5.3911},
      {"name": "M81", "ra_hours": 9.9259, "dec_degrees": 69.0653}]}' | cut -d'"' -f4)
    api "/plan.csv?site=$site&list=$list&night=2027-01-07"

Or open http://127.0.0.1:8080/ in a browser, sign in, and choose the plan there.

| Route | What it does |
|-|-|
| `POST /join`, `/login`, `/logout` | Accounts. A session is a cookie |
| `DELETE /me` | Deletes your account, sites and lists. It gets 403 without your `password` |
| `GET`, `POST /sites` and `GET`, `PATCH`, `DELETE /sites/:id` | Your sites |
| `GET`, `POST /lists` and `GET`, `PUT`, `DELETE /lists/:id` | Your lists, which hold up to 50,000 objects in all |
| `GET /plan?site=ID&list=ID&night=DATE` | The plan for the night that begins on that date, as a page |
| `GET /plan.csv?…` | The same, as a sheet to print |
| `GET /plan.json?…` | The same, as JSON, with times in UTC |
| `GET /healthz` | Whether the server is up, and not whether writes are being saved |

Latitude is in degrees north, longitude in degrees east, elevation in meters and minimum altitude in
degrees. An object's coordinates are J2000. The page and the sheet show times in the site's
`time_zone`, which is UTC if it's left out. NOTES.md has the finer rules and the limits.

A plan has one dark stretch. Within 6° of a pole, as the polar night begins or ends, a night can
have two. The plan has the deeper one, and leaves out the other, in which the Sun is less than 0.02°
past the limit. At 89° that's minutes, but at 89.95° N, 150° W on 2027-01-28 it's five hours, and
the plan keeps three.

## The Moon
An object's Moon-free windows are its viewing windows, less the time when a Moon that bothers it is
up. The Moon bothers every object, unless one of two limits says otherwise:

| Field | Of | The Moon doesn't bother | If it's left out |
|-|-|-|-|
| `max_moon_percent`, 0 to 100 | A site | Any object, if it's at most this percent lit | 0 |
| `min_moon_distance`, 0 to 180 | An object | That object, if it's at least this many degrees away | No limit |

The JSON has `moon` (with `percent_lit`, `waxing`, `up_at_noon`, `rises` and `sets`), `moonless`,
and each object's `moon_distance` and `moon_free_windows`.

The Moon's place is right to about 0.02° today, and to about 0.03° back to 1900. That moves a rise
or a set by seconds, or by minutes where the Moon skims the horizon. Later years depend on how the
Earth's spin slows, which the program leaves out. By the usual forecast, the error grows to about
0.04° in 2100 and 0.08° in 2200, and that forecast is itself uncertain.

Data from before the Moon was added opens with neither limit set. An older release can't read the
rows that this one saves, so keep a backup if you may go back.

## The time to look
An object's time to look is the second of the darkness when it stands highest, which is the one
nearest to any of its transits. If the Moon bothers it, that's chosen from the moonless darkness, if
the night has any. Of two seconds that tie, it's the earlier. It's the last column of the page and
the sheet, "Look at", and each object's `look_at` in the JSON.

It's never a time when the object is behind your trees. One that only clears them in moonlight gets
its highest moonlit second, and its Moon-free windows say "None". One with no viewing window has "—"
and null, as when it never rises or the night doesn't get dark.

## Names on the sheet
So that a spreadsheet leaves it alone, an object's or a list's name has an apostrophe before it on
the sheet if it looks like a formula, or like a number that would be changed, as `=1+1`, `+40 1234`
and `1-2` do. It also has one if it reads as a date, which means that it has all three of these:
- at least one digit
- exactly one month, in English and in any case: in full, as its first three letters, or as "Sept"
- nothing else but more digits, spaces, hyphens, slashes, periods, commas and colons.

So `Mar 50` and `March 2027` get one. The apostrophe shows in print, so `M42`, `NGC 6946` and `May`
don't. Spreadsheets differ, and yours may still change other names, such as one with a month in
another language. The page and the JSON add no apostrophe.

## What's proved
Each proof is about calls that return, and takes Stet's libraries at their word.

The astronomy itself is only tested: where the Sun, the Moon and each object are, when a night
begins and ends, when an object rises, transits, sets and clears the trees, how full the Moon is,
and how far it is from each object. The proofs start from the program's own figures for those.

**The plan**
- In a computed plan, each object is exactly one of rising and setting, circumpolar or never rising.
  That goes by the site's latitude and the object's declination on the night, for a horizon 34′
  down. Only the first kind has rise and set times.
- In every plan, cached or not, each window lies inside the darkness, and the darkness inside the
  night. An object's windows are in order and never touch, and one that never rises has none.
- In a computed plan, an object's windows cover just the seconds when it's dark and the object is
  above that site's trees.
- The Sun is over 18° down in the first and last seconds of the darkness, and isn't in the night's
  seconds just outside it. That it stays down in between is only tested. So is that there's no other
  dark stretch, which holds only up to 84° of latitude (see above).
- A night only has no darkness if the Sun isn't that low at any of its minutes.
- There's a dusk just when the darkness starts after noon, and a dawn just when it ends before the
  next noon.
- A plan is for the date that you asked for, on either side of the date line. Only the step that
  moves a noon to that date is proved, and the rest is tested.

**The Moon**
- In every plan, cached or not, an object's Moon-free windows lie inside its viewing windows, and
  the moonless darkness lies inside the darkness. Their stretches are in order, and never touch.
- In a computed plan, an object's Moon-free windows cover just the seconds of its viewing windows
  when the Moon is down or doesn't bother it. The moonless darkness covers just the dark seconds
  when the Moon is down.
- The plan's Moon is up or down as the program's formula for its upper edge says, at each of the
  night's minutes and on both sides of each rise and set. The seconds in between are only tested.
- The rises and sets are just the seconds when the plan's Moon comes up or goes down, in order.

**The time to look**
- In every plan, cached or not, an object has a time to look just when it has a viewing window. The
  time is inside one of those windows, and so inside the darkness.
- Of all the seconds in the object's Moon-free windows, it's the nearest to a transit, and the
  earliest of any that tie. If there are no Moon-free windows, the viewing windows are used instead.
  That the object stands highest then is only tested.
- In a computed plan, it's the second that the first paragraph of "The time to look" describes,
  whenever the object is above the trees at that second.

**What a member is sent**
- The JSON has the plan's own dusk, dawn, darkness, Moon and moonless darkness. It has each object's
  class, times, windows, distance from the Moon, Moon-free windows and time to look, in order and to
  the second. So the rules on windows hold of it too.
- The printout that the page and the sheet share has the plan's dusk, dawn and moonless darkness,
  and a row for each object with all that the JSON has for it. Its other facts, such as the
  moonrise, are only tested.
- Those proofs stop short of the text that's sent. Putting a time on the site's clocks, and writing
  the HTML, the CSV and the JSON, are only tested.
- Rounding moves a time by at most 30 seconds. After it, windows are still inside the rounded
  darkness and in order, and don't overlap, though they may meet or have no length. The same goes
  for Moon-free windows, inside the rounded viewing windows.

**Editing a site**
- No route can change a site's position, minimum altitude or limit on the Moon without raising its
  revision, and a revision never goes back.
- The page, the sheet and the JSON each look up a plan by the site and the list as they're stored at
  that request. The cache's key has the site's id, revision, position, minimum altitude and limit on
  the Moon, each object with its own limit, and the night. If any of those differs, so does the key.
- What's cached is the plan for its key, and it reads back as it was written. That the library's
  cache never gives another key's plan is only tested.
- Each request hands the plan that it looked up to the code that lays out its reply, and sends what
  that returns. No other code uses the cache.

**Privacy,** taking sign-in on trust
- A stored site or list can only be opened for its owner, who always finds it under its id.
- No route can add, change or remove another member's site or list.
- Another member's rows make no difference to what looking up a site or a list gives, or to how it's
  refused. The routes that list them, the replies to writes, and the sign-in routes are only tested.
- The change that removes a member's rows leaves none of their sites or lists. That it runs when
  they leave is only tested.

**Joining and leaving**
- Only `POST /join` uses server/members' calls that make an account, and it signs someone up only
  after the check of the code has passed. Where there's a code, that check passes just for the same
  text. Reading the code from the setting and from the request is only tested.
- Whatever a request holds, only `DELETE /me` uses server/members' call that removes an account, and
  only from inside its `delete_account`, which checks the password. That's given the password that
  the request sent, and having just signed in never stands in for it.
- The routes for accounts can't start a change of their own to the data, and nothing uses the call
  that replaces or clears a password without asking for the old one.
- The check itself is the library's. That it refuses a wrong or missing password, leaves your sites
  and lists alone then, and accepts the right one, is only tested. So is that the route removes no
  account by some other way through the library than the calls above.

## What's checked as it runs
- Every write is refused if it goes over the quota of sites or of lists, or raises the objects in a
  member's lists to more than 50,000. The proved rules on who may change a row, and on revisions,
  are checked at every write too.
- A plan that's read from the cache is checked against the rules on windows.

## What's only tested
Besides what's named above:
- The astronomy. It's compared with worked examples from Meeus's *Astronomical Algorithms*, and with
  a separate model from pole to pole over the years 1900 to 2200, to 0.05° of altitude. Each window
  is checked to lie between a rise and a set, if the object has those.
- The Moon's place and phase. They're compared with Meeus's examples, with seven total eclipses of
  the Sun from 1919 to 2186, and with a separate, rougher model from pole to pole over the years
  1900 to 2200, to 0.1°. Its rises and sets are compared with that model, and with the club's
  examples.
- That a time to look agrees with the club's examples, and that the separate model has the object
  above the trees in a dark sky then.
- The text that's sent. The page, the sheet and the JSON are read back and compared, at sites on
  both sides of the date line and below sea level, on nights when the clocks change, and in the
  polar night.
- The escaping of names, and which of them get an apostrophe on the sheet. The tests read the CSV
  back, and don't open it in a spreadsheet.
- The cache, through all three forms: against a plain model over runs of edits and crashes, with
  requests that race with an edit, and that a browser is told to keep no copy.
- That members can't learn of each other's rows by any route, and that an acknowledged write
  survives a crash.
- That a refused sign-up doesn't show whether the name is taken, that the club's code isn't sent,
  logged or saved, and that a short one stops the server before it touches the data.
- The limit on objects: with lists that arrive at once, on data that's already over it, and that a
  member who reaches it leaves a server of 256 MB room for another's plan of 10,000 objects, in
  under a second.
- That older data opens with neither limit on the Moon, and that a bad limit changes nothing.
- The longest list, through the built server, and that naming a member's lists doesn't copy them.
