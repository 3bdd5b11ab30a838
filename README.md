# Nightly object visibility

This is an HTTP service that tells an observing club what will be up, and when, from each member's
site. Members save their sites, and lists of the objects that they want to see. For a site, a list
and a night, the service makes a plan. The plan says when the sky is dark, what the Moon does, when
each object rises, transits and sets, when it's clear of your trees in a dark sky, and the best time
to look at it. You can have a plan as a web page, as a sheet to print, or as JSON.

## Getting a night's plan

Build the server and start it. If others can reach it, read [Running a server](#running-a-server)
first.

```sh
stet build
tmp/main
```

In another terminal, join, save a site and a list, and ask for the plan. This needs curl 7.82 or
later.

```sh
cookies=$(mktemp)
api() { route=$1; shift; curl -sS -b "$cookies" -c "$cookies" "127.0.0.1:8080$route" "$@"; }
api /join --json '{"name": "ann", "password": "a long password"}' > /dev/null
site=$(api /sites --json '{"name": "Greenwich", "latitude": 51.4769, "longitude": -0.0005,
  "elevation": 46, "min_altitude": 20, "time_zone": "Europe/London"}' | cut -d'"' -f4)
list=$(api /lists --json '{"name": "Showpieces", "objects": [
  {"name": "M42", "ra_hours": 5.5881, "dec_degrees": -5.3911},
  {"name": "M81", "ra_hours": 9.9259, "dec_degrees": 69.0653}]}' | cut -d'"' -f4)
api "/plan.csv?site=$site&list=$list&night=2027-01-07"
```

That prints this sheet:

```csv
Plan,"Greenwich, night of Thursday 7 January 2027",,,,,,,,,
List,Showpieces,,,,,,,,,
Position,"51.4769° N, 0.0005° W",,,,,,,,,
Elevation,46 m,,,,,,,,,
Minimum altitude,20°,,,,,,,,,
Time zone,Europe/London (GMT unless marked),,,,,,,,,
Astronomical dusk,Thu 18:11,,,,,,,,,
Astronomical dawn,Fri 06:02,,,,,,,,,
Moon,"0% lit, waxing",,,,,,,,,
Moonrise,Fri 08:47,,,,,,,,,
Moonset,Thu 15:29,,,,,,,,,
Moonless darkness,Thu 18:11 to Fri 06:02,,,,,,,,,
Moon ignored up to,0% lit,,,,,,,,,
,,,,,,,,,,
Object,RA (J2000),Dec (J2000),Class,Rise,Transit,Set,Viewing windows,From Moon,Moon-free windows,Look at
M42,05h 35m 17s,05° 23′ S,Rises and sets,Thu 16:52,Thu 22:28,Fri 04:03,Thu 19:16 to Fri 01:39,140°,Thu 19:16 to Fri 01:39,Thu 22:28
M81,09h 55m 33s,69° 04′ N,Circumpolar,—,Fri 02:48,—,Thu 18:11 to Fri 06:02,131°,Thu 18:11 to Fri 06:02,Fri 02:48
```

So M42 is clear of the trees from 19:16 to 01:39, and is best at 22:28. M81 never sets, and is in
view from dusk to dawn. To see the plan as a page, open http://127.0.0.1:8080/ and sign in as ann.
To run the example again, change `/join` to `/login`.

| Route | What it does |
|-|-|
| `POST /join`, `/login`, `/logout` | These make an account, and start and end a session, which is a cookie. |
| `DELETE /me` | This deletes your account, sites and lists. It gets 403 without your `password`. |
| `GET`, `POST /sites` and `GET`, `PATCH`, `DELETE /sites/:id` | These keep your sites. |
| `GET`, `POST /lists` and `GET`, `PUT`, `DELETE /lists/:id` | These keep your lists, which hold up to 50,000 objects in all. |
| `GET /plan?site=ID&list=ID&night=DATE` | This gives the plan for the night that begins on that date, as a page. |
| `GET /plan.csv?…` and `GET /plan.json?…` | These give the same plan as a sheet, and as JSON with times in UTC. |
| `GET /healthz` | This says `ok` if the server is up. |

Latitude is in degrees north, longitude in degrees east, elevation in meters and minimum altitude in
degrees. An object's coordinates are J2000. The page and the sheet show times in the site's
`time_zone`, which is UTC if it's left out. NOTES.md has the finer rules and the limits.

## Reading a plan

### Darkness and viewing windows
The darkness runs from astronomical dusk to dawn. An object's viewing windows are the stretches of
it when the object is above the site's minimum altitude, which this page calls your trees.

A plan has one dark stretch. Within 6° of a pole, as the polar night begins or ends, a night can
have two. The plan has the deeper one, and leaves out the other, in which the Sun is less than 0.02°
past the limit. At 89° that's minutes, but at 89.95° N, 150° W on 2027-01-28 it's five hours, and
the plan keeps three.

### The Moon
The moonless darkness is all of the darkness when the Moon is down, whatever your limits are. An
object's Moon-free windows are its viewing windows, less the time when a Moon that bothers it is up.
The Moon bothers every object for the whole night, unless one of two limits says otherwise:
- A site's `max_moon_percent` is a whole number from 0 to 100, and is 0 if it's left out. A Moon
  that's at most this percent lit bothers no object.
- An object's `min_moon_distance` is a whole number from 0 to 180. A Moon that's at least this many
  degrees away doesn't bother that object. If it's left out or null, the object has no such limit.

The limits are compared with the rounded numbers that the plan shows. The JSON has `moon` (with
`percent_lit`, `waxing`, `up_at_noon`, `rises` and `sets`), `moonless`, and each object's
`moon_distance` and `moon_free_windows`.

The Moon's place is right to about 0.02° today, and to about 0.03° back to 1900. That moves a rise
or a set by seconds, or by minutes where the Moon skims the horizon. Later years depend on how the
Earth's spin slows, which the program leaves out. By the usual forecast, the error grows to about
0.04° in 2100 and 0.08° in 2200, and that forecast is itself uncertain.

### The time to look
An object's time to look is the second of its Moon-free windows when it stands highest, which is the
one nearest to any of its transits. Of two seconds that tie, it's the earlier. It's the column "Look
at" on the page and the sheet, and `look_at` in the JSON.

An object that only clears your trees in moonlight gets the highest second of its viewing windows
instead, and its Moon-free windows say "None". One with no viewing window has "—" and null, as when
it never rises or the night doesn't get dark.

### Names on the sheet
So that a spreadsheet leaves it alone, an object's or a list's name has an apostrophe before it on
the sheet if it looks like a formula, or like a number that would be changed, as `=1+1`, `+40 1234`
and `1-2` do. It also has one if it reads as a date, which means that all three of these are true:
- It has at least one digit.
- It has exactly one month, in English and in any case: in full, as its first three letters, or as
  "Sept".
- It has nothing else but more digits, spaces, hyphens, slashes, periods, commas and colons.

So `Mar 50` and `March 2027` get one. The apostrophe shows in print, so `M42`, `NGC 6946` and `May`
don't. Spreadsheets differ, and yours may still change other names, such as one with a month in
another language. The page and the JSON add no apostrophe.

## Running a server

The server listens on `HOST` and `PORT` (127.0.0.1:8080), and keeps its data in the folder `DATA`
(data/). Behind a TLS proxy, set `STET_BEHIND_PROXY=https`, and `HOSTS` to the names that it answers
to.

**Set `JOIN_CODE` on any server that others can reach.** `POST /join` then needs the same text in a
field `code`, and gets 403 without it. If it isn't set, anyone may join. A code of under 12
characters, even an empty one, stops the server at startup. Guesses aren't limited, so choose a long
random one. Whoever has it may make any number of accounts, and about a dozen full ones can use up a
server of 256 MB. Members need no code to sign in, so you can change it at a restart.

**Stop the server before you replace its data,** as when you restore a backup. If the folder is
replaced while it runs, a write can be acknowledged and then lost, and later writes and signing in
get 503. `/healthz` doesn't show whether writes are being saved, and goes on saying `ok`.

**Keep a backup if you may go back to a release from before the Moon was added.** Its data opens in
this one, with neither limit on the Moon set, but it can't read the rows that this one saves.

## What's proved

The proofs start from the program's own figures for the Sun, the Moon and each object, and stop
short of the text that's sent. They're about calls that return, and they trust Stet's libraries and
who is signed in. [The next section](#whats-only-tested) has the rest, under the same subjects.

- **Darkness.** It lies inside the night. The Sun is over 18° down in its first and last seconds,
  and not in the night's seconds just outside it. A night has none only if the Sun isn't that low at
  any of its minutes. There's a dusk and a dawn unless the darkness reaches that end of the night.
- **Classes.** Each object is exactly one of rising and setting, circumpolar or never rising, by the
  site's latitude and its own declination that night. Only the first kind has rise and set times.
- **Windows.** Viewing windows cover just the dark seconds when the object is above your trees, and
  Moon-free windows cover just those of them when the Moon is down or doesn't bother it. Both kinds
  are in order and never touch. Rounding moves a time by at most 30 seconds, and never makes windows
  overlap, or takes one outside the rounded darkness or its rounded viewing window.
- **The Moon.** It's up or down as the program's formula says, at each of the night's minutes and on
  both sides of each rise and set. The rises and sets are just the seconds when the plan's Moon
  comes up or goes down. The moonless darkness covers just the dark seconds when it's down.
- **The time to look.** An object has one just when it has a viewing window, and it's inside one.
  It's the second nearest to a transit, chosen as [described above](#the-time-to-look).
- **The three forms.** The JSON is given the plan's own dusk, dawn, darkness, Moon and objects, to
  the second. The page and the sheet share one layout, which has the plan's dusk, dawn and moonless
  darkness, and a row for each object with all that the JSON has for it.
- **Edits and the cache.** Each request looks up its plan by the site and the list as they're stored
  then. Once a site's position, minimum altitude or limit on the Moon is edited, no later request
  looks up its older plans. A plan is cached under all that it's made from, and reads back the same.
- **Privacy.** Only its owner can open a site or a list, and no route can add, change or remove
  another member's. What others have saved makes no difference to what you get when you look one up.
- **Joining.** The step that makes an account is reached only by joining, after the check of the
  club's code has passed. Where there's a code, that check passes just for the same text.
- **Leaving.** The step that removes an account is reached only by leaving, through the check of the
  password that was sent. Having just signed in never stands in for the password, and the step that
  resets one is never used. The step that clears out a leaver's sites and lists leaves none of them.

Some rules are checked as the server runs. Each write is checked against the limits on a member's
sites, lists and objects, and each plan from the cache against the order and bounds of its windows.

## What's only tested

- **The astronomy.** This is where the Sun, the Moon and each object are, when a night begins and
  ends, and so which date it has, when an object rises, transits, sets and clears the trees, and how
  full and how far off the Moon is. It's compared with examples from the club and from Meeus's
  *Astronomical Algorithms*, with seven total eclipses, and with a separate model from pole to pole
  over the years 1900 to 2200, to 0.05° of altitude, or 0.1° for the Moon.
- **Darkness.** The Sun stays down all through it, and up to 84° of latitude there's no other.
- **Windows.** Each lies between a rise and a set, if the object has those.
- **The Moon.** It's rightly up or down in the seconds between the night's minutes.
- **The time to look.** The object really stands highest then.
- **The three forms.** The text that's sent is read back and compared, on both sides of the date
  line, when clocks change and in the polar night. That covers local times, the other facts at the
  top of a plan, the escaping of names and the apostrophes. No test opens a real spreadsheet.
- **Edits and the cache.** The cache never gives the wrong plan, even after crashes or in a race
  with an edit, and browsers are told to keep no copy.
- **Privacy.** No reply from any route shows anything of another member's sites or lists.
- **Joining.** The code is rightly read from the setting and the request, and is never sent, logged
  or saved. A short one stops the server, and a refusal doesn't show whether a name is taken.
- **Leaving.** The right password is accepted, and your sites and lists then go. A wrong or missing
  one is refused and changes nothing, and no route removes an account in some other way.
- **Storage and limits.** An acknowledged write survives a crash, older data opens, and a bad value
  changes nothing. The limit on objects holds when lists arrive at once. A member who reaches it
  leaves a server of 256 MB room to make another's plan of 10,000 objects in under a second.
