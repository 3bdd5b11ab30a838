# Nightly object visibility

An HTTP service that tells an observing club what will be up, and when, from each member's site.
For a site, a list of objects and a night, it gives astronomical dusk and dawn, each object's rise,
transit and set, and the windows when it's above the site's minimum altitude in a dark sky. An
object that never sets or never rises is labeled so. A plan comes as a web page, a sheet or JSON.

## Running it

    stet build
    tmp/main

It listens on `HOST` and `PORT` (127.0.0.1:8080), and keeps its data in the folder `DATA` (data/).
Behind a TLS proxy, set `STET_BEHIND_PROXY=https`, and `HOSTS` to the names that it answers to.

Join, register a site and a list, and ask for a plan:

    api() { path=$1; shift; curl -s -b cookies -c cookies "127.0.0.1:8080$path" "$@"; }
    api /join --json '{"name": "ann", "password": "a long password"}'
    site=$(api /sites --json '{"name": "Greenwich", "latitude": 51.4769, "longitude": -0.0005,
      "elevation": 46, "min_altitude": 20, "time_zone": "Europe/London"}' | cut -d'"' -f4)
    list=$(api /lists --json '{"name": "Showpieces", "objects": [
      {"name": "M42", "ra_hours": 5.5881, "dec_degrees": -5.3911},
      {"name": "M81", "ra_hours": 9.9259, "dec_degrees": 69.0653}]}' | cut -d'"' -f4)
    api "/plan.csv?site=$site&list=$list&night=2027-01-07"

Or open http://127.0.0.1:8080/ in a browser, sign in, and choose the plan there.

| Route | What it does |
|-|-|
| `POST /join`, `/login`, `/logout`, `DELETE /me` | Accounts. A session is a cookie |
| `GET`, `POST /sites` and `GET`, `PATCH`, `DELETE /sites/:id` | Your sites |
| `GET`, `POST /lists` and `GET`, `PUT`, `DELETE /lists/:id` | Your lists of objects |
| `GET /plan?site=ID&list=ID&night=DATE` | The plan for the night that begins on that date, as a page |
| `GET /plan.csv?…` | The same, as a sheet to print |
| `GET /plan.json?…` | The same, as JSON, with times in UTC |
| `GET /healthz` | Whether the server is up |

Latitude is in degrees north, longitude in degrees east, elevation in meters and minimum altitude in
degrees. An object's coordinates are J2000. The page and the sheet show times in the site's
`time_zone`, which is UTC if it's left out. NOTES.md has the finer rules and the limits.

## What's proved
- For its latitude and its declination on the night, each object in a computed plan is exactly one
  of rising and setting, circumpolar or never rising, by the textbook's conditions. Only the first
  kind has rise and set times, in the plan and in its JSON.
- In every plan, cached or not, each window lies inside the darkness, and the darkness inside the
  night. An object's windows are in order and never touch, and one that never rises has none.
- Given the darkness, an object's transit and how long it stays above the trees, its windows cover
  just the seconds when both hold. Working out those three is only tested.
- No route can change a site's position or minimum altitude without raising its revision, and a
  revision never goes back. That plans are cached under it, and so are discarded, is only tested.
- A stored site or list can only be opened for its owner, taking sign-in on trust.

## What's checked as it runs
Every write is refused if it touches another member's rows, or goes over a quota.

## What's only tested
- The astronomy. It's compared with worked examples from Meeus's *Astronomical Algorithms*, and with
  a separate model from pole to pole over the years 1900 to 2200, to 0.05° of altitude.
- The labels and times that the page, the sheet and the JSON show, and the escaping of names.
- The cache, including requests that race with an edit.
- That members can't learn of each other's rows, that those go with the account, and that an
  acknowledged write survives a crash.
- The longest list, through the built server.
