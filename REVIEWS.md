# Reviews

## 2027-01-07, of cc9de7e
A second review of the same code, looking where the one below didn't. I found no new bug. Its bug on
the sheet is still there (`Dec 1` has no apostrophe), and I didn't try its four gaps again.

### Two things for the owner to know, which I don't count as bugs
- **Stop the server before you replace its data.** I moved the data folder aside while it ran, and
  put a copy in its place. The next new site got 201, but wasn't in the copy after a restart. The
  next 29 got 503. When I replaced only the journal, every write got 503.
- **`/healthz` says `ok` while no write can be saved,** as in both of those cases. README.md only
  promises "whether the server is up", so a monitor that goes by it won't notice.

### What I tried
- Every night of 2028 in a row, at 17 sites from 89° N to the South Pole, some with clocks half a day
  from the Sun. No two nights' darkness overlapped, and it agreed with a model of my own at each
  quarter of an hour, to 0.03°. The Moon's rises and sets took turns, within a night and across noon.
- Data from a real build of b252d11, before the Moon, which I killed. Sessions and a repeated key
  carried over, and 36 plans kept all their old fields. That build then refused the newer data, and
  left it whole.
- That a deleted site, or a leaver's, is gone from the journal's files after a day, on an idle server
  and on one that's killed every hour. This was on a simulated clock and disk.
- A limit on file size, standing in for a full disk. Writes got 507, plans and deleting still worked,
  and a restart lost nothing. I also reached the data through a link.
- That the cache is really used. A plan of up to 10,000 objects was computed once for repeats, and
  once for eight callers at a time, even at 256 MB.
- Leaving while seven other connections write, a cookie after signing out, two members with the same
  key, and a stranger who repeats the key of a sign-up or a sign-in.
- Forms from another origin, odd names and passwords in the form, the settings for a TLS proxy, and
  ways round the club's code. Guesses at a password are slowed, and didn't shut its owner out.
- The limits of 600 plans, 1,000 sites, 100 lists and 100,000 keys. At 256 MB, the second member to
  use that many keys got 507 after about 65,000. Another's long plan, writes and sign-in still worked.
- Odd time zones, clocks that change at midnight or by half an hour, longitudes of ±180°, negative
  zero, objects at the celestial pole, an empty list, invisible characters in names, and README.md's
  example as it's written.

Not tried: a real browser or spreadsheet, since this machine has neither. The program keeps Havana on
summer time through the winter of 2026–27. I took that for a newer rule, and couldn't check it.

## 2027-01-07, of bdacac0
One small bug, on the sheet. I found no wrong time, stale plan, lost data or leak between members.

### Bug: a name that reads as a date with a month in it has no apostrophe on the sheet
- **Input:** a list with objects named `Mar 50` (short for the cluster Markarian 50), `MAR12`,
  `1-Mar`, `6 Oct` and `1-2`, each at 22.9 h, 60.4°. Then `GET /plan.csv` for any site and night.
- **Right answer:** each has an apostrophe before it. NOTES.md promises one for "a name that a
  spreadsheet would take for a formula, a number or a date".
- **What it did:** only `1-2` has one. The other rows begin `Mar 50,22h 54m 00s,…` and so on, so a
  spreadsheet may print a date in place of the name. The page has the names right.
- I had no spreadsheet to open it in. `stet doc csv.Writer.for_people` says that `MAR12`, written
  that way, is read as a date.

### Named gaps that could hurt, for the owner to decide
- **A few accounts can fill the server.** At 256 MB, the 11th account to store 50,000 objects with
  200-byte names got 503 and 507, as did nearly every such list after that. After a restart, another
  member's plan of 10,000 objects got 503. Short plans, signing in and deleting still worked. Anyone
  who has the club's code can do this, and so can a stranger if there's no code.
- **The club's code can be guessed at without limit.** After 2,000 wrong codes in a row, the answer
  was still 403. A code of 12 characters that's easy to guess is allowed.
- **Near a pole, a second dark stretch is left out, and the plan doesn't say so.** At 89.95° N,
  150° W on 2027-01-28, it has three hours of darkness, and README.md says that five more are left
  out. Rule 4 in NOTES.md makes no exception for that.
- **A time to look may be in moonlight, with no mark on it.** M42 at Greenwich on 2027-01-17 gets
  Sun 21:48, under a Moon that's 73% lit. This is already the open question in NOTES.md.

### What I tried
- 6,000 drawn plans of 14 objects, from pole to pole and from 1900 to 2200, many on nights when the
  clocks change. Darkness, classes, times, windows, the Moon and the time to look all agreed with a
  model of my own, and the page agreed with the sheet.
- The printed times, against an older time zone database (2025b, where the program has 2026f). The
  differences that I read were in seven zones, such as Vancouver and Casablanca, and look like newer
  rules. Without those zones, one plan in 3,000 differed, for Sint Maarten in 1924.
- The edges of the coordinates and dates, null, unknown and repeated fields, and names with formulas,
  markup, quotes and other scripts.
- A stranger and another member on the routes for sites, lists and plans; signing in by the form;
  repeats with a key; leaving with a bad password; and joining again under the same name.
- Edits that race with plans and with each other, and each quota with several callers at once.
- A kill during writes, a second server on the same data, and a journal that's cut short or has a
  bit flipped. No acknowledged write was lost, and the last three were refused at startup.
- Lists of 10,000 objects, whose plans took at most 0.2 s. With up to 100 at once at 256 MB, some got
  503, and one got 500 at the library's CPU limit. The server stayed up.
