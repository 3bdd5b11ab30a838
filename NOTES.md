# Notes

## Open questions about the spec
None.

## Rules that must always hold
1. At my latitude, an object with a given declination is exactly one of rising and setting,
   circumpolar or never rising, and only the first kind has rise and set times.
2. An object's viewing windows and its time to look lie inside that night's darkness, and its
   Moon-free windows inside its viewing windows. Windows of each kind are in order, and never
   overlap.
3. I'm never sent to look for an object that's behind my trees, or told that it's Moon-free while a
   Moon that bothers it is up. No other part of the darkness is left out of either kind of window.
4. Once I've edited a site's position, minimum altitude or `max_moon_percent`, I never get a plan
   that was cached for it before. Nor do I get one made with an object's old `min_moon_distance`.
5. Nobody else, in the club or out of it, can see or change my sites, lists and plans, and they go
   when I leave.
6. My account is never deleted without my password, whatever else the request holds.
7. No request raises the number of objects in my lists to more than 50,000, even when several arrive
   at once.
8. Where the club has set a code, nobody gets an account without it.
9. A name that reads as a date, by the rule in README.md, has exactly one apostrophe before it on
   the sheet.

## Other rules
- A night runs from one transit of the Sun to the next. Its date is that of the site's mean noon,
  by the site's clocks, and the transit is within 17 minutes of that. Years are 1900 to 2200.
- So if a change of the clocks carries that noon across midnight, as when Samoa crossed the date
  line, two dates share a night, or a night has no date.
- It's dark while the Sun's center is more than 18° down, around the Sun's lowest point. Near a pole
  the darkness may begin or end at noon, and then there's no dusk or dawn.
- An object's coordinates are precessed to the night, so one within a fraction of a degree of a
  boundary can change class over the years.
- A site's elevation doesn't lower its horizon. It only thins the air that lifts an object over the
  site's minimum altitude.
- An object rises and sets at 34′ below a level horizon, which allows for the air's refraction. So
  from 50° north, it's circumpolar above about 39.43° and not 40°.
- The rise, transit and set are those of the pass whose transit is nearest the middle of the night,
  even if they're in daylight. A window may belong to the pass before or after it.
- A circumpolar object has a transit, at its highest. One that never rises has no times at all.
- A minimum altitude is 0° to 90°, as the eye sees it, and is the same all round.
- The Moon is up while its upper edge, seen from the site, is above the horizon that's 34′ down,
  whatever the minimum altitude. Every rise and set from noon to noon is listed, except that a graze
  of under a minute may be missed. One in the very second of noon belongs to the night that's ending.
- The percent lit, whether it's waxing, and each object's distance from the Moon's center are taken
  halfway from noon to noon, even if it's down then. The numbers are rounded to whole ones.
- That distance is as seen from the site, without refraction. The percent and the waxing are as seen
  from the Earth's center, as in an almanac, and an eclipse doesn't change them.
- A stretch's last second is the one before its end. So a time to look may be a second before dawn or
  a moonrise, and be printed as the same minute.
- The page and the sheet round to the nearest minute on the site's clocks. If those change by part
  of a minute in the night, as some did until 1972, the later times show seconds.
- No window is dropped or merged by that rounding. So a very short one may start and end in the same
  minute, and one may end in the minute that the next starts.
- In the rule on names that read as dates, the digits, spaces and signs are those of ASCII.
- On the sheet, a formula's sign after a comma or a semicolon in a name may get an apostrophe too,
  so `1,-Mar` is `'1,'-Mar`.
- A cached plan lasts for at most a day, and not past a restart. One that's discarded, or whose site
  or member is deleted, is never served again, but stays in memory until it's evicted. All members
  share the cache, so one's long plans can evict another's, which are then computed again.
- A member may have 1,000 sites and 100 lists of 10,000 objects. A name is one line of up to 200
  bytes, and an elevation is from -500 m to 9,000 m. A list's JSON may take 8 MiB, which is enough
  for any list unless most of its names' bytes are sent as six-byte escapes.
- The club's code is checked before anything else about a sign-up. Its case and its spaces count.
  One that isn't text, or is in a body that can't be read, counts as missing.
- The reply to a write with an `idempotency-key` is kept for a day, up to 100,000 for each member,
  after which a new key gets 429.
- A write that would break rule 7 gets 409, and a replaced list counts at its new size only. A member
  whose older lists hold more than 50,000 objects keeps them, and may do anything that doesn't raise
  their total.
- What's deleted may stay in the data's files for a day.
- A member may ask for 600 plans at once, and then 600 a minute, before getting 429.
