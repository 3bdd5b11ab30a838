# Notes

## Open questions about the spec
None.

## Rules that must always hold
1. At my latitude, an object with a given declination is exactly one of rising and setting,
   circumpolar or never rising, and only the first kind has rise and set times.
2. Every viewing window lies inside that night's darkness.
3. An object's windows for a night are in order, and never overlap.
4. I'm never sent to look for an object that's behind my trees, and none of the night's darkness
   when it's above them is left out.
5. Once I've edited a site's position or minimum altitude, I never get a plan that was cached for
   that site before the edit.
6. Nobody else, in the club or out of it, can see or change my sites, lists and plans, and they go
   when I leave.
7. My account is never deleted without my password, whatever else the request holds.
8. No request raises the number of objects in my lists to more than 50,000, even when several arrive
   at once.
9. Where the club has set a code, nobody gets an account without it.
10. An object's Moon-free windows lie inside its viewing windows, in order, and never overlap.
11. I'm never told that an object is Moon-free while a Moon that bothers it is up, and no other part
    of its viewing windows is left out.
12. Once I've changed a site's `max_moon_percent` or an object's `min_moon_distance`, I never get a
    plan made with the old one.
13. An object's time to look is always inside that night's darkness.
14. A name that reads as a date, by the rule in README.md, has exactly one apostrophe before it on
    the sheet.

## Other rules
- A night runs from one transit of the Sun to the next. Its date is that of the site's mean noon,
  by the site's clocks, and the transit is within 17 minutes of that. Years are 1900 to 2200.
- So if a change of the clocks carries that noon across midnight, as when Samoa crossed the date
  line, two dates share a night, or a night has no date.
- It's dark while the Sun's center is more than 18° down. A night has one dark stretch, around the
  Sun's lowest point. Near a pole it may begin or end at noon, and then there's no dusk or dawn.
- Within 6° of a pole, the Sun can go past 18° down twice between one noon and the next. The night's
  dark stretch is then the deeper one. README.md says how much that leaves out.
- Coordinates are J2000, and are precessed to the night. The class goes by the declination on that
  night, so an object within a fraction of a degree of a boundary can change class over the years.
- A site's elevation doesn't lower its horizon. It only thins the air that lifts an object over the
  site's minimum altitude.
- An object rises and sets at 34′ below a level horizon, which allows for the air's refraction. So
  from 50° north, it's circumpolar above about 39.43° and not 40°.
- The rise, transit and set are those of the pass whose transit is nearest the middle of the night,
  even if they're in daylight. A window may belong to the pass before or after it.
- A circumpolar object has a transit, at its highest. One that never rises has no times at all.
- A minimum altitude is 0° to 90°, as the eye sees it, and is the same all round.
- The Moon is up while its upper edge, seen from the site, is above the horizon that's 34′ down,
  whatever the minimum altitude. Every rise and set from noon to noon is listed, except that a graze
  of under a minute may be missed. One in the very second of noon belongs to the night that's ending.
- The moonless darkness is every stretch of the darkness when the Moon is down, whatever the limits.
- The percent lit, whether it's waxing, and each object's distance from the Moon's center are taken
  halfway from noon to noon, even if it's down then. The numbers are rounded to whole ones.
- That distance is as seen from the site, without refraction. The percent and the waxing are as seen
  from the Earth's center, as in an almanac, and an eclipse doesn't change them.
- A site's `max_moon_percent` is a whole number from 0 to 100, and is 0 if it's left out. An object's
  `min_moon_distance` is one from 0 to 180, and if it's left out or null, the object has none.
- The Moon bothers an object for the whole night, unless its percent is at most the site's limit, or
  the object has a limit and its distance is at least that. The rounded numbers are compared.
- An object's time to look is the second nearest to a transit in its Moon-free windows, or in its
  viewing windows if it has no Moon-free ones. With neither, it has none. Any transit counts, at
  86,164 seconds from one to the next, and of two seconds that tie, it's the earlier.
- A stretch's last second is the one before its end. So a time to look may be a second before dawn or
  a moonrise, and be printed as the same minute.
- The page and the sheet round to the nearest minute on the site's clocks. If those change by part
  of a minute in the night, as some did until 1972, the later times show seconds. The sheet is CSV.
- No window is dropped or merged by that rounding. So a very short one may start and end in the same
  minute, and one may end in the minute that the next starts.
- In the rule on names that read as dates, the digits, spaces and signs are those of ASCII.
- On the sheet, a formula's sign after a comma or a semicolon in a name may get an apostrophe too.
  A date keeps that one as well as the one before it, so `1,-Mar` is `'1,'-Mar`.
- A cached plan lasts for at most a day, and not past a restart. One that's discarded, or whose site
  or member is deleted, is never served again, but stays in memory until it's evicted. All members
  share the cache, so one's long plans can evict another's, which are then computed again.
- A member may have 1,000 sites and 100 lists of 10,000 objects. A name is one line of up to 200
  bytes, and an elevation is from -500 m to 9,000 m. A list's JSON may take 8 MiB, which is enough
  for any list unless most of its names' bytes are sent as six-byte escapes.
- The club's code is checked before anything else about a sign-up, so a refusal doesn't show whether
  the name is taken. Its case and its spaces count. One that isn't text, or is in a body that can't
  be read, counts as missing. It's never in a reply, the log or the data.
- Guesses at the club's code aren't limited. Every wrong one gets 403.
- Those who have the code are trusted, so they may make any number of accounts. The reply to a write
  with an `idempotency-key` is kept for a day, up to 100,000 for each member, after which a new key
  gets 429.
- A write that would break rule 8 gets 409, and a replaced list counts at its new size only. A member
  whose older lists hold more than 50,000 objects keeps them, and may do anything that doesn't raise
  their total.
- What's deleted may stay in the data's files for a day.
- A member may ask for 600 plans at once, and then 600 a minute, before getting 429.
