# Notes

## Open questions about the spec
- **What should a site's elevation change?** The spec has an object's class depend on latitude and
  declination alone, so elevation doesn't lower the horizon here, as it would on a peak above the
  sea. It only thins the air that lifts an object over the site's minimum altitude.
- **Which declination decides the class?** Coordinates are taken as J2000, as catalogs give them,
  and are precessed to the night. The class goes by the declination on that night, so an object
  within a fraction of a degree of a boundary can change class over the years.
- **Should the club see each other's sites and lists?** A site is often a home address, so each
  member sees only their own. Anyone who can reach the server may join.

## Rules that must always hold
1. At my latitude, an object with a given declination is exactly one of rising and setting,
   circumpolar or never rising, and only the first kind has rise and set times.
2. Every viewing window lies inside that night's darkness.
3. An object's windows for a night are in order, and never overlap.
4. I'm never sent to look for an object that's behind my trees, and no dark time when it's above
   them is left out.
5. Once I've edited a site's position or minimum altitude, I never get a plan that was cached for
   that site before the edit.
6. Nobody else can see or change my sites, lists and plans, and they go when I leave.
