// The stretches when an object is above a site's minimum altitude while the sky is dark.
import ./sky { Instant }
import ./span { Span, any_covers, are_apart, are_inside, covers }
import ./track { HalfArc, sidereal_day }

// `at` is within `half_arc` of this transit, or of one that's whole sidereal days from it.
pub spec fn is_up(transit: Int, half_arc: Int, at: Int) -> Bool {
  (at - transit + half_arc).floor_mod(sidereal_day) < 2 * half_arc
}

// A long night can catch an object both as it sets and when it rises again.
pub fn windows_in(dark: Span, transit: Instant, half_arc: HalfArc) -> List<Span> {
  claim are_inside(result, [dark]) and are_apart(result)
  claim if half_arc == 0 { result.is_empty() }
  claim every at: Int {
    any_covers(result, at) == (covers(dark, at) and is_up(transit, half_arc, at))
  }

  time_up = 2 * half_arc
  if time_up == sidereal_day { return [dark] }

  var windows = List<Span>()
  var clears = dark.start - (dark.start - (transit - half_arc)).floor_mod(sidereal_day)
  while clears < dark.end {
    (start, end) = (max(clears, dark.start), min(clears + time_up, dark.end))
    if start < end { windows.push(Span { start, end }) }
    clears += sidereal_day
  }

  windows
}
