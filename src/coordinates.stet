// Places on the sky and on the Earth, in the words that a plan prints.

pub fn hours_text(hours: F64) -> Text {
  seconds = nearest(hours * 3600.0) % 86_400  // The last half second rounds up to 0h.
  "{(seconds / 3600).zero_pad(2)}h {(seconds / 60 % 60).zero_pad(2)}m {(seconds % 60).zero_pad(2)}s"
}

// These three have no sign, which a spreadsheet would take for the start of a formula.
pub fn position_text(latitude: F64, longitude: F64) -> Text {
  "{latitude.abs().to_fixed(4)}° {north_or_south(latitude)}, "
    + "{longitude.abs().to_fixed(4)}° {if longitude < 0.0 { "W" } else { "E" }}"
}

pub fn elevation_text(meters: F64) -> Text {
  shown = meters.round_to(1)
  if shown < 0.0 { "{-shown} m below sea level" } else { "{shown} m" }
}

pub fn declination_text(degrees: F64) -> Text {
  minutes = nearest(degrees.abs() * 60.0)
  "{(minutes / 60).zero_pad(2)}° {(minutes % 60).zero_pad(2)}′ {north_or_south(degrees)}"
}

fn north_or_south(degrees: F64) -> Str {
  if degrees < 0.0 { "S" } else { "N" }
}

fn nearest(number: F64) -> Int { number.round().to_int() else panic("a coordinate is finite") }
