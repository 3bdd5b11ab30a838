// Values that the tests of several modules build. Unlike model.tests, this uses the program's code.
import ./span { Span }

pub const hour = 3600

pub fn hours(start: Int, end: Int) -> Span { Span { start: start * hour, end: end * hour } }
