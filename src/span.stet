// Stretches of time, and the terms in which claims describe a list of them.
import json { Json }
import ./sky { Instant }

// It includes its start, but not its end.
pub data Span is Json { start: Instant, end: Instant } where start < end

pub fn Span.middle(self) -> Instant { (@start + @end) / 2 }

pub spec fn covers(span: Span, at: Int) -> Bool { span.start <= at < span.end }

pub spec fn any_covers(spans: [Span], at: Int) -> Bool {
  any span in spans { covers(span, at) }
}

// They're in order, and none touches the next.
pub fn are_apart(spans: [Span]) -> Bool {
  every i in 0..spans.size {
    every j in i + 1..spans.size { spans[i].end < spans[j].start }
  }
}

// Each of `parts` lies inside one of `wholes`.
pub fn are_inside(parts: [Span], wholes: [Span]) -> Bool {
  parts.all(part => wholes.any(whole => whole.start <= part.start and part.end <= whole.end))
}

// The stretches that are in both lists.
pub fn overlaps(these: [Span], those: [Span]) -> List<Span> {
  claim every at: Int {
    any_covers(result, at) == (any_covers(these, at) and any_covers(those, at))
  }

  claim are_inside(result, these)
  claim if are_apart(these) and are_apart(those) { are_apart(result) }

  var shared = List<Span>()
  spec are_both_apart = are_apart(these) and are_apart(those)
  for i, this in these {
    invariant if are_both_apart { are_apart(shared) }
    invariant if are_both_apart {
      every span in shared { i > 0 and span.end <= these[i - 1].end }
    }

    for j, that in those {
      invariant if are_both_apart { are_apart(shared) }
      invariant if are_both_apart {
        every span in shared {
          span.end < this.start or (j > 0 and span.end <= min(this.end, those[j - 1].end))
        }
      }

      (start, end) = (max(this.start, that.start), min(this.end, that.end))
      if start < end { shared.push(Span { start, end }) }
    }
  }

  shared
}
