// Stretches of time in a recording.
import json { Json }

// The largest number that every JSON reader keeps exact.
pub const max_millis = (1 << 53) - 1

// Milliseconds from the start of a recording.
pub type Millis = Int where 0 <= it <= max_millis

// The moments from `start_ms` up to, but not including, `end_ms`. An empty span is refused, since
// it would overlap nothing and so slip past every restriction.
pub data Span { start_ms: Millis, end_ms: Millis }
  where start_ms < end_ms, "has to end after it starts"

pub Span is Json

pub spec fn Span.has(self, moment: Int) -> Bool { @start_ms <= moment < @end_ms }

pub spec fn covers(spans: [Span], moment: Int) -> Bool {
  any span in spans { span.has(moment) }
}

pub fn Span.length(self) -> Millis { @end_ms - @start_ms }

pub fn Span.overlaps(self, other: Span) -> Bool {
  claim result == any moment: Int { @has(moment) and other.has(moment) }

  spec later_start = max(@start_ms, other.start_ms)
  prove if @start_ms < other.end_ms and other.start_ms < @end_ms {
    @has(later_start) and other.has(later_start)
  }

  @start_ms < other.end_ms and other.start_ms < @end_ms
}

// Returns `spans` with `added` among them, joined to any that it overlaps or touches.
pub fn union(spans: [Span], added: Span) -> List<Span> {
  claim every moment: Int {
    covers(result, moment) == (covers(spans, moment) or added.has(moment))
  }

  var apart = List<Span>(), joined = added
  for span in spans {
    if span.end_ms < joined.start_ms or joined.end_ms < span.start_ms {
      apart.push(span)
    } else {
      joined = Span {
        start_ms: min(span.start_ms, joined.start_ms),
        end_ms: max(span.end_ms, joined.end_ms),
      }
    }
  }

  apart.push(joined)
  apart
}
