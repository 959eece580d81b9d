// Values that the tests of several modules share.
import ./spans { Millis, Span }

pub fn span(start_ms: Millis, end_ms: Millis) -> Span { Span { start_ms, end_ms } }
