// Values that the tests of several modules share.
import ./names { Pseudonym }
import ./spans { Millis, Span }

pub fn span(start_ms: Millis, end_ms: Millis) -> Span { Span { start_ms, end_ms } }

pub fn pseudonym(name: Str, replacement: Str) -> Pseudonym { Pseudonym { name, replacement } }
