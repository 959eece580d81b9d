// Values that the tests of several modules share.
import ./consent { Answer, Terms }
import ./names { Pseudonym }
import ./spans { Millis, Span }

pub fn span(start_ms: Millis, end_ms: Millis) -> Span { Span { start_ms, end_ms } }

pub fn pseudonym(name: Str, replacement: Str) -> Pseudonym { Pseudonym { name, replacement } }

pub fn no_terms() -> Terms {
  Terms { restrictions: [], pseudonyms: [], credits: [], expires: none }
}

pub fn granted(terms: Terms = no_terms()) -> Answer {
  Answer { interview: "mill", audience: "schools", status: :granted, terms }
}
