// Values that the tests of several modules share.
import json
import ./consent { Answer, Consent, Terms, confirm }
import ./excerpt { Excerpt }
import ./names { Pseudonym }
import ./spans { Millis, Span }
import ./transcript { Passage, Transcript }

pub fn span(start_ms: Millis, end_ms: Millis) -> Span { Span { start_ms, end_ms } }

pub fn pseudonym(name: Str, replacement: Str) -> Pseudonym { Pseudonym { name, replacement } }

pub fn no_terms() -> Terms {
  Terms { restrictions: [], pseudonyms: [], credits: [], expires: none }
}

pub fn granted(terms: Terms = no_terms()) -> Answer {
  Answer { interview: "mill", audience: "schools", status: :granted, terms }
}

pub fn consent_to(terms: Terms) -> Consent {
  confirm(granted(terms), "mill", "schools", Moment.epoch()) catch _ { panic("it's granted") }
}

pub fn passage(start_ms: Millis, end_ms: Millis, text: Str, speaker: Str = "Marie") -> Passage {
  Passage { time: span(start_ms, end_ms), speaker, text }
}

// Returns all of an unedited interview, as the terms allow.
pub fn excerpt_of(passages: [Passage], terms: Terms) -> Excerpt {
  unedited = json.object()
    .put("id", "mill-full")
    .put("interview", "mill")
    .raw_list("edits", [])
    .put("passages", copy passages)
  Excerpt.of(json.decode<Transcript>(unedited.finish()), span(0, 1000), consent_to(terms), [])
}
