// Decides whether the register's answer is a narrator's current consent.
import json { Json }
import ./names { Pseudonym }
import ./spans { Span }

// What the register says about one interview, for one audience.
pub data Answer { interview: Text, audience: Text, status: Status, terms: Terms? }
pub Answer is Json

pub type Status = granted | pending | refused | withdrawn

// The lists have no defaults, so that one that went missing can't be read as "none".
pub data Terms {
  restrictions: List<Span>,  // in the original recording's times
  pseudonyms: List<Pseudonym>,
  credits: List<Text>,
  expires: Moment?,
}

// Only `confirm` makes one, and it can't be saved for a later run.
pub check Consent { pub interview: Text, pub terms: Terms }

pub table Refusal | reason: LogLine {
  misdirected     | "the register answered about another interview or audience"
  not_granted     | "consent isn't granted for this audience"
  no_terms        | "the register gave no terms"
  expired         | "consent has expired"
}

pub fn confirm(answer: Answer, interview: Str, audience: Str, now: Moment) -> Consent {
  claim succeeds
    == (answer.interview == interview
      and answer.audience == audience
      and answer.status is :granted
      and answer.terms is some(terms)
      and not (terms.expires is some(end) and end <= now))
  claim if succeeds {
    result.interview == interview and answer.terms == result.terms
  }

  if answer.interview != interview or answer.audience != audience { fail Refusal.misdirected }
  if answer.status is not :granted { fail Refusal.not_granted }
  terms = answer.terms else fail Refusal.no_terms
  if terms.expires is some(end) and end <= now { fail Refusal.expired }
  Consent { interview, terms }
}
