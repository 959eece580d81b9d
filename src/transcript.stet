// A transcript, and which of its passages a narrator's consent lets out.
import json { Json }
import ./consent { Consent }
import ./edits { Edit, can_trace, has_restricted_moment, is_restricted, is_sound, original_moment }
import ./spans { Span, covers }

// `time` is in the recording as it is after all of its edits.
pub data Passage { time: Span, speaker: Text, text: Text }
pub Passage is Json

// `edits` has no default, since a history that went missing would pass for an unedited recording.
// The passages are private, so that other modules can only get them from `screen`.
pub type Transcript {
  pub readonly id: Text,
  pub readonly interview: Text,
  edits: List<Edit>,
  passages: List<Passage>,
}

pub Transcript is Json

// A withheld passage keeps nothing, so nothing of it can reach the packet.
pub type Screened = released(Passage) | withheld

pub table Mismatch | reason: LogLine {
  other_interview  | "the consent is for another interview"
  untraceable      | "its passages and edits don't fit together"
}

// Returns an entry for each passage that overlaps `wanted`, in the transcript's order.
pub fn Transcript.screen(self, wanted: Span, consent: Consent) -> List<Screened> {
  // Each passage is released as it is, unless one of its moments is restricted.
  claim succeeds == (consent.interview == @interview and is_sound(@edits, @times()))
  claim if succeeds {
    chosen = @passages.filter(passage => passage.time.overlaps(wanted))
    result.size == chosen.size and every at, passage in chosen {
      if any moment: Int {
        passage.time.has(moment) and is_restricted(@edits, consent.terms.restrictions, moment)
      } {
        result[at] is :withheld
      } else {
        result[at] == :released(passage)
      }
    }
  }

  // Every moment that's released has a known place in the original, outside all restrictions.
  claim if succeeds {
    every entry in result {
      every moment: Int {
        if entry is :released(passage) and passage.time.has(moment) {
          original_moment(@edits, moment) is some(original)
            and not covers(consent.terms.restrictions, original)
        }
      }
    }
  }

  if consent.interview != @interview { fail Mismatch.other_interview }
  if not can_trace(@edits, @times()) { fail Mismatch.untraceable }
  @passages.filter(passage => passage.time.overlaps(wanted)).map(passage => {
    is_withheld = has_restricted_moment(@edits, consent.terms.restrictions, passage.time)
    if is_withheld { Screened.withheld } else { :released(passage) }
  })
}

fn Transcript.times(self) -> List<Span> { @passages.map(passage => passage.time) }
