import ./consent { Terms }
import ./samples { consent_to, no_terms, passage, span }

// The two halves of the original are swapped.
fn swapped() -> Transcript {
  Transcript {
    id: "mill-radio",
    interview: "mill",
    edits: [Edit { clips: [span(20, 40), span(0, 20)] }],
    passages: [
      passage(0, 10, "c"),
      passage(10, 20, "d"),
      passage(20, 30, "a"),
      passage(30, 40, "b"),
    ],
  }
}

fn screened(transcript: Transcript, restrictions: [Span], wanted: Span = span(0, 99)) -> Text {
  consent = consent_to(Terms { ..no_terms(), restrictions })
  transcript.screen(wanted, consent)
    .map(entry => if entry is :released(said) { said.text } else { "-" })
    .join("")
}

test "one restricted millisecond withholds its whole passage, wherever that was moved" {
  expect screened(swapped(), []) == "cdab"
  expect screened(swapped(), [span(9, 10)]) == "cd-b"
  expect screened(swapped(), [span(39, 500), span(0, 1), span(0, 1)]) == "c--b"
}

test "a restriction that an edit split in two withholds both parts" {
  expect screened(swapped(), [span(19, 21)]) == "-da-"
}

test "a passage is judged whole, even if only its free part is asked for" {
  expect screened(swapped(), [span(0, 1)], wanted: span(29, 31)) == "-b"
}

test "whoever talks over a restricted moment is withheld too" {
  passages = [passage(5, 9, "c"), passage(0, 20, "a"), passage(4, 6, "b")]
  expect screened(Transcript { ..swapped(), edits: [], passages }, [span(4, 5)]) == "c--"
}

test "nothing is released under another interview's consent" {
  expect screened(Transcript { ..swapped(), interview: "farm" }, []) fails :other_interview
}

test "nothing is released if any passage lies outside the edited recording" {
  passages = [passage(0, 10, "a"), passage(35, 41, "b")]
  expect screened(Transcript { ..swapped(), passages }, [], wanted: span(0, 5)) fails :untraceable
}
