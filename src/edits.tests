import ./samples { span }

// Of the original, this plays 60 to 80, then 0 to 20, then 70 to 75 again.
fn radio_cut() -> Edit { Edit { clips: [span(60, 80), span(0, 20), span(70, 75)] } }

test "with no edits, times are the original's" {
  expect has_restricted_moment([], [span(10, 20)], span(19, 30))
  expect not has_restricted_moment([], [span(10, 20)], span(20, 30))
}

test "a restriction moves with its clip, and leaves its old times free" {
  expect has_restricted_moment([radio_cut()], [span(10, 12)], span(31, 35))
  expect not has_restricted_moment([radio_cut()], [span(10, 12)], span(0, 30))
}

test "a restriction applies each time its clip is played" {
  expect has_restricted_moment([radio_cut()], [span(72, 73)], each(span(12, 13), span(42, 43)))
}

test "a passage across a cut doesn't hold what was cut out" {
  expect not has_restricted_moment([radio_cut()], [span(20, 60)], span(0, 45))
}

test "a restriction follows an edit of an edit" {
  edits = [radio_cut(), Edit { clips: [span(30, 40), span(0, 5)] }]
  expect has_restricted_moment(edits, [span(10, 11)], span(0, 1))
  expect not has_restricted_moment(edits, [span(10, 11)], span(1, 15))
}

test "edits that keep doubling the recording don't double the work" {
  edits = List.filled_by(50, round => Edit { clips: List.filled(2, span(0, 1 << round)) })
  expect can_trace(edits, [span(0, 1 << 50)])
  expect not has_restricted_moment(edits, [span(1, 2)], span(0, 1 << 50))
}

test "nothing can be traced past the end of a version" {
  expect can_trace([radio_cut()], [span(40, 45)])
  expect not can_trace([radio_cut()], [span(40, 46)])
  expect not can_trace([radio_cut(), Edit { clips: [span(40, 46)] }], [span(0, 1)])
  expect not can_trace([Edit { clips: [] }], [span(0, 1)])
  expect not can_trace([Edit { clips: List.filled(2, span(0, 1 << 52)) }], [])
}

// Times are few, so that clips, passages and restrictions often meet.
type Small = Int where 0 <= it <= 11

fn within_tape(tape: [Int], ends: (Small, Small)) -> Span {
  (a, b) = (ends.0 % tape.size, ends.1 % tape.size)
  span(min(a, b), max(a, b) + 1)
}

test "matches splicing a tape, a millisecond at a time" (
  rounds: List<List<(Small, Small)>>,
  restricted: List<(Small, Small)>,
  asked: (Small, Small),
) {
  var tape = List.filled_by(12, moment => Int(moment)), edits = List<Edit>()
  restrictions = restricted.first_items(2).map(ends => within_tape(tape, ends))
  for round in rounds {
    if round.is_empty() { continue }
    clips = round.map(ends => within_tape(tape, ends))
    tape = clips.flat_map(clip => copy tape[clip.start_ms..clip.end_ms])
    edits.push(Edit { clips })
  }

  passage = within_tape(tape, asked)
  expected = tape[passage.start_ms..passage.end_ms].any(moment => {
    restrictions.any(restriction => restriction.start_ms <= moment < restriction.end_ms)
  })

  expect can_trace(edits, [passage])
  expect has_restricted_moment(edits, restrictions, passage) == expected
}
