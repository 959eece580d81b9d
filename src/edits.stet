// Follows an edited recording back to the original, whose times the restrictions refer to.
import json { Json }
import ./spans { Millis, Span, covers }

// One round of editing. The new version plays these clips of the version before it, back to back.
// They may come in any order, and may repeat.
pub data Edit { clips: List<Span> }
pub Edit is Json

// Which moment of the earlier version is heard at `moment` of the clips, or none after their end.
pub spec fn source_moment(clips: [Span], moment: Int) -> Int? {
  claim if result is some(source) { 0 <= source < spans.max_millis }

  clip = try clips.first()
  if moment < 0 { return none }
  length = clip.end_ms - clip.start_ms
  if moment < length { clip.start_ms + moment } else { source_moment(clips[1..], moment - length) }
}

// Which moment of the original is heard at `moment` after `edits`, of which the oldest is first.
pub spec fn original_moment(edits: [Edit], moment: Int) -> Int? {
  newest = edits.last() else return moment
  original_moment(edits[..edits.size - 1], try source_moment(newest.clips, moment))
}

pub spec fn is_restricted(edits: [Edit], restrictions: [Span], moment: Int) -> Bool {
  original_moment(edits, moment) is some(original) and covers(restrictions, original)
}

spec fn playing_time(clips: [Span]) -> Int { clips.sum(clip => clip.end_ms - clip.start_ms) }

// Where the recording ends after `edits`. The original may be of any length.
spec fn end_after(edits: [Edit]) -> Int {
  if edits.last() is some(newest) { playing_time(newest.clips) } else { spans.max_millis }
}

// Each clip and each passage lies within its own version, and no version is too long to be timed.
pub spec fn is_sound(edits: [Edit], passages: [Span]) -> Bool {
  (every passage in passages { passage.end_ms <= end_after(edits) }) and every at, round in edits {
    playing_time(round.clips) <= spans.max_millis
      and every clip in round.clips { clip.end_ms <= end_after(edits[..at]) }
  }
}

// Returns whether all of `passages` can be followed back to the original. They can't if a passage
// or a clip runs past the end of the version that it's taken from, which shows that the history
// isn't the one behind this transcript.
pub fn can_trace(edits: [Edit], passages: [Span]) -> Bool {
  claim result == is_sound(edits, passages)
  claim every moment: Int {
    if result and covers(passages, moment) { original_moment(edits, moment) is not none }
  }

  var length = spans.max_millis  // The original may be of any length.
  for at, round in edits {
    invariant length == end_after(edits[..at])
    invariant every moment: Int {
      if 0 <= moment < length { original_moment(edits[..at], moment) is not none }
    }

    if round.clips.any(clip => clip.end_ms > length) { return false }
    length = total_length(round.clips) else return false
  }

  passages.all(passage => passage.end_ms <= length)
}

// Returns how long the clips play for, or none if that's longer than any time can say.
fn total_length(clips: [Span]) -> Millis? {
  claim if result is some(length) {
    length == playing_time(clips)
  } else {
    playing_time(clips) > spans.max_millis
  }

  claim every moment: Int {
    if result is some(length) and 0 <= moment < length {
      source_moment(clips, moment) is some(source) and covers(clips, source)
    }
  }

  var total: Millis = 0
  for at, clip in clips {
    invariant every moment: Int {
      if moment >= total {
        source_moment(clips, moment) == source_moment(clips[at..], moment - total)
      }
    }

    total = try Millis.of(total + clip.length())
  }

  total
}

// Returns whether any moment of `passage`, in the newest version, is a restricted one.
pub fn has_restricted_moment(edits: [Edit], restrictions: [Span], passage: Span) -> Bool {
  claim result == any moment: Int {
    passage.has(moment) and is_restricted(edits, restrictions, moment)
  }

  var heard: List<Span> = [passage]
  for at, round in reverse edits {
    invariant any_restricted(edits[..at], restrictions, heard)
      == any_restricted(edits, restrictions, [passage])

    earlier = step_back(round.clips, heard)
    proof stepping_back_keeps_restrictions(edits[..at + 1], restrictions, heard, earlier)
    heard = earlier
  }

  heard.any(span => restrictions.any(restriction => span.overlaps(restriction)))
}

// Returns the stretches of the earlier version that are heard during any of `played`. Joining the
// pieces keeps their number from doubling with each edit that repeats a clip.
fn step_back(clips: [Span], played: [Span]) -> List<Span> {
  claim every source: Int {
    covers(result, source) == any span in played { is_heard(clips, span, source) }
  }

  var heard = List<Span>()
  for span in played {
    spec before = heard
    pieces = sources(clips, span)
    for next, piece in pieces {
      invariant every source: Int {
        covers(heard, source) == (covers(before, source) or covers(pieces[..next], source))
      }

      heard = spans.union(heard, piece)
    }
  }

  heard
}

// Returns the part of each clip that's heard during `played`, in the earlier version's times.
fn sources(clips: [Span], played: Span) -> List<Span> {
  claim every source: Int { covers(result, source) == is_heard(clips, played, source) }

  var found = List<Span>(), clip_start = 0
  for at, clip in clips {
    invariant every moment: Int {
      if moment >= clip_start {
        source_moment(clips, moment) == source_moment(clips[at..], moment - clip_start)
      }
    }

    // All that's been found is heard during `played`.
    invariant every source: Int {
      if covers(found, source) { is_heard(clips, played, source) }
    }

    // All that's heard before this clip has been found.
    invariant every moment: Int {
      if played.has(moment) and moment < clip_start {
        source_moment(clips, moment) is some(source) and covers(found, source)
      }
    }

    from = max(played.start_ms - clip_start, 0)
    to = min(played.end_ms - clip_start, clip.length())
    if from < to {
      piece = Span { start_ms: clip.start_ms + from, end_ms: clip.start_ms + to }
      prove every source: Int {
        if piece.has(source) { is_heard(clips, played, source) }
      } by {
        heard_at(clips, played, source, source - clip.start_ms + clip_start)
      }

      found.push(piece)
    }

    clip_start += clip.length()
  }

  found
}

// ## Terms and lemmas for the proofs

spec fn is_heard(clips: [Span], played: Span, source: Int) -> Bool {
  any moment: Int {
    played.has(moment) and source_moment(clips, moment) == source
  }
}

spec fn any_restricted(edits: [Edit], restrictions: [Span], played: [Span]) -> Bool {
  any moment: Int {
    covers(played, moment) and is_restricted(edits, restrictions, moment)
  }
}

proof fn heard_at(clips: [Span], played: Span, source: Int, moment: Int) {
  require played.has(moment), source_moment(clips, moment) == source
  claim is_heard(clips, played, source)
}

proof fn stepping_back_keeps_restrictions(
  edits: [Edit],
  restrictions: [Span],
  played: [Span],
  earlier: [Span],
) {
  require edits.size > 0
  require every source: Int {
    covers(earlier, source)
      == any span in played { is_heard(edits[edits.size - 1].clips, span, source) }
  }

  claim any_restricted(edits, restrictions, played)
    == any_restricted(edits[..edits.size - 1], restrictions, earlier)
}
