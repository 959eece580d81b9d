// What a reader gets of one excerpt: turns of speech under their pseudonyms, marks and credits.
import ./consent { Consent }
import ./names { Names, Pseudonym }
import ./spans { Span }
import ./transcript { Screened, Transcript }

// Only this module makes one, so the packet can't be given words that weren't screened.
pub type Excerpt {
  pub readonly blocks: List<Block>,
  pub readonly credits: List<Text>,
  pub readonly released_count: Size,
  pub readonly withheld_count: Size,
  pub readonly has_lookalike: Bool = false,  // a word that's left may be a hidden name
}

pub type Block = turn(Turn) | mark
pub data Turn { speaker: Text, words: Text }

// To a reader, this is the same as an excerpt whose every passage is restricted.
pub fn Excerpt.left_out() -> Excerpt {
  claim result.blocks == [:mark] and result.credits.is_empty()

  Excerpt { blocks: [:mark], credits: [], released_count: 0, withheld_count: 0 }
}

// `watched` has the names that the packet's other interviews hide. Here they may be somebody
// else's, so they're only reported.
pub fn Excerpt.of(
  transcript: Transcript,
  wanted: Span,
  consent: Consent,
  watched: [Pseudonym],
) -> Excerpt {
  claim succeeds == (transcript.screen(wanted, consent) succeeds)
  claim if succeeds {
    result.released_count + result.withheld_count == transcript.screen(wanted, consent).size
  }

  // The reader gets each turn and mark of what was screened, changed only by its own pseudonyms.
  claim if succeeds {
    entries = transcript.screen(wanted, consent)
    if entries.any(entry => entry is :released(_)) {
      result.blocks.size == group(entries).size and every at, block in group(entries) {
        result.blocks[at] == block.with_pseudonyms(Names.new(consent.terms.pseudonyms, watched))
      }
    } else {
      result.blocks == [:mark]
    }
  }

  // Words come with every credit. A mark alone has none, since that would show whose it was.
  claim if succeeds {
    if result.blocks.any(block => block is :turn(_)) {
      result.credits.size == consent.terms.credits.size
        and every at, credit in consent.terms.credits {
          result.credits[at] == Names.new(consent.terms.pseudonyms, watched).replace_in(credit)
        }
    } else {
      result.blocks == [:mark] and result.credits.is_empty()
    }
  }

  // Every text that the reader gets is searched for a leftover name.
  claim if succeeds and result.blocks != [:mark] {
    listed = Names.new(consent.terms.pseudonyms, watched)
    result.has_lookalike
      == ((any credit in consent.terms.credits { listed.leaves_lookalike(credit) })
        or any block in group(transcript.screen(wanted, consent)) {
          block.leaves_lookalike(listed)
        })
  }

  screened = transcript.screen(wanted, consent)
  withheld_count = screened.count(entry => entry is :withheld)
  if withheld_count == screened.size { return Excerpt { ..Excerpt.left_out(), withheld_count } }

  // Names are replaced a turn at a time, since one may begin in a passage and end in the next.
  names = Names.new(consent.terms.pseudonyms, watched)
  blocks = group(screened)
  credits = consent.terms.credits
  Excerpt {
    blocks: blocks.map(block => block.with_pseudonyms(names)),
    credits: credits.map(credit => names.replace_in(credit)),
    has_lookalike: blocks.any(block => block.leaves_lookalike(names))
      or credits.any(credit => names.leaves_lookalike(credit)),
    released_count: screened.size - withheld_count,
    withheld_count,
  }
}

fn Block.with_pseudonyms(self, names: Names) -> Block {
  claim match (self, result) {
    (:turn(said), :turn(shown)) => shown.speaker == names.replace_in(said.speaker, :label)
      and shown.words == names.replace_in(said.words, :prose)
    else => self is :mark and result is :mark
  }

  :turn(turn) = self else return :mark
  :turn(Turn {
    speaker: names.replace_in(turn.speaker, :label),
    words: names.replace_in(turn.words),
  })
}

fn Block.leaves_lookalike(self, names: Names) -> Bool {
  claim result
    == (self is :turn(said)
      and (names.leaves_lookalike(said.speaker, :label)
        or names.leaves_lookalike(said.words, :prose)))

  :turn(turn) = self else return false
  names.leaves_lookalike(turn.speaker, :label) or names.leaves_lookalike(turn.words)
}

// Joins a speaker's passages into a turn, with a line for each. A run of withheld passages gets
// one mark, which doesn't show how many there were.
fn group(screened: [Screened]) -> List<Block> {
  claim result.size == runs_of(screened).size
  claim every at, block in result { block.stands_for(runs_of(screened)[at]) }

  // No released word is lost, added or moved.
  claim result.flat_map(block => block.lines()) == screened.flat_map(entry => line_of(entry))

  // Marks can't be counted to learn how much was withheld.
  claim every at in 1..result.size { result[at - 1] is not :mark or result[at] is not :mark }

  claim result.any(block => block is :turn(_)) == screened.any(entry => entry is :released(_))
  claim if screened.size > 0 and screened.all(entry => entry is :withheld) { result == [:mark] }

  var blocks = List<Block>()
  for done, entry in screened {
    invariant blocks.size == runs_of(screened[..done]).size
    invariant every at, block in blocks { block.stands_for(runs_of(screened[..done])[at]) }
    invariant blocks.flat_map(block => block.lines())
      == screened[..done].flat_map(entry => line_of(entry))

    match entry {
      :withheld => if blocks.last() != :mark { blocks.push(:mark) }
      :released(passage) => {
        if edit blocks.last() is some(:turn(turn)) and turn.speaker == passage.speaker {
          turn.words.add("\n{passage.text}")
        } else {
          blocks.push(:turn(Turn { speaker: passage.speaker, words: passage.text }))
        }
      }
    }
  }

  blocks
}

// ## Terms for the claims

// The longest runs of passages that have the same speaker, or that are all withheld.
spec fn runs_of(screened: [Screened]) -> [[Screened]] {
  entry = screened.last() else return []
  runs = runs_of(screened[..screened.size - 1])
  if runs.last() is some(run)
      and run.last() is some(previous)
      and speaker_of(previous) == speaker_of(entry) {
    runs.with_item_at(runs.size - 1, run + [entry])
  } else {
    runs + [[entry]]
  }
}

spec fn Block.stands_for(self, run: [Screened]) -> Bool {
  @lines() == run.flat_map(entry => line_of(entry))
    and every entry in run { speaker_of(entry) == @speaker() }
}

spec fn Block.speaker(self) -> Text? {
  if self is :turn(turn) { turn.speaker } else { none }
}

spec fn speaker_of(entry: Screened) -> Text? {
  if entry is :released(passage) { passage.speaker } else { none }
}

spec fn Block.lines(self) -> [u8] {
  if self is :turn(turn) { turn.words.bytes + ['\n'] } else { [] }
}

spec fn line_of(entry: Screened) -> [u8] {
  if entry is :released(passage) { passage.text.bytes + ['\n'] } else { [] }
}
