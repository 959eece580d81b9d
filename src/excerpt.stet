// What a reader gets of one excerpt: turns of speech under their pseudonyms, marks and credits.
import ./consent { Consent }
import ./names { Names }
import ./spans { Span }
import ./transcript { Screened, Transcript }

// Only this module makes one, so the packet can't be given words that weren't screened.
pub type Excerpt {
  pub readonly blocks: List<Block>,
  pub readonly credits: List<Text>,
  pub readonly released_count: Size,
  pub readonly withheld_count: Size,
  pub readonly has_lookalike: Bool = false,  // a word that's left may be a hidden name
}

pub type Block = turn(Turn) | mark
pub data Turn { speaker: Text, words: Text }

// To a reader, this is the same as an excerpt whose every passage is restricted.
pub fn Excerpt.left_out() -> Excerpt {
  Excerpt { blocks: [:mark], credits: [], released_count: 0, withheld_count: 0 }
}

pub fn Excerpt.of(transcript: Transcript, wanted: Span, consent: Consent) -> Excerpt {
  screened = transcript.screen(wanted, consent)
  withheld_count = screened.count(entry => entry is :withheld)
  if withheld_count == screened.size { return Excerpt { ..Excerpt.left_out(), withheld_count } }

  // Names are replaced a turn at a time, since one may begin in a passage and end in the next.
  names = Names.new(consent.terms.pseudonyms)
  blocks = group(screened)
  credits = consent.terms.credits
  Excerpt {
    blocks: blocks.map(block => block.with_pseudonyms(names)),
    credits: credits.map(credit => names.replace_in(credit)),
    has_lookalike: blocks.any(block => block.leaves_lookalike(names))
      or credits.any(credit => names.leaves_lookalike(credit)),
    released_count: screened.size - withheld_count,
    withheld_count,
  }
}

fn Block.with_pseudonyms(self, names: Names) -> Block {
  :turn(turn) = self else return :mark
  :turn(Turn {
    speaker: names.replace_in(turn.speaker, :label),
    words: names.replace_in(turn.words),
  })
}

fn Block.leaves_lookalike(self, names: Names) -> Bool {
  :turn(turn) = self else return false
  names.leaves_lookalike(turn.speaker, :label) or names.leaves_lookalike(turn.words)
}

// Joins a speaker's passages into a turn, with a line for each. A run of withheld passages gets
// one mark, which doesn't show how many there were.
fn group(screened: [Screened]) -> List<Block> {
  var blocks = List<Block>()
  for entry in screened {
    match entry {
      :withheld => if blocks.last() != :mark { blocks.push(:mark) }
      :released(passage) => {
        if edit blocks.last() is some(:turn(turn)) and turn.speaker == passage.speaker {
          turn.words.add("\n{passage.text}")
        } else {
          blocks.push(:turn(Turn { speaker: passage.speaker, words: passage.text }))
        }
      }
    }
  }

  blocks
}
