// Replaces the names that a narrator asked to hide, and leaves the rest of a text as it is.
import json { Json }
import unicode
import ./tokens { Token, tokenize }

pub data Pseudonym { name: Name, replacement: Name }
pub Pseudonym is Json

pub type Name = Text where it.chars.any(c => unicode.is_letter(c)), "has to have a letter"

pub type Names {
  by_first_key: Map<Text, List<Entry>>,  // pseudonyms, by the first token of their names
  hidden_words: List<Text>,              // the keys of the names' main words
  shown_words: Set<Text>,                // the keys of the replacements' words
}

type Entry { pseudonym: Pseudonym, keys: List<Text> }

pub fn Names.new(pseudonyms: [Pseudonym]) -> Names {
  var by_first_key = Map<Text, List<Entry>>()
  var hidden_words = List<Text>()
  var shown_words = Set<Text>()
  for pseudonym in pseudonyms {
    keys = tokenize(pseudonym.name).map(token => token.key)
    by_first_key.get_or_insert(keys[0], []).push(Entry { pseudonym, keys })
    hidden_words.extend(main_words(pseudonym.name))
    shown_words.extend(tokenize(pseudonym.replacement).map(token => token.key))
  }

  Names { by_first_key, hidden_words, shown_words }
}

// Leaves out initials, punctuation and particles such as "de", which give nobody away.
fn main_words(name: Str) -> List<Text> {
  tokenize(name)
    .filter(token => token.key.size > 1 and token.key.chars.any(c => unicode.is_letter(c)))
    .filter(token => is_lower_case(name) or not is_lower_case(name[token.start..token.end]))
    .map(token => token.key)
}

// In prose, "rose" is an ordinary word. As a speaker's label, it can only be Rose.
pub type Context = prose | label

// Returns `text` with each name replaced. What's put in isn't searched again, so two people can
// even swap names.
pub fn Names.replace_in(self, text: Str, context: Context = :prose) -> Text {
  found = tokenize(text)
  var output = "", done = 0
  for at, token in found {
    entry = @best_match(text, found[at..], context) else continue
    end = found[at + entry.keys.size - 1].end
    if end <= done { continue }

    // Two names may share a word, as "Anne Marie" and "Marie Roy" do in "Anne Marie Roy".
    output.add(if token.start < done { " " } else { text[done..token.start] })
    output.add(entry.pseudonym.replacement)
    done = end
  }

  output + text[done..]
}

// Returns whether a text whose names were replaced still has a word that might be one: a part of a
// name, a name in lower case, or a name with an ending, as in "the Tremblays". Only a person can
// tell, so it's reported and not changed.
pub fn Names.has_lookalike(self, replaced: Str) -> Bool {
  tokenize(replaced).any(token => {
    if @shown_words.has(token.key) { return false }
    if is_lower_case(replaced[token.start..token.end]) { return @hidden_words.has(token.key) }
    @hidden_words.any(word => token.key.starts_with(word))
  })
}

// Returns the longest name that `rest` begins with. Of names that differ only in accents or
// capitals, such as Côté and Cote, it prefers the one that's spelled as the text is.
fn Names.best_match(self, text: Str, rest: [Token], context: Context) -> Entry? {
  entries = try @by_first_key.get(rest[0].key)
  entries.filter(entry => entry.begins(text, rest, context)).min_by(entry => {
    written = text[rest[0].start..rest[entry.keys.size - 1].end]
    (-entry.keys.size, unicode.name_key(written) != unicode.name_key(entry.pseudonym.name))
  })
}

fn Entry.begins(self, text: Str, rest: [Token], context: Context) -> Bool {
  if rest.size < @keys.size { return false }
  for at, key in @keys {
    if rest[at].key != key { return false }
  }

  is_ordinary_word = context is :prose
    and @keys.size == 1
    and is_lower_case(text[rest[0].start..rest[0].end])
    and not is_lower_case(@pseudonym.name)
  not is_ordinary_word and not ends_in_not(rest[@keys.size - 1..])
}

// "Don't" isn't about Don, though "Don's" is.
fn ends_in_not(rest: [Token]) -> Bool {
  [word, mark, ending, ..] = rest else return false
  word.key.ends_with("n") and mark.key == "'" and ending.key == "t" and mark.end == ending.start
}

fn is_lower_case(word: Str) -> Bool {
  word.chars.any(c => unicode.is_lower(c)) and not word.chars.any(c => unicode.is_upper(c))
}
