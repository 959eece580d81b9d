// Replaces the names that a narrator asked to hide, and leaves the rest of a text as it is.
import json { Json }
import unicode
import ./tokens { Token, spelling, tokenize }

// A name of this many bytes is seldom inside another word by chance, as "Roy" is in "destroyed".
const telling_size = 5

pub data Pseudonym { name: Name, replacement: Name }
pub Pseudonym is Json

pub type Name = Text where has_letter(it), "has to have a letter"

pub type Names {
  by_first_key: Map<Text, List<Entry>>,  // pseudonyms, by the first token of their names
  hidden_by_key: Map<Text, List<HiddenWord>>,
  longest_hidden_key: Size,
  entries: ProofOnly<List<Entry>>,
  hidden_words: ProofOnly<List<HiddenWord>>,
}
  // The index holds all of the entries, and nothing else.
  claim every entry in @entries {
    @by_first_key.get(entry.keys[0]) is some(found) and found.has(entry)
  }
  claim every _, found in @by_first_key {
    every entry in found { @entries.has(entry) }
  }

  // The same goes for the hidden words.
  claim every word in @hidden_words {
    @hidden_by_key.get(word.key) is some(found) and found.has(word)
  }
  claim every key, found in @hidden_by_key {
    every word in found { word.key == key and @hidden_words.has(word) }
  }

type Entry { pseudonym: Pseudonym, keys: List<Text> } where keys.size > 0

// One of a name's main words, and the words of that name's own pseudonym.
type HiddenWord { key: Text, shown_keys: List<Text> }

// A name that's written in `tokens[from..to]` of a text.
type Match { from: Size, to: Size, pseudonym: Pseudonym }

// The `watched` names are only reported, and not replaced.
pub fn Names.new(pseudonyms: [Pseudonym], watched: [Pseudonym] = []) -> Names {
  claim result.entries.size == pseudonyms.size
  claim every at, entry in result.entries {
    entry.pseudonym == pseudonyms[at] and entry.keys == keys_of(pseudonyms[at].name)
  }

  claim result.hidden_words == hidden_words_of(pseudonyms) + hidden_words_of(watched)

  var by_first_key = Map<Text, List<Entry>>()
  entries = pseudonyms.map(pseudonym => Entry { pseudonym, keys: keys_of(pseudonym.name) })
  for entry in entries { by_first_key.get_or_insert(entry.keys[0], []).push(entry) }

  hidden_words = hidden_words_of(pseudonyms) + hidden_words_of(watched)
  var hidden_by_key = Map<Text, List<HiddenWord>>()
  for word in hidden_words { hidden_by_key.get_or_insert(word.key, []).push(word) }

  Names {
    by_first_key,
    hidden_by_key,
    longest_hidden_key: hidden_words.map(word => word.key.size).max() else 0,
    entries: proof_only(entries),
    hidden_words: proof_only(hidden_words),
  }
}

fn keys_of(text: Str) -> List<Text> { tokenize(text).map(token => token.key) }

fn hidden_words_of(pseudonyms: [Pseudonym]) -> List<HiddenWord> {
  pseudonyms.flat_map(pseudonym => pseudonym.hidden_words())
}

fn Pseudonym.hidden_words(self) -> List<HiddenWord> {
  claim result.map(word => word.key) == main_words(@name)
  claim every word in result { word.shown_keys == keys_of(@replacement) }

  shown_keys = keys_of(@replacement)
  main_words(@name).map(key => HiddenWord { key, shown_keys })
}

// An initial or a particle such as "de" gives nobody away, so it only counts when it's joined to
// what follows it, as in "ONeil" and "DeGrasse". The whole name counts too, as in "annroy" and
// "JT".
fn main_words(name: Str) -> List<Text> {
  tokens = tokenize(name).filter(token => has_letter(token.key))
  var words = List<Text>(), particles = List<Text>()
  for at, token in tokens {
    if token.key.size == 1 or (at < tokens.size - 1 and is_particle(name, token)) {
      particles.push(token.key)
    } else {
      for first in 0..=particles.size { words.push(particles[first..].join("") + token.key) }
      particles.clear()
    }
  }

  if tokens.size > 1 { words.push_unique(tokens.map(token => token.key).join("")) }
  words
}

// A longer word in lower case may well be a name, as it is in Cree spelling, which has no capitals.
fn is_particle(name: Str, token: Token) -> Bool {
  token.key.size <= 3 and is_lower_case(name[token.start..token.end]) and not is_lower_case(name)
}

// In prose, "rose" is an ordinary word. As a speaker's label, it can only be Rose.
pub type Context = prose | label

// Returns `text` with each name replaced. What's put in isn't searched again, so two people can
// even swap names.
pub fn Names.replace_in(self, text: Str, context: Context = :prose) -> Text {
  // The text is kept byte for byte, except that each match gives way to its pseudonym.
  claim result == spliced(text, tokenize(text), @matches(text, tokenize(text), context))

  // A text that holds no listed name isn't changed at all.
  claim result == text or any at in 0..tokenize(text).size {
    any entry in @entries { entry.is_written(text, tokenize(text)[at..], context) }
  }

  tokens = tokenize(text)
  var output = "", done = 0
  matches = @matches(text, tokens, context)
  for at, found in matches {
    invariant output == spliced_so_far(text, tokens, matches[..at])
      and done == end_of(tokens, matches[..at])

    // Two names may share a word, as "Anne Marie" and "Marie Roy" do in "Anne Marie Roy".
    start = tokens[found.from].start
    output.add(if start < done { " " } else { text[done..start] })
    output.add(found.pseudonym.replacement)
    done = tokens[found.to - 1].end
  }

  output + text[done..]
}

// Returns whether replacing the names in `text` leaves a word that might be one: a part of a name,
// a name in lower case, or a name with an ending, as in "the Tremblays". Only a person can tell, so
// it's reported and not changed. This takes the text as it was, since afterward a real "Marie"
// can't be told from one in somebody else's pseudonym.
pub fn Names.leaves_lookalike(self, text: Str, context: Context = :prose) -> Bool {
  // Part of a name never gets out unreported, unless that name's own pseudonym has it too.
  claim result or every at, token in tokenize(text) {
    every word in @hidden_words {
      token.key != word.key
        or word.shown_keys.has(word.key)
        or is_within(@matches(text, tokenize(text), context), at)
    }
  }

  // It takes a word that's left, and that holds or begins a hidden one, to raise a report.
  claim not result or any at, token in tokenize(text) {
    not is_within(@matches(text, tokenize(text), context), at) and any word in @hidden_words {
      token.key.contains(word.key) or word.key.starts_with(token.key)
    }
  }

  tokens = tokenize(text)
  is_replaced = flag_matched(@matches(text, tokens, context), tokens.size)
  for at in 0..tokens.size {
    if not is_replaced[at] and @begins_with_lookalike(text, tokens[at..]) { return true }
  }

  false
}

fn flag_matched(matches: [Match], token_count: Size) -> List<Bool> {
  claim result.size == token_count
  claim every at, flag in result { flag == is_within(matches, at) }

  var flags = List.filled(token_count, false)
  for found in matches {
    for next in found.from..found.to { flags[next] = true }
  }

  flags
}

fn Names.begins_with_lookalike(self, text: Str, rest: [Token]) -> Bool {
  key = rest[0].key
  has_capital = not is_lower_case(text[rest[0].start..rest[0].end])
  @gives_away(key, key)
    or @holds_hidden_word(key, has_capital)
    or ((has_capital or key.size == 1) and @spells_hidden_word(rest))
}

// Returns whether `part` of `word` is hidden. A word that the name's own pseudonym has is no
// secret.
fn Names.gives_away(self, word: Str, part: Str) -> Bool {
  claim result
    == any hidden in @hidden_words { hidden.key == part and not hidden.shown_keys.has(word) }

  @hidden_by_key.get(part) is some(found) and found.any(hidden => not hidden.shown_keys.has(word))
}

// Numbers aside, a short name has to be all of the word or, with a capital, its start, as in "the
// Roys". A long one may be anywhere in it, as in "htremblay".
fn Names.holds_hidden_word(self, word: Str, has_capital: Bool) -> Bool {
  claim not result or any hidden in @hidden_words { word.contains(hidden.key) }

  for from in 0..word.size {
    is_start = from == 0 or word[from - 1].is_digit()
    for to in from + 1..=min(word.size, from + @longest_hidden_key) {
      is_end = to == word.size or word[to].is_digit()
      counts = to - from >= telling_size or (is_start and (is_end or has_capital))
      if counts and word.slice(from, to) is some(part) and @gives_away(word, part) { return true }
    }
  }

  false
}

// Returns whether `rest` begins with a hidden word in pieces, as in "Le Blanc" and "R-O-Y".
fn Names.spells_hidden_word(self, rest: [Token]) -> Bool {
  claim not result or any hidden in @hidden_words { hidden.key.starts_with(rest[0].key) }

  if not has_letter(rest[0].key) { return false }
  var joined = rest[0].key
  for token in rest[1..] {
    if joined.size >= @longest_hidden_key { break }
    if not has_letter(token.key) { continue }
    joined.add(token.key)
    if @gives_away(joined, joined) { return true }
  }

  false
}

// Returns the names to replace, in order. One that lies within an earlier one is left out.
fn Names.matches(self, text: Str, tokens: [Token], context: Context) -> List<Match> {
  claim every found in result { found.from < found.to <= tokens.size }

  // Only a listed name is replaced, and by its own pseudonym.
  claim every found in result {
    any entry in @entries {
      entry.is_written(text, tokens[found.from..], context)
        and found.to == found.from + entry.keys.size
        and found.pseudonym == entry.pseudonym
    }
  }

  // Wherever a listed name is written, all of it is replaced.
  claim every at in 0..tokens.size {
    every entry in @entries {
      if entry.is_written(text, tokens[at..], context) {
        any found in result { found.from <= at and at + entry.keys.size <= found.to }
      }
    }
  }

  // Of the names that begin at the same word, the longest wins.
  claim every found in result {
    every entry in @entries {
      if entry.is_written(text, tokens[found.from..], context) {
        found.from + entry.keys.size <= found.to
      }
    }
  }

  claim every at in 1..result.size {
    result[at - 1].from < result[at].from and result[at - 1].to < result[at].to
  }

  var found = List<Match>(), done = 0
  for from in 0..tokens.size {
    invariant if found.last() is some(last) {
      last.from < from and last.to == done
    } else {
      done == 0
    }

    entry = @best_match(text, tokens[from..], context) else continue
    to = from + entry.keys.size
    if to <= done { continue }
    found.push(Match { from, to, pseudonym: entry.pseudonym })
    done = to
  }

  found
}

// Returns the longest name that `rest` begins with. Of names that differ only in accents or
// capitals, such as Côté and Cote, it prefers the one that's spelled as the text is.
fn Names.best_match(self, text: Str, rest: [Token], context: Context) -> Entry? {
  claim if result is some(best) { @entries.has(best) and best.is_written(text, rest, context) }
  claim every entry in @entries {
    if entry.is_written(text, rest, context) {
      result is some(best) and best.keys.size >= entry.keys.size
    }
  }

  entries = try @by_first_key.get(rest[0].key)
  entries.filter(entry => entry.begins(text, rest, context)).min_by(entry => {
    written = text[rest[0].start..rest[entry.keys.size - 1].end]
    (-entry.keys.size, difference(written, entry.pseudonym.name))
  })
}

// Ranks how far apart two ways of writing a name are: not at all, in layout, in capitals or in
// accents.
fn difference(written: Str, listed: Str) -> Int {
  if written == listed { return 0 }
  (first, second) = (spelling(written), spelling(listed))
  if first == second { return 1 }
  if unicode.name_key(first) == unicode.name_key(second) { 2 } else { 3 }
}

fn Entry.begins(self, text: Str, rest: [Token], context: Context) -> Bool {
  claim result == @is_written(text, rest, context)

  if rest.size < @keys.size { return false }
  for at, key in @keys {
    if rest[at].key != key { return false }
  }

  is_ordinary_word = context is :prose
    and @is_one_word()
    and is_lower_case(text[rest[0].start..rest[@keys.size - 1].end])
    and not is_lower_case(@pseudonym.name)
  not is_ordinary_word and not ends_in_not(rest[@keys.size - 1..])
}

// "d'amour" is as much one word as "rose" is.
fn Entry.is_one_word(self) -> Bool { @keys is [_] | ["d" | "l", "'", _] }

// "Don't" isn't about Don, though "Don's" is.
fn ends_in_not(rest: [Token]) -> Bool {
  // Nothing that comes after a space can keep a name from being replaced.
  claim if result { rest.size > 1 and rest[0].end == rest[1].start }

  [word, mark, ending, ..] = rest else return false
  is_joined = word.end == mark.start and mark.end == ending.start
  is_joined and word.key.ends_with("n") and mark.key == "'" and ending.key == "t"
}

fn has_letter(text: Str) -> Bool { text.chars.any(c => unicode.is_letter(c)) }

fn is_lower_case(word: Str) -> Bool {
  word.chars.any(c => unicode.is_lower(c)) and not word.chars.any(c => unicode.is_upper(c))
}

// ## Terms for the claims

// `rest` begins with this name's words, and they're neither an ordinary word nor part of "Don't".
spec fn Entry.is_written(self, text: Str, rest: [Token], context: Context) -> Bool {
  rest.size >= @keys.size
    and (every at, key in @keys { rest[at].key == key })
    and (context is :label
      or not @is_one_word()
      or is_lower_case(@pseudonym.name)
      or not is_lower_case(text.slice(rest[0].start, rest[@keys.size - 1].end) else ""))
    and not ends_in_not(rest[@keys.size - 1..])
}

spec fn is_within(matches: [Match], at: Int) -> Bool {
  any found in matches { found.from <= at < found.to }
}

spec fn spliced(text: [u8], tokens: [Token], matches: [Match]) -> [u8] {
  require lie_within(text, tokens, matches)

  spliced_so_far(text, tokens, matches) + text[end_of(tokens, matches)..]
}

// Each pseudonym follows the text since the name before, or a space if the two names overlap.
spec fn spliced_so_far(text: [u8], tokens: [Token], matches: [Match]) -> [u8] {
  require lie_within(text, tokens, matches)

  last = matches.last() else return []
  earlier = matches[..matches.size - 1]
  (done, start) = (end_of(tokens, earlier), tokens[last.from].start)
  between = if start < done { " ".bytes } else { text[done..start] }
  spliced_so_far(text, tokens, earlier) + between + last.pseudonym.replacement.bytes
}

spec fn end_of(tokens: [Token], matches: [Match]) -> Int {
  if matches.last() is some(last) and tokens.get(last.to - 1) is some(token) {
    token.end
  } else {
    0
  }
}

spec fn lie_within(text: [u8], tokens: [Token], matches: [Match]) -> Bool {
  (every token in tokens { token.start < token.end <= text.size })
    and every found in matches { found.from < found.to <= tokens.size }
}
