// Splits a text into words and punctuation, so that a name can be found however it was typed.
import text_search
import unicode

// `start` and `end` are byte offsets. Two tokens have the same `key` if they differ only in
// capitals, accents, invisible characters or the style of an apostrophe.
pub data Token { start: Size, end: Size, key: Text }

type Kind =
  | letter     // part of a word
  | attached   // an accent or an invisible character, which goes with what's before it
  | separator  // a space or a hyphen, so that "Jean Paul" is the same name as "Jean-Paul"
  | single     // a token by itself
  | jamo       // the vowel or last consonant of a Korean syllable that's stored as its letters

pub fn tokenize(text: Str) -> List<Token> {
  claim every token in result { token.start < token.end <= text.size }
  claim every at in 1..result.size { result[at - 1].end <= result[at].start }

  var tokens = List<Token>(), previous = Kind.separator
  for (start, c) in unicode.char_indices(text) {
    kind = kind_of(c)
    end = start + c.utf8_size()
    match (previous, kind) {
      (_, :separator) | (:separator, :attached) => {}
      (:letter, :letter) | (:single | :jamo, :jamo) | (_, :attached) =>
        tokens[tokens.size - 1].end = end
      else => tokens.push(Token { start, end, key: "" })
    }

    if kind is not :attached { previous = kind }
  }

  for edit token in tokens { token.key = key_of(text[token.start..token.end]) }
  tokens
}

fn kind_of(c: Char) -> Kind {
  if c.is_space() or c is '-' | '\u{2010}' | '\u{2011}' | '\u{200b}' { return :separator }
  if is_apostrophe(c) { return :single }
  if c is '\u{1160}'..='\u{11ff}' { return :jamo }
  if unicode.is_letter(c) {
    return if joins_words(unicode.script(c)) { :single } else { :letter }
  }

  if unicode.is_digit(c) { return :letter }
  is_mark = unicode.category(c) is :nonspacing_mark | :spacing_mark | :enclosing_mark
  if is_mark or unicode.is_default_ignorable(c) { :attached } else { :single }
}

// In these scripts, no space sets a name apart from the words or endings beside it.
fn joins_words(script: unicode.Script) -> Bool {
  script is :han | :hiragana | :katakana | :hangul | :thai | :lao | :khmer | :myanmar
}

fn is_apostrophe(c: Char) -> Bool {
  c is '\'' | '`' | '´' | '‘' | '’' | '‛' | '′' | 'ʹ' | 'ʻ' | 'ʼ' | 'ꞌ'
}

fn key_of(token: Str) -> Text {
  if token.is_ascii() and token != "`" { return token.lower_ascii() }
  text_search.fold(unicode.fold_full(plain_form(token)))
}

// Returns the tokens of `text` with a space between them. Unlike keys, they keep their capitals and
// accents.
pub fn spelling(text: Str) -> Text {
  tokenize(text).map(token => plain_form(text[token.start..token.end])).join(" ")
}

fn plain_form(token: Str) -> Text {
  var visible = ""
  for c in token.chars {
    if not unicode.is_default_ignorable(c) {
      visible.push_char(if is_apostrophe(c) { '\'' } else { c })
    }
  }

  unicode.nfkc(visible)
}
