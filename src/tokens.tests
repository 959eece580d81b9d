// The claims about names take a text's tokens as given, so these tests are what checks them.

fn keys(text: Str) -> Text { tokenize(text).map(token => token.key).join("|") }

test "any space or hyphen parts two words" {
  gap = each(
    " ",
    "\t",
    "\r\n",
    "\u{a0}",
    "\u{202f}",
    "\u{200b}",
    "-",
    "\u{2010}",
    "\u{2011}",
    " - ",
  )
  expect keys("{gap}Jean{gap}Paul{gap}") == "jean|paul"
}

test "all apostrophes are alike" {
  apostrophe = each("'", "`", "´", "‘", "’", "ʼ")
  expect keys("O{apostrophe}Neil") == "o|'|neil"
}

test keys {
  "ÉLÈVE, Straße"         => "eleve|,|strasse"
  "Ｍａｒｉｅ Grifﬁn"     => "marie|griffin"
  "Ma\u{200d}rie\u{2060}" => "marie"
  "\u{feff}Marie"         => "marie"
  "B52 (Marie)"           => "b52|(|marie|)"
}

test "where a script has no spaces, a name is apart from the letters beside it" {
  letter = each("陈", "さ", "ン", "김", "ก", "ກ", "ក", "က")
  expect tokenize("{letter}Marie{letter}")[1].key == "marie"
}

test "a word takes in the marks on its last letter" {
  word = each("Rene\u{301}", "सीता", "A\u{20dd}")
  expect tokenize(word).map(token => (token.start, token.end)) == [(0, word.size)]
}

fn letters(text: Str) -> List<Char> { text.chars.filter(c => unicode.is_letter(c)) }

test "no letter is left out of the tokens" (text: Text) {
  expect tokenize(text).flat_map(token => letters(text[token.start..token.end])) == letters(text)
}

test "a text has the same keys wherever it stands" (first: Text, second: Text) {
  apart = tokenize(first) + tokenize(second)
  expect tokenize("{first}\n{second}").map(token => token.key) == apart.map(token => token.key)
}

test "a text has the same keys whether its letters are composed or not" (text: Text, number: u16) {
  sample = "{text}{Char.of(number) else ' '}"
  expect keys(unicode.nfd(sample)) == keys(unicode.nfc(sample))
}
