import random
import ./samples { pseudonym }

fn replaced(text: Str) -> Text {
  Names.new([
    pseudonym("Marie", "Anne"),
    pseudonym("Marie Tremblay", "Mme Roy"),
    pseudonym("Hélène Lebœuf", "Claire"),
    pseudonym("Jean-Paul O'Neil", "Luc"),
    pseudonym("Don", "Bill"),
    pseudonym("陈美", "林芳"),
    pseudonym("ᐊᓂ", "ᓕᓴ"),
  ]).replace_in(text)
}

test "the longest name wins, and what's around it is kept" {
  expect replaced("  Marie Tremblay?\tOui,  Marie!\n") == "  Mme Roy?\tOui,  Anne!\n"
  expect replaced("Marie. Tremblay") == "Anne. Tremblay"
  expect replaced("Marie's, «Marie», d’Hélène Lebœuf") == "Anne's, «Anne», d’Claire"
}

test "a name is found however it was typed" {
  expect replaced(
    each(
      "HELENE LEBOEUF",
      "hélène lebœuf",
      "He\u{301}le\u{300}ne\u{a0}Lebœuf",
      "Hé\u{ad}lène \n Lebœuf",
    )
  ) == "Claire"
  expect replaced(each("Jean Paul O’Neil", "Jean\u{2011}Paul OʼNeil")) == "Luc"
}

test "a name is found in other scripts" {
  expect replaced("我叫陈美。") == "我叫林芳。"
  expect Names.new([pseudonym("김민", "Jo")]).replace_in(unicode.nfd("김민")) == "Jo"
  expect replaced("ᐅᕙᖓ ᐊᓂ.") == "ᐅᕙᖓ ᓕᓴ."
}

test "ordinary words are left alone" {
  text = each("", "il se marie", "Mariette et Rosemarie", "Don't go, don't", "Donald")
  expect replaced(text) == text
}

test "a French word with d' or l' is ordinary in lower case, as any other is" {
  names = Names.new([pseudonym("D'Amour", "Roy")])
  expect names.replace_in("une lettre d'amour de Mme d'Amour") == "une lettre d'amour de Mme Roy"
}

test "a word in lower case is replaced if the register lists it that way" {
  expect Names.new([pseudonym("mémère", "Nan")]).replace_in("Mémère, mémère") == "Nan, Nan"
}

test "names that differ only in accents keep their own pseudonyms" {
  names = Names.new([pseudonym("Cote", "Hill"), pseudonym("Côté", "Roy")])
  expect names.replace_in("Côté, Cote, Coté") == "Roy, Hill, Hill"
}

test "so do names that differ only in capitals, and ones that run over a line" {
  (first, second, text) = each(
    ("MacDonald", "Macdonald", "MacDonald hit Macdonald"),
    ("Marie Cote", "Marie Côté", "Marie Cote hit Marie\nCôté"),
  )
  names = Names.new([pseudonym(first, "Hill"), pseudonym(second, "Roy")])
  expect names.replace_in(text) == "Hill hit Roy"
}

test "a name that's spelled as it's listed gets its own pseudonym, however it's laid out" (
  seed: u64,
) {
  gap = each(" ", "  ", "\n", "\u{a0}", "-")
  apostrophe = each("'", "’")
  accented = each("é", "e\u{301}", "é\u{ad}")
  var listed = [
    pseudonym("Réne D'Arcy", "A"),
    pseudonym("Rene D'Arcy", "B"),
    pseudonym("Réne d'Arcy", "C"),
    pseudonym("Rene d'arcy", "D"),
    pseudonym("RENE D'ARCY", "E"),
  ]
  var rng = random.new(seed)
  rng.shuffle(edit listed)
  for own in listed {
    said = own.name.replace(" ", gap).replace("'", apostrophe).replace("é", accented)
    expect Names.new(listed).replace_in(said) == own.replacement
  }
}

test "two names that share a word are both hidden" {
  names = Names.new([pseudonym("Anne Marie", "Jo"), pseudonym("Marie Roy", "Mme X")])
  expect names.replace_in("Anne Marie Roy came") == "Jo Mme X came"
}

test "a name that lies within a longer one isn't replaced again" {
  names = Names.new([pseudonym(each("Marie", "Roy"), "Jo"), pseudonym("Anne Marie Roy", "Mme X")])
  expect names.replace_in("Anne Marie Roy came") == "Mme X came"
}

test "only an n't makes a name part of another word" {
  expect replaced("Don's, Don' t, Don 'tis, Marie't") == "Bill's, Bill' t, Bill 'tis, Anne't"
}

test "an apostrophe in or after a name doesn't keep it from being replaced" {
  expect replaced("Don 'T-Bone' Walker") == "Bill 'T-Bone' Walker"
  expect replaced("Jean-Paul OʻNeil") == "Luc"
}

test "a name or a replacement with no letter can't be read" {
  text = each(`{"name": " - ", "replacement": "A"}`, `{"name": "A", "replacement": ""}`)
  expect json.try_decode<Pseudonym>(text) is none
}

table Word | said: Str | shown: Str {
  ann      | "Ann"     | "Bea"
  bea      | "BÉA"     | "Ann"
  cy_lee   | "Cy  Lee" | "Ann Bea"
  annex    | "Annex"   | "Annex"
  plain    | "été"     | "été"
}

table Gap | text: Str {
  space   | " "
  comma   | ",\n"
  dash    | "—"
  quote   | "’s "
}

test "only the names change, and each just once" (sentence: List<(Word, Gap)>) {
  names =
    Names.new([pseudonym("Ann", "Bea"), pseudonym("Béa", "Ann"), pseudonym("Cy Lee", "Ann Bea")])
  said = sentence.map(((word, gap)) => word.said + gap.text).join("")
  expect names.replace_in(said) == sentence.map(((word, gap)) => word.shown + gap.text).join("")
}

table Surname | listed: Str {
  rose        | "Rose"
  cote        | "Côté"
  d_amour     | "D'Amour"
  d_or        | "d’Or"
  l_ecuyer    | "L’Écuyer"
  l_heureux   | "L'HEUREUX"
}

test "a surname that's also a word is replaced with a capital, and kept and noticed without" (
  sentence: List<(Surname, Bool, Gap)>,
) {
  names = Names.new(Surname.all.map(surname => pseudonym(surname.listed, "Roy")))
  var said = "", shown = ""
  for (surname, is_name, gap) in sentence {
    word = unicode.lower(surname.listed)
    said.add("{if is_name { surname.listed } else { word }}{gap.text}")
    shown.add("{if is_name { "Roy" } else { word }}{gap.text}")
    expect names.replace_in(word, :label) == "Roy"
  }

  expect names.replace_in(said) == shown
  expect names.leaves_lookalike(said) == sentence.any(((_, is_name, _)) => not is_name)
}

test "any name is found between any two texts" (name: Name, before: Text, after: Text) {
  names = Names.new([Pseudonym { name, replacement: "Zzyzx" }])
  expect names.replace_in("{before} {name} . {after}").contains("Zzyzx")
  expect Names.new([]).replace_in(before) == before
}

table Scrap  | text: Str {
  apostrophe | "'"
  small_t    | "t"
  capital_t  | "T"
  small_s    | "s"
  space      | " "
  stop       | "."
}

test "a name that stands apart is replaced, whatever is near it and however apostrophes look" (
  scraps: List<Scrap>,
) {
  apostrophe = each("'", "`", "´", "‘", "’", "‛", "′", "ʹ", "ʻ", "ʼ", "ꞌ", "＇")
  near = scraps.map(scrap => scrap.text).join("").replace("'", apostrophe)
  names = Names.new([pseudonym("O'Brien", "Roy")])
  expect names.replace_in("{near} O{apostrophe}Brien {near}") == "{near} Roy {near}"
}

fn leaves_lookalike(text: Str) -> Bool {
  names = Names.new([pseudonym("Marie J. de Tremblay", "Marie Roy"), pseudonym("Al", "Alf")])
  names.leaves_lookalike(text)
}

test "a word that might be a hidden name is noticed" {
  expect leaves_lookalike(each("Mme Tremblay", "the Tremblays", "ask al"))
  expect not leaves_lookalike(each("Marie J. de Tremblay", "Marie", "Al always", "Jour de paie."))
}

test "a real name is noticed even if it's also in somebody else's pseudonym" {
  names =
    Names.new([pseudonym("Marie Tremblay", "Claire Gagnon"), pseudonym("Anne Roy", "Marie Dubois")])
  expect names.leaves_lookalike(each("Later Marie left.", "Anne Roy met Marie.", "Marie Anne Roy"))
  expect not names.leaves_lookalike("Anne Roy met Marie Tremblay.")
}

test "a first name that one person keeps is still noticed if another hides it" {
  names = Names.new([pseudonym("Marie Roy", "Marie Dubois"), pseudonym("Marie Côté", "Claire")])
  expect names.leaves_lookalike("Later Marie left.")
}

test "part of a name is noticed if it's listed in lower case, or typed joined or split" {
  (name, text) = each(
    ("Marie kîsikâw", "Mrs. kîsikâw came."),
    ("Hélène tremblay", "Mrs. Tremblay came."),
    ("Anne côté", "Mme Côté came."),
    ("Sean O'Neil", "Mr. ONeil came."),
    ("Anna van der Berg", "The Vanderbergs came."),
    ("Marie LeBlanc", "Mme Le Blanc came."),
    ("Marie Tremblay", "Mme Trem-\nblay came."),
    ("Tremblay", "That's T-R-E-M-B-L-A-Y."),
    ("Tremblay", "Mrs. T[remblay] came."),
    ("Hélène Tremblay", "Write to htremblay@mail.example."),
    ("Ann Roy", "See archive.example/annroy."),
    ("Ann Roy", "It's r-o-y."),
    ("Ivan Koval", "Write to ikoval@mail.example."),
    ("ONeil", "Mr. O'Neil came."),
    ("J.T.", "JT came."),
    ("Marie roy", "Mrs. Roy came."),
  )
  expect Names.new([pseudonym(name, "Claire")]).leaves_lookalike(text)
}

table Break  | text: Str {
  unbroken   | ""
  space      | " "
  hyphen     | "-"
  stop       | ". "
  comma      | ", "
  apostrophe | "’"
  bracket    | "["
  pause      | "...\n"
}

test "a name is noticed however it's broken up" (breaks: [Break; 8]) {
  word = each("Tremblay", "TREMBLAY", "Ann")
  var broken = ""
  for at, letter in word.char_list() { broken.add("{letter}{breaks[at].text}") }
  expect Names.new([pseudonym("Ann Tremblay", "Jo")]).leaves_lookalike("It's {broken} here.")
}

test "a long name is noticed whatever is stuck to it" (before: Text, after: Text) {
  text = before + each("Tremblay", "tremblay") + after
  names = Names.new([pseudonym("Hélène Tremblay", "Jo")])
  expect names.leaves_lookalike(text) or not names.replace_in(text).contains("remblay")
}

test "a short name is noticed with a number stuck to it" (number: u16) {
  word = each("roy", "Roy", "annroy")
  names = Names.new([pseudonym("Ann Roy", "Jo")])
  expect names.leaves_lookalike(each("{word}{number}", "{number}{word}"))
}

test "a short name isn't noticed inside an ordinary word" {
  names = Names.new([pseudonym("Ann Roy", "Jo")])
  expect not names.leaves_lookalike("Canned goods were destroyed by the annual royal visit.")
}

test "particles, and ordinary words that only spell a name together, aren't noticed" {
  names = Names.new([pseudonym("Anna van der Berg", "Claire"), pseudonym("Marie LeBlanc", "Jo")])
  expect not names.leaves_lookalike(each("The van left.", "Le vin, le blanc."))
}

test "a name's main words leave out initials and particles, unless they're joined to the next" {
  expect main_words("J. Anna van der Berg")
    == ["janna", "anna", "vanderberg", "derberg", "berg", "jannavanderberg"]
}

test "a surname that its own pseudonym keeps isn't noticed, however it's typed" {
  names = Names.new([pseudonym("Marie LeBlanc", "Jo LeBlanc")])
  expect not names.leaves_lookalike(each("LeBlanc", "leblanc", "Le Blanc"))
}
