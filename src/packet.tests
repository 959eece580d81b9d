import ./consent { Terms }
import ./samples { excerpt_of, no_terms, passage, span }
import ./transcript { Passage }

test "a section has its turns, its marks and then its credits" {
  terms = Terms { ..no_terms(), restrictions: [span(1, 2)], credits: ["Told by M.", "© Museum"] }
  excerpt = excerpt_of([passage(0, 1, "Ça va."), passage(1, 2, "secret")], terms)
  expect section(3, excerpt).text() == """
    <section>
    <h2>Excerpt 3</h2>
    <p class='speaker'>Marie</p>
    <p class='words'>Ça va.</p>
    <p class='mark'>[Withheld]</p>
    <p class='credit'>Told by M.</p>
    <p class='credit'>© Museum</p>
    </section>

    """
}

test "no text can add markup, or hide the credit after it" {
  excerpt = excerpt_of([passage(0, 1, "<!--", "<!--")], Terms { ..no_terms(), credits: ["<!--"] })
  page = render("<!--", "<!--", [excerpt]).text()
  expect not page.contains("<!--") and page.count("&lt;!--") == 6
}

test "the page is the same whatever was withheld" (hidden: List<(Text, Text)>, credit: Text) {
  terms = Terms { ..no_terms(), restrictions: [span(10, 900)], credits: [credit] }
  var passages: List<Passage> = [passage(0, 10, "Before."), passage(10, 11, "")]
  plain = render("Mill", "schools", [excerpt_of(passages, terms)])
  for (speaker, text) in hidden {
    passages.push(passage(11, 12 + text.size % 900, text, speaker))
  }

  expect render("Mill", "schools", [excerpt_of(passages, terms)]).text() == plain.text()
}

// Returns the text of each paragraph of a class, as a browser reads it.
fn read_back(page: Html, class: Str) -> List<Text> {
  page.text().split_text("<p class='{class}'>").list()[1..].map(rest => {
    rest.cut('<').0
      .replace("&lt;", "<")
      .replace("&gt;", ">")
      .replace("&quot;", "\"")
      .replace("&#39;", "'")
      .replace("&#13;", "\r")
      .replace("&amp;", "&")
  })
}

test "words keep the space around them and inside them" {
  passages = [
    passage(0, 1, "\n  Well,\t "),
    passage(1, 2, ""),
    passage(2, 3, " I  left. \n", " Host "),
  ]
  page = render("Mill", "schools", [excerpt_of(passages, no_terms())])
  expect read_back(page, "speaker") == ["Marie", " Host "]
  expect read_back(page, "words") == ["\n  Well,\t \n", " I  left. \n"]
}

test "every credit is printed, in order, however many there are" {
  credits = List.filled_by(each(1, 3, 300), number => "Fund {number / 2}")
  excerpt = excerpt_of([passage(0, 1, "Yes.")], Terms { ..no_terms(), credits })
  expect read_back(render("Mill", "schools", [excerpt, excerpt]), "credit") == credits + credits
}

test "any speaker, words and credits read back from the page" (
  speaker: Text,
  words: Text,
  credits: List<Text>,
) {
  excerpt = excerpt_of([passage(0, 1, words, speaker)], Terms { ..no_terms(), credits })
  page = render("Mill", "schools", [excerpt])
  expect read_back(page, "speaker") == [speaker]
  expect read_back(page, "words") == [words]
  expect read_back(page, "credit") == credits
}

test "the page opens with its title and audience, and has a browser keep accents and spaces" {
  page = render("Mill", "schools", []).text()
  expect page.starts_with("<!doctype html>\n<meta charset=\"utf-8\">\n")
  expect page.ends_with("<h1>Mill</h1>\n<p class='audience'>Prepared for: schools</p>\n")
  expect page.lines()
    .any(line => line.contains(".words") and line.contains("white-space: pre-wrap"))
}
