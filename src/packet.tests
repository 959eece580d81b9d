import ./consent { Terms }
import ./samples { excerpt_of, no_terms, passage, span }
import ./transcript { Passage }

test "a section has its turns, its marks and then its credits" {
  terms = Terms { ..no_terms(), restrictions: [span(1, 2)], credits: ["Told by M.", "© Museum"] }
  excerpt = excerpt_of([passage(0, 1, "Ça va."), passage(1, 2, "secret")], terms)
  expect section(3, excerpt).text() == """
    <section>
    <h2>Excerpt 3</h2>
    <p class='speaker'>Marie</p>
    <p class='words'>Ça va.</p>
    <p class='mark'>[Withheld]</p>
    <p class='credit'>Told by M.</p>
    <p class='credit'>© Museum</p>
    </section>

    """
}

test "no text can add markup, or hide the credit after it" {
  excerpt = excerpt_of([passage(0, 1, "<!--", "<!--")], Terms { ..no_terms(), credits: ["<!--"] })
  page = render("<!--", "<!--", [excerpt]).text()
  expect not page.contains("<!--") and page.count("&lt;!--") == 6
}

test "the page is the same whatever was withheld" (hidden: List<(Text, Text)>, credit: Text) {
  terms = Terms { ..no_terms(), restrictions: [span(10, 900)], credits: [credit] }
  var passages: List<Passage> = [passage(0, 10, "Before."), passage(10, 11, "")]
  plain = render("Mill", "schools", [excerpt_of(passages, terms)])
  for (speaker, text) in hidden {
    passages.push(passage(11, 12 + text.size % 900, text, speaker))
  }

  expect render("Mill", "schools", [excerpt_of(passages, terms)]).text() == plain.text()
}
