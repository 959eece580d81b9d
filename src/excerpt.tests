import ./consent { Terms }
import ./samples { excerpt_of, no_terms, passage, pseudonym, span }

fn turn(speaker: Str, words: Str) -> Block { :turn(Turn { speaker, words }) }

test "a speaker's passages make one turn, and a run of withheld ones makes one mark" {
  passages = [
    passage(0, 1, "Why?", speaker: "Host"),
    passage(1, 2, "Well,"),
    passage(2, 3, "you see,"),
    passage(3, 4, "secret"),
    passage(4, 5, "Really?", speaker: "Host"),
    passage(5, 6, "that's why."),
  ]
  excerpt = excerpt_of(passages, Terms { ..no_terms(), restrictions: [span(3, 5)] })
  expect excerpt.blocks
    == [turn("Host", "Why?"), turn("Marie", "Well,\nyou see,"), :mark, turn("Marie", "that's why.")]
  expect (excerpt.released_count, excerpt.withheld_count) == (4, 2)
}

test "names are replaced in speakers, words and credits, even across two passages" {
  terms = Terms {
    ..no_terms(),
    pseudonyms: [pseudonym("Marie Tremblay", "Anne Roy")],
    credits: ["Told by Marie Tremblay.", "Courtesy of the museum."],
  }

  speaker = "MARIE TREMBLAY"
  excerpt =
    excerpt_of([passage(0, 1, "I'm Marie", speaker), passage(1, 2, "Tremblay.", speaker)], terms)
  expect excerpt.blocks == [turn("Anne Roy", "I'm Anne Roy.")]
  expect excerpt.credits == ["Told by Anne Roy.", "Courtesy of the museum."]
}

test "an excerpt that's all restricted has no credit to show whose it was" {
  terms = Terms { ..no_terms(), restrictions: [span(0, 9)], credits: ["Told by Marie."] }
  excerpt = excerpt_of([passage(0, 1, "a"), passage(1, 2, "b")], terms)
  expect excerpt == Excerpt { ..Excerpt.left_out(), withheld_count: 2 }
}

test "a speaker's label is a name even in lower case" {
  terms = Terms { ..no_terms(), pseudonyms: [pseudonym("Rose", "Anne")] }
  excerpt = excerpt_of([passage(0, 1, "The river rose.", speaker: "rose")], terms)
  expect excerpt.blocks == [turn("Anne", "The river rose.")]
}

test "a leftover name is noticed in any speaker, words or credit, but not in what's withheld" {
  place = each(0..9)
  texts =
    List.filled_by(9, at => Text(if at == place { "Mrs. Tremblay" } else { "Hélène Tremblay" }))
  terms = Terms {
    ..no_terms(),
    restrictions: [span(1, 2)],
    pseudonyms: [pseudonym("Hélène Tremblay", "Claire Roy")],
    credits: copy texts[6..],
  }

  passages = List.filled_by(3, at => passage(at, at + 1, texts[2 * at], texts[2 * at + 1]))
  is_withheld = place is 2 | 3
  expect excerpt_of(passages, terms).has_lookalike == not is_withheld
}

test "a label that's replaced in lower case needs no look" {
  terms = Terms { ..no_terms(), pseudonyms: [pseudonym("Rose", "Anne")] }
  expect not excerpt_of([passage(0, 1, "Yes.", speaker: "rose")], terms).has_lookalike
}
