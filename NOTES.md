# Notes

## Open questions about the spec
- **What do the two servers speak?** The spec names no protocol, so README.md defines a small JSON
  one. A real archive or register may need an adapter.
- **What if a required credit holds a name that has a pseudonym?** The pseudonym wins, since a
  credit can be put right later and a published name can't be taken back. That also changes a credit
  that already has a pseudonym: "Told by Claire Roy" becomes "Told by Jo Roy" if a real Claire is
  hidden as Jo. The alternative is to print credits as they are, and only warn.
- **How recent does consent have to be?** An answer counts for the rest of its run. If the register is
  slow about other interviews, that can be minutes, and a withdrawal in that time is missed. The
  alternative is a limit on an answer's age, past which its interview is left out.
- **Which spellings count as a name?** Hiding a name and leaving words unchanged pull against each
  other: "Rose" is a name, and "rose" usually isn't. For now, capitals and accents don't matter,
  except that a single word in lower case is taken to be an ordinary word. So "marie" is left, with
  a warning to staff. But these are replaced with no warning, which changes the narrator's words and
  may let a reader guess the name: "Marié en 1950" and "Sault Ste. Marie" for Marie, "Will you come?"
  for Will, "a little bear" for Little Bear and "6 a.m." for A.M. Matching more strictly would let real
  names out. The sure way is for the transcripts to mark where each name is.
- **Should a warning about a name stop the packet?** It doesn't, and doesn't change the exit code,
  because a name like Will would raise one in most excerpts.
- **Should a name be hidden throughout the packet?** It's hidden in its own interview, the title and
  the audience. If another narrator says it, it's left, since it may be someone else's, and staff are
  warned.
- **Should the title go out when a narrator's consent isn't confirmed?** Her names aren't known then,
  so "Marie at work" is printed as typed, where it used to get her pseudonym. Staff are told to look
  at the whole packet. The alternative is a neutral title and audience on any such packet.
- **What about packets that were already handed out?** They can't be recalled. Only the file at
  `--out` is replaced, and not even that if the request can't be read or the file can't be written.

## Rules that must always hold
1. Nobody reads any part of a passage that overlaps a moment I restricted, however the recording
   was cut, reordered or edited again.
2. Nothing from my interview is released unless the register confirms, during this run, that I
   consent for this audience. An earlier download or an earlier packet is no substitute.
3. A name that I asked to have replaced appears as its pseudonym.
4. Apart from those names, my words are released as they were transcribed, and none that I allowed
   is held back.
5. My words never appear without the credits that I require.
6. A mark doesn't tell the reader why something was withheld, who said it or how long it was.

## Other rules
- A passage that only touches a restriction, ending as it starts, doesn't overlap it.
- If any passage or clip lies past the end of its version, or has no length, the whole transcript is
  left out. So is the whole interview if one of its restrictions has no length.
- An answer that a cache has kept (one with an `Age` above 0) is refused, and so is a redirect.
- A call that fails in passing is tried up to three times, for 30 seconds each. That covers a lost
  connection, a timeout and the statuses 429, 502, 503 and 504, but not 500. A server that keeps
  failing, or that asks for a long wait, gets fewer tries.
- The register is asked once for each interview, after all the transcripts have arrived. Expiry is
  judged after its last answer.
- A speaker's consecutive passages form one turn, and a name is found across their line breaks.
- A run of withheld passages gets one mark. An excerpt with nothing released is one mark with no
  credit, whatever the reason. The packet shows no ids or times.
- An interview's pseudonyms apply to its own words, speakers and credits, and to the packet's title
  and audience, but not to other interviews. If two interviews list the same name, the title and
  the audience get the pseudonym of the one that's asked for first.
- The longest listed name wins. Spaces, hyphens and the style of an apostrophe don't matter in it.
  Of like names, the one with the text's accents wins, then its capitals, then the one listed first.
  A pseudonym is printed as the register spells it. It takes the place of all that's listed, so
  "Marie T." loses its full stop even at the end of a sentence.
- A speaker's label is replaced even in lower case. "Don't" is never taken for the name Don.
  In a sentence, "d'amour" and "l'heureux" count as single words, so they're left, with a warning.
- A word resembles a name if it's one of its parts, or all of them run together ("annroy", "JT"),
  with or without a number ("roy52"). With a capital, it may have an ending ("Roys"). From a capital
  or a lone letter, it may be in pieces ("Le Blanc", "r-o-y"). A part of five letters or more (fewer
  outside the Latin alphabet) counts anywhere in a word ("htremblay"). A shorter one doesn't ("aroy").
- An initial, or a particle of up to three small letters such as "de", counts only when it's joined
  to what follows ("ONeil", "DeGrasse"). A name's last word is never a particle.
- A leftover part of a name gets a warning even if it's in somebody else's pseudonym. It gets none if
  that name's own pseudonym keeps it, as "Marie Roy" does for "Marie Tremblay".
- The packet's own words, such as "Excerpt" and "[Withheld]", are in English.
