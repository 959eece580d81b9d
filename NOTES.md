# Notes

## Open questions about the spec
- **What do the two servers speak?** The spec names no protocol, so README.md defines a small JSON
  one. A real archive or register may need an adapter.
- **What if a required credit holds a name that has a pseudonym?** The pseudonym wins, since a
  credit can be put right later and a published name can't be taken back.
- **Which spellings count as a name?** Hiding a name and leaving words unchanged pull against each
  other: "Rose" is a name, and "rose" usually isn't. For now, capitals and accents don't matter,
  except that a single word in lower case is taken to be an ordinary word.

## Rules that must always hold
1. Nobody reads any part of a passage that overlaps a moment I restricted, however the recording
   was cut, reordered or edited again.
2. Nothing from my interview is released unless the register confirms, during this run, that I
   consent for this audience. An earlier download or an earlier packet is no substitute.
3. A name that I asked to have replaced appears as its pseudonym.
4. Apart from those names, my words are released as they were transcribed, and none that I allowed
   is held back.
5. My words never appear without the credits that I require.
6. A mark doesn't tell the reader why something was withheld, who said it or how long it was.
