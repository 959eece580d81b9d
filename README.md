# excerpts

Makes a reading packet of oral history excerpts, as far as their narrators consent. It fetches each
transcript, asks the consent register for the current terms for the packet's audience, and writes one
HTML page with the chosen pseudonyms, the required credits, and `[Withheld]` wherever something is
held back.

## Running it

Build it with `stet release`, which writes `out/main`. Keep the files in `out/` together. To try it,
let the folder `demo/` stand in for both servers:

    timeout 60 python3 -m http.server 8700 --bind 127.0.0.1 --directory demo &
    sleep 1
    export TRANSCRIPTS_URL=http://127.0.0.1:8700 TRANSCRIPTS_TOKEN=demo
    export CONSENT_URL=http://127.0.0.1:8700 CONSENT_TOKEN=demo
    out/main demo/request.json --out packet.html

It prints this, and exits with 1 because the second narrator has withdrawn:

    excerpt 2 is left out: consent isn't granted for this audience
    the packet needs a look: without a left-out interview's terms, its names can't be hidden or warned of
    excerpt 1: 4 released, 1 withheld

A [request](demo/request.json) has a `title`, an `audience` and a list of `excerpts`. Each names a
`transcript`, and may have a `time`, which picks the passages that overlap it in that transcript.
Keep narrators' names out of the title and the audience: without an interview's terms, its names
can't be replaced or warned of.

| Exit code | Meaning |
|-|-|
| 0 | The packet is written. Restricted passages may have been withheld. |
| 1 | The packet is written, but an excerpt is left out. Standard error says why. |
| 2 | The command line, the request or a setting is wrong. |
| 3 | The packet couldn't be written, or a later run took the file over. |

The counts are printed last. If standard output is closed or full, the code is 141 or 101 instead.

Once the request has been read, any earlier packet at `--out` is replaced by a "not ready" notice,
so a run that fails doesn't leave old words there. Nothing else is kept between runs.

Only the names that the register lists are replaced, so list each form: "Hélène Tremblay", "Hélène"
and "Tremblay". If a word that's left resembles part of one, standard error says that the excerpt,
the title or the audience "needs a look". Read it before you hand the packet out. A word that only
looks like a listed name can be replaced too, with no warning. To keep "Sault Ste. Marie", have the
register list it as its own replacement.

## The servers

Each gets its token as a bearer token, so its URL has to be https unless it's on this machine. Only a
200 counts, and an unknown or missing field is refused. A span is `{"start_ms": …, "end_ms": …}`, and
holds its start but not its end.

`GET $TRANSCRIPTS_URL/transcripts/ID` ([example](demo/transcripts/mill-radio)) returns:
- `id`, and the `interview` that it comes from.
- `edits`: every edit since the original recording, oldest first, or `[]` if there was none. An
  edit's `clips` are spans of the version before it, played back to back in the order given.
- `passages`: each has a `time` in the newest version, a `speaker` and a `text`.

`GET $CONSENT_URL/consent/INTERVIEW/AUDIENCE` ([example](demo/consent/mill/schools)) returns:
- `interview`, `audience` and `status`, which is `granted`, `pending`, `refused` or `withdrawn`.
- With a grant, `terms`: `restrictions` (spans of the original recording), `pseudonyms` (each a `name`
  and its `replacement`), `credits`, and optionally `expires` (an RFC 3339 time).

## What's proved, and what's tested

**Proved,** taking the servers' answers as true, for runs that don't crash:
- *Consent.* An answer counts as consent exactly when it's an unexpired grant, with terms, for the
  transcript's interview and the request's audience. An excerpt is included exactly when this run
  has such an answer, and a sound transcript with a passage in the time asked for. No transcript is
  asked for once the register has been.
- *Edits.* A transcript is sound exactly when each clip and passage lies within its own version of
  the recording, and no version lasts 2^53 ms or more.
- *Restrictions.* A passage is withheld exactly when one of its moments, followed back through any
  number of edits, is restricted. Every released moment has a known place in the original.
- *Words.* Every other passage of an included excerpt is on the page, in the transcript's order and
  under its speaker. Its text is escaped for HTML, and unchanged but for what's taken to be a listed
  name. That can be an ordinary word, such as the first of "Will you come?".
- *Names.* Wherever a name that an interview lists is written in its words, speakers or credits, or
  in the title or the audience, a pseudonym takes its place. It gets its own, unless it lies within
  another listed name, or two differ only in accents, capitals or layout. In a sentence, "rose"
  doesn't count as Rose, nor "d'amour" as D'Amour, nor "Don't" as Don.
- *Leftover names.* If a main word of a name that any confirmed interview lists is left in any
  excerpt, the title or the audience, that's flagged for a look, unless the name's own pseudonym has
  that word too. The whole packet is flagged exactly when some excerpt's consent isn't confirmed.
- *Credits.* An excerpt that has any words is followed on the page by all of its credits.
- *Marks.* Every mark is the same, and a run of withheld passages gets just one. An excerpt with
  nothing released is one mark and no credit, whatever the reason.
- *The file.* No server is asked until the step that reserves the file has succeeded. The step that
  saves it is given this run's page. Apart from reading the request, no other step touches a file.

**Where the proofs stop.** These are only tested:
- Fetching and reading the answers: retries, time limits, caches, redirects, that an answer which
  arrives is kept, and what happens when a server or the disk fails.
- That expiry is judged by the clock, as it's read after the register's last answer.
- What counts as a name being written: splitting a text into words, ignoring accents and capitals,
  telling that a word is a single one, is in lower case or ends in "n't", and choosing between Côté
  and Cote.
- Which of a name's words are its main ones, noticing one that's in pieces or inside a longer word,
  and printing the warning for what's flagged.
- Printing the title and the audience at the top of the page, the report and the exit codes.
- That reserving the file clears an earlier packet and stops a slower run, and that saving writes it.

**Checked on every run,** as the request and the answers are read: that no field is unknown or
missing, that each span has a length, and that each name and pseudonym has a letter.

Nothing checks how a browser draws the page.
