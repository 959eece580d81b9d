// Gathers what a request asks for. A failure costs only the excerpts that depend on it.
import error
import json { Json }
import tasks
import ./consent { Answer, Consent, confirm }
import ./excerpt { Excerpt }
import ./names { Names, Pseudonym }
import ./servers { Servers }
import ./spans { Span }
import ./transcript { Transcript }

const calls_at_once = 8

pub data Request { title: Filled, audience: Filled, excerpts: List<Wanted> }
  where not excerpts.is_empty(), "asks for no excerpts"

pub Request is Json

// `time` is in the transcript's own times, and is left out to ask for all of it.
pub data Wanted { transcript: Filled, time: Span? }

fn Wanted.span(self) -> Span {
  claim if @time is some(time) {
    result == time
  } else {
    every span: Span {
      result.start_ms <= span.start_ms and span.end_ms <= result.end_ms
    }
  }

  @time else Span { start_ms: 0, end_ms: spans.max_millis }
}

pub type Filled = Text where not it.is_blank(), "can't be blank"

// There's an outcome for each of the request's excerpts, in its order.
pub data Assembled {
  title: Heading,
  audience: Heading,
  outcomes: List<Outcome>,
  knows_all_names: Bool,  // if not, the page may have a name that a left-out interview hides
}

pub type Outcome = included(Excerpt) | left_out(LogLine)

// Text from the request, under the pseudonyms of every interview whose consent was confirmed.
pub data Heading { text: Text, has_lookalike: Bool }

// What the servers sent during this run, and the time after their last answer.
data Gathered {
  transcripts: Map<Text, Fetched<Transcript>>,  // by their ids
  answers: Map<Text, Fetched<Answer>>,          // by their interviews
  now: Moment,
}

type Fetched<T> = arrived(T) | failed(LogLine)
data LeftOut { reason: LogLine }

pub fn assemble(servers: Servers, request: Request) -> Assembled {
  // Everything is decided from this run's answers, for the request's own audience.
  claim before gather(_, asked) { asked == request }
  claim result.outcomes.size == request.excerpts.size
  claim last gather returned sent and every at, wanted in request.excerpts {
    result.outcomes[at] == sent.outcome(wanted, request.audience)
  }

  claim last gather returned sent
    and result.title == heading(request.title, Names.new(sent.pseudonyms(request.audience)))
    and result.audience == heading(request.audience, Names.new(sent.pseudonyms(request.audience)))

  claim last gather returned sent
    and result.knows_all_names
      == every wanted in request.excerpts { sent.has_consent(wanted, request.audience) }

  gathered = gather(servers, request)
  names = Names.new(gathered.pseudonyms(request.audience))
  Assembled {
    title: heading(request.title, names),
    audience: heading(request.audience, names),
    outcomes: request.excerpts.map(wanted => gathered.outcome(wanted, request.audience)),
    knows_all_names: request.excerpts.all(wanted => gathered.has_consent(wanted, request.audience)),
  }
}

fn gather(servers: Servers, request: Request) -> Gathered {
  claim before Servers.consent_answer(_, _, audience) { audience == request.audience }

  // Each answer is one that the register gave during this call.
  claim every _, fetched in result.answers {
    if fetched is :arrived(answer) {
      any Servers.consent_answer(_, _, _) returned sent { sent == answer }
    }
  }

  // No transcript is asked for once the register has been.
  claim before Servers.transcript(_, _) { Servers.consent_answer never called }

  // No transcript stands in for another.
  claim every id, fetched in result.transcripts {
    if fetched is :arrived(transcript) { transcript.id == id }
  }

  ids = Set.of(request.excerpts.map(wanted => Text(wanted.transcript))).keys()
  transcripts = fetch_each(ids, id => servers.transcript(id))

  // Consent is asked for last, so that it's as recent as it can be when the packet is written.
  var interviews = Set<Text>()
  for _, fetched in transcripts {
    if fetched is :arrived(transcript) { interviews.add(transcript.interview) }
  }

  answers = fetch_each(interviews.keys(), id => servers.consent_answer(id, request.audience))
  Gathered { transcripts, answers, now: Clock.now() }
}

fn Gathered.outcome(self, wanted: Wanted, audience: Str) -> Outcome {
  // An excerpt is included exactly when its consent is confirmed and it has a passage to screen.
  claim if @transcripts.get(wanted.transcript) is some(:arrived(source))
      and @answers.get(source.interview) is some(:arrived(answer))
      and confirm(answer, source.interview, audience, @now) returns confirmed
      and Excerpt.of(source, wanted.span(), confirmed, @pseudonyms(audience)) returns excerpt
      and excerpt.released_count + excerpt.withheld_count > 0 {
    result == :included(excerpt)
  } else {
    result is :left_out(_)
  }

  // Nothing is released on a grant for another audience or interview, or on no grant at all.
  claim if result is :included(_) {
    @transcripts.get(wanted.transcript) is some(:arrived(source))
      and @answers.get(source.interview) is some(:arrived(answer))
      and answer.status is :granted
      and answer.audience == audience
      and answer.interview == source.interview
  }

  {
    transcript = transcript_from(@transcripts[wanted.transcript])
    consent = consent_from(@answers[transcript.interview], transcript.interview, audience, @now)
    Outcome.included(take_excerpt(transcript, wanted, consent, @pseudonyms(audience)))
  } catch e {
    :left_out(e.reason)
  }
}

fn Gathered.pseudonyms(self, audience: Str) -> List<Pseudonym> {
  // These are the pseudonyms of all the confirmed interviews, and of no other.
  claim every pseudonym: Pseudonym {
    result.has(pseudonym) == any interview, fetched in @answers {
      fetched is :arrived(answer)
        and confirm(answer, interview, audience, @now) returns confirmed
        and confirmed.terms.pseudonyms.has(pseudonym)
    }
  }

  var listed = List<Pseudonym>()
  for interview, fetched in @answers {
    consent = consent_from(fetched, interview, audience, @now) catch _ { continue }
    listed.extend(consent.terms.pseudonyms)
  }

  listed
}

fn Gathered.has_consent(self, wanted: Wanted, audience: Str) -> Bool {
  claim result
    == (@transcripts.get(wanted.transcript) is some(:arrived(fetched))
      and @answers.get(fetched.interview) is some(:arrived(answer))
      and confirm(answer, fetched.interview, audience, @now) succeeds)

  :arrived(source) = @transcripts[wanted.transcript] else return false
  _ = consent_from(@answers[source.interview], source.interview, audience, @now) catch _ {
    return false
  }

  true
}

fn heading(text: Str, names: Names) -> Heading {
  claim result.text == names.replace_in(text)
    and result.has_lookalike == names.leaves_lookalike(text)

  Heading { text: names.replace_in(text), has_lookalike: names.leaves_lookalike(text) }
}

fn fetch_each<T: Owned>(
  ids: [Text],
  fetch: concurrent fn(Str) -> T fails error.Error,
) -> Map<Text, Fetched<T>> {
  Map.of_pairs(tasks.map(ids, max_tasks: calls_at_once, id => {
    (id, Fetched.arrived(fetch(id)) catch e { :failed("{e}") })
  }))
}

fn transcript_from(fetched: Fetched<Transcript>) -> read Transcript {
  match fetched {
    :arrived(transcript) => transcript
    :failed(reason) => fail LeftOut { reason: "can't get the transcript: {reason}" }
  }
}

fn consent_from(fetched: Fetched<Answer>, interview: Str, audience: Str, now: Moment) -> Consent {
  match fetched {
    :arrived(answer) => confirm(answer, interview, audience, now) catch refusal {
      fail LeftOut { reason: refusal.reason }
    }
    :failed(reason) => fail LeftOut { reason: "can't confirm consent: {reason}" }
  }
}

fn take_excerpt(
  transcript: Transcript,
  wanted: Wanted,
  consent: Consent,
  watched: [Pseudonym],
) -> Excerpt {
  excerpt = Excerpt.of(transcript, wanted.span(), consent, watched) catch mismatch {
    fail LeftOut { reason: "can't use the transcript: {mismatch.reason}" }
  }

  if excerpt.released_count + excerpt.withheld_count == 0 {
    fail LeftOut { reason: "the transcript has no passage in the time asked for" }
  }

  excerpt
}
