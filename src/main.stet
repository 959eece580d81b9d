// excerpts REQUEST --out PACKET
//
// Writes a reading packet of the oral history excerpts that REQUEST lists, as far as their
// narrators consent. README.md describes the request, the two servers and the exit codes.
import cli
import io
import json
import web
import ./assembly { Assembled, Outcome, Request }
import ./excerpt { Excerpt }
import ./packet
import ./packet_file
import ./servers

// Writes a reading packet of oral history excerpts, as far as their narrators consent. Set
// TRANSCRIPTS_URL, TRANSCRIPTS_TOKEN, CONSENT_URL and CONSENT_TOKEN first.
data Options {
  request: cli.File,  // a JSON file with the title, the audience and the excerpts
  out: cli.File,      // the HTML file to write
}

Options is cli.Cli { request as "REQUEST", out as "-o --out PACKET" }

type Failure = bad_input(LogLine) | not_written(LogLine)

// No server is asked until an earlier packet is out of the way.
claim before assembly.assemble(_, _) { packet_file.reserve returned _ }
claim never uses web.Http.send except [assembly.assemble]

// What's saved is the page of what this run assembled for its request.
claim before assembly.assemble(_, request) { last read_request returned asked and request == asked }

claim before packet_file.Reserved.fill(_, page) {
  last assembly.assemble returned assembled
    and page.text()
      == packet.render(assembled.title.text, assembled.audience.text, shown(assembled.outcomes))
        .text()
}

// Only these steps touch a file, so nothing else can keep a download for a later run.
claim never uses files except [read_request, packet_file.reserve, packet_file.Reserved.fill]

// A closed standard output ends the program, so every warning comes before anything is printed.
claim before Log.line(_) { Console.line never called and Console.print never called }

fn run(options: Options) -> Assembled {
  claim if succeeds { packet_file.Reserved.fill returned _ }

  request = read_request(options)
  place = packet_file.reserve(options.out.path()) catch e {
    fail Failure.not_written("can't write the packet, so any earlier one is still there: {e}")
  }

  sources = servers.from_env() catch e { fail Failure.bad_input("{e}") }
  assembled = assembly.assemble(sources, request)
  page = packet.render(assembled.title.text, assembled.audience.text, shown(assembled.outcomes))
  place.fill(page) catch e { fail Failure.not_written("can't write the packet: {e}") }

  assembled
}

fn shown(outcomes: [Outcome]) -> List<Excerpt> {
  // An excerpt that's left out is one mark, whatever the reason.
  claim result.size == outcomes.size and every at, outcome in outcomes {
    if outcome is :included(excerpt) {
      result[at] == excerpt
    } else {
      result[at].blocks == [:mark] and result[at].credits.is_empty()
    }
  }

  outcomes.map(outcome => match outcome {
    :included(excerpt) => excerpt
    :left_out(_) => Excerpt.left_out()
  })
}

fn read_request(options: Options) -> Request {
  path = options.request.path()
  request = json.decode_strict<Request>(io.read(path)) catch e {
    fail Failure.bad_input("can't read the request: {e}")
  }

  is_overwritten = io.is_same_file(path, options.out.path()) catch e {
    fail Failure.not_written("can't write the packet: {e}")
  }

  if is_overwritten {
    fail Failure.bad_input("the packet would overwrite the request")
  }

  request
}

// This is for the project's staff, so unlike the packet, it gives reasons.
fn report(assembled: Assembled) {
  if assembled.title.has_lookalike { ask_for_a_look("the title") }
  if assembled.audience.has_lookalike { ask_for_a_look("the audience") }
  for at, outcome in assembled.outcomes {
    match outcome {
      :included(excerpt) => if excerpt.has_lookalike { ask_for_a_look("excerpt {at + 1}") }
      :left_out(reason) => Log.line("excerpt {at + 1} is left out: {reason}")
    }
  }

  if not assembled.knows_all_names {
    Log.line(
      "the packet needs a look: without a left-out interview's terms, its names can't be hidden or warned of"
    )
  }

  for at, outcome in assembled.outcomes {
    :included(excerpt) = outcome else continue
    Console.line(
      "excerpt {at + 1}: {excerpt.released_count} released, {excerpt.withheld_count} withheld"
    )
  }
}

fn ask_for_a_look(place: LogLine) {
  Log.line("{place} needs a look: a word in it resembles a name that's to be hidden")
}

fn main() -> u8 {
  options = cli.read<Options>("excerpts") catch e { return cli.report(e) }
  assembled = run(options) catch failure {
    return match failure {
      :bad_input(message) => io.report(2, "excerpts: {message}")
      :not_written(message) => io.report(3, "excerpts: {message}")
    }
  }

  report(assembled)
  if assembled.outcomes.any(outcome => outcome is :left_out(_)) { 1 } else { 0 }
}
