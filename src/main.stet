// excerpts REQUEST --out PACKET
//
// Writes a reading packet of the oral history excerpts that REQUEST lists, as far as their
// narrators consent. README.md describes the request, the two servers and the exit codes.
import cli
import io
import json
import ./assembly { Outcome, Request }
import ./excerpt { Excerpt }
import ./packet
import ./servers

// Writes a reading packet of oral history excerpts, as far as their narrators consent. Set
// TRANSCRIPTS_URL, TRANSCRIPTS_TOKEN, CONSENT_URL and CONSENT_TOKEN first.
data Options {
  request: cli.File,  // a JSON file with the title, the audience and the excerpts
  out: cli.File,      // the HTML file to write
}

Options is cli.Cli { request as "REQUEST", out as "-o --out PACKET" }

type Failure = bad_input(LogLine) | not_written(LogLine)

fn run(options: Options) -> List<Outcome> {
  request = json.decode_strict<Request>(io.read(options.request.path())) catch e {
    fail Failure.bad_input("can't read the request: {e}")
  }

  if io.is_same_file(options.request.path(), options.out.path()) catch e {
    fail Failure.not_written("can't write the packet: {e}")
  } {
    fail Failure.bad_input("the packet would overwrite the request")
  }

  sources = servers.from_env() catch e { fail Failure.bad_input("{e}") }
  assembled = assembly.assemble(sources, request)
  excerpts = assembled.outcomes.map(outcome => match outcome {
    :included(excerpt) => excerpt
    :left_out(_) => Excerpt.left_out()
  })

  page = packet.render(assembled.title, request.audience, excerpts)
  io.save(options.out.path(), page.text()) catch e {
    fail Failure.not_written("can't write the packet: {e}")
  }

  assembled.outcomes
}

// This is for the project's staff, so unlike the packet, it gives reasons.
fn report(outcomes: [Outcome]) {
  for at, outcome in outcomes {
    match outcome {
      :included(excerpt) => Console.line(
        "excerpt {at + 1}: {excerpt.released_count} released, {excerpt.withheld_count} withheld"
      )
      :left_out(reason) => Log.line("excerpt {at + 1} is left out: {reason}")
    }
  }
}

fn main() -> u8 {
  options = cli.read<Options>("excerpts") catch e { return cli.report(e) }
  outcomes = run(options) catch failure {
    return match failure {
      :bad_input(message) => io.report(2, "excerpts: {message}")
      :not_written(message) => io.report(3, "excerpts: {message}")
    }
  }

  report(outcomes)
  if outcomes.any(outcome => outcome is :left_out(_)) { 1 } else { 0 }
}
