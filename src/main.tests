// These tests run the real main against fakes of the two servers, on a simulated machine. Each
// begins on 2027-03-01 at 09:00 UTC.
import tasks
import server/scenarios {
  Behavior, CommandResult, FakeResponse, PeerRequest, Peers, checkpoint, peer_address, read_file,
  run_command, set_peer_behavior, start_command, wait, write_file,
}

with scenarios

// ## The fake servers

// The radio cut opens with the original's last ten seconds, and then plays its first twenty.
const mill_radio = `
  {"id": "mill-radio", "interview": "mill",
   "edits": [{"clips": [{"start_ms": 50000, "end_ms": 60000}, {"start_ms": 0, "end_ms": 20000}]}],
   "passages": [
     {"time": {"start_ms": 0, "end_ms": 10000}, "speaker": "Marie", "text": "I miss the mill."},
     {"time": {"start_ms": 10000, "end_ms": 20000}, "speaker": "Marie", "text": "Paul lit the fire."},
     {"time": {"start_ms": 20000, "end_ms": 30000}, "speaker": "Host", "text": "Thanks, Marie."}]}
  `

const farm_full = `
  {"id": "farm-full", "interview": "farm", "edits": [],
   "passages": [{"time": {"start_ms": 0, "end_ms": 9000}, "speaker": "Ivan", "text": "Marie grew flax."}]}
  `

const mill_terms = `
  {"restrictions": [{"start_ms": 4000, "end_ms": 5000}], "credits": ["Told by Marie."],
   "pseudonyms": [{"name": "Marie", "replacement": "Anne"}], "expires": "2028-01-01T00:00:00Z"}
  `

const open_terms = `{"restrictions": [], "pseudonyms": [], "credits": ["Farm Museum"]}`

shared type Archive {
  mill_status: Text = "granted",
  busy_tries: Int = 0,  // how many times each document is refused before it's sent
  tries: Map<Text, Int> = Map(),
}

Archive is Peers {
  fn respond(edit self, request: PeerRequest) -> FakeResponse {
    expect request.header("authorization") == "Bearer {request.peer}-token"
    path = "/" + request.route.join("/")
    @tries.increment(path)
    if @tries[path] <= @busy_tries { return FakeResponse { status: 503 } }

    match request.route {
      ["GET", "transcripts", "mill-radio"] => FakeResponse { body: mill_radio }
      ["GET", "transcripts", "farm-full"] => FakeResponse { body: farm_full }
      ["GET", "consent", "mill", "schools"] => answer("mill", "schools", @mill_status, mill_terms)
      ["GET", "consent", "mill", "researchers"] =>
        answer("mill", "researchers", "granted", open_terms)
      ["GET", "consent", "farm", audience] => answer("farm", audience, "granted", open_terms)
      else => FakeResponse { status: 404 }
    }
  }
}

with Peers = Archive {}

fn answer(interview: Str, audience: Str, status: Str, terms: Str) -> FakeResponse {
  about = json.object().put("interview", interview).put("audience", audience)
  FakeResponse { body: about.put("status", status).raw("terms", terms).finish() }
}

// ## Running the tool

const both = `
  {"title": "Marie at work", "audience": "schools",
   "excerpts": [{"transcript": "mill-radio"}, {"transcript": "farm-full"}]}
  `

fn with_archive(scene: fn()) {
  variables: [Str] = [
    "TRANSCRIPTS_URL={peer_address("transcripts")}",
    "TRANSCRIPTS_TOKEN=transcripts-token",
    "CONSENT_URL={peer_address("register")}",
    "CONSENT_TOKEN=register-token",
  ]
  scenarios.run(main, autostart: false, settings: variables, files: [("request", both)], scene)
}

fn make_packet() -> CommandResult { run_command("request --out packet") }

// Returns the text of each line of the packet's body.
fn packet_lines() -> List<Text> {
  page = read_file("packet") else return []
  page.lines()
    .filter(line => line.starts_with("<h") or line.starts_with("<p"))
    .map(line => { Text((line.cut('>').1 else "").cut('<').0) })
}

const mill_lines: List<Text> = [
  "Anne", "I miss the mill.", "[Withheld]", "Host", "Thanks, Anne.", "Told by Anne.",
]

const farm_lines: List<Text> = ["Ivan", "Marie grew flax.", "Farm Museum"]
const mark_alone: List<Text> = ["[Withheld]"]

fn packet_of(title: Str, first: List<Text>, second: List<Text>) -> List<Text> {
  var lines: List<Text> = [title, "Prepared for: schools", "Excerpt 1"]
  lines.extend(first)
  lines.push("Excerpt 2")
  lines + second
}

fn needs_a_look(place: Str) -> Text {
  "{place} needs a look: a word in it resembles a name that's to be hidden\n"
}

const names_unknown = "the packet needs a look: without a left-out interview's terms, its names can't be hidden or warned of\n"

// ## Tests

test "each interview is released on its own terms" {
  with_archive(() => {
    expect make_packet() == CommandResult {
      stdout: "excerpt 1: 2 released, 1 withheld\nexcerpt 2: 1 released, 0 withheld\n",
      stderr: needs_a_look("excerpt 2"),  // The farm's Marie may be the one that the mill hides.
    }

    expect packet_lines() == packet_of("Anne at work", mill_lines, farm_lines)
  })
}

test "another audience has other terms" {
  with_archive(() => {
    write_file("request", both.replace("schools", "researchers"))
    expect make_packet().exit_code == 0
    expect read_file("packet")?.contains("I miss the mill.\nPaul lit the fire.") == true
  })
}

test "excerpts come in the order asked for, and share one answer from each server" {
  with_archive(() => {
    write_file(
      "request",
      `
        {"title": "Mill", "audience": "schools", "excerpts": [
          {"transcript": "mill-radio", "time": {"start_ms": 25000, "end_ms": 26000}},
          {"transcript": "mill-radio", "time": {"start_ms": 0, "end_ms": 10000}}]}
        `,
    )
    since = checkpoint()
    expect make_packet().exit_code == 0
    expect packet_lines() == packet_of(
      "Mill",
      ["Host", "Thanks, Anne.", "Told by Anne."],
      ["Anne", "I miss the mill.", "Told by Anne."],
    )
    expect since.outgoing_calls("GET").size == 2
  })
}

test "once consent is withdrawn, the next packet has nothing from that interview" {
  with_archive(() => {
    expect make_packet().exit_code == 0
    Peers.mill_status = "withdrawn"
    run = make_packet()
    expect run.exit_code == 1
    expect run.stderr
      == "excerpt 1 is left out: consent isn't granted for this audience\n" + names_unknown
    expect packet_lines() == packet_of("Marie at work", mark_alone, farm_lines)
  })
}

test "the page is the same whether an interview is all restricted, withdrawn or missing" {
  restricted = mill_terms.replace(`"end_ms": 5000`, `"end_ms": 60000`)
  (peer, behavior) = each(
    (
      "register",
      Behavior {
        path: "/consent/mill",
        body: answer("mill", "schools", "granted", restricted).body,
      },
    ),
    ("transcripts", Behavior { path: "/transcripts/mill-radio", response: :status(404) }),
  )
  with_archive(() => {
    write_file("request", both.replace("Marie at work", "Work"))
    Peers.mill_status = "withdrawn"
    expect make_packet().exit_code == 1
    withdrawn = read_file("packet")

    Peers.mill_status = "granted"
    set_peer_behavior(peer, behavior)
    _ = make_packet()
    expect read_file("packet") == withdrawn
  })
}

test "if consent can't be confirmed, an earlier download isn't used" {
  path = "/consent/mill"
  trouble = each(
    Behavior { path, response: :status(404) },
    Behavior { path, response: :status(503) },
    Behavior { path, response: :drop },
    Behavior { path, delay: 1h },
    Behavior { path, body: "<html>Sign in</html>" },
    Behavior { path, body: answer("farm", "schools", "granted", open_terms).body },
    Behavior { path, body: answer("mill", "researchers", "granted", open_terms).body },
    Behavior {
      path,
      body: answer("mill", "schools", "granted", mill_terms.replace("2028", "2027")).body,
    },
  )
  with_archive(() => {
    expect make_packet().exit_code == 0
    set_peer_behavior("register", trouble)
    expect make_packet().exit_code == 1
    expect packet_lines() == packet_of("Marie at work", mark_alone, farm_lines)
  })
}

test "a call to either server is tried three times, and no more" {
  (busy_tries, expected) = each(
    (2, packet_of("Anne at work", mill_lines, farm_lines)),
    (3, packet_of("Marie at work", mark_alone, mark_alone)),
  )
  with_archive(() => {
    Peers.busy_tries = busy_tries
    _ = make_packet()
    expect packet_lines() == expected
    expect Peers.tries.all((_, count) => count == 3)
  })
}

test "each try waits 30 seconds for its answer" {
  (peer, path) =
    each(("transcripts", "/transcripts/mill-radio"), ("register", "/consent/mill/schools"))
  (delay, exit_code, tries) = each((29s, 0, 1), (31s, 1, 3))
  with_archive(() => {
    set_peer_behavior(peer, Behavior { path, delay })
    since = checkpoint()
    expect make_packet().exit_code == exit_code
    expect since.outgoing_calls("GET {path}").size == tries
  })
}

test "a redirect isn't followed, even to a grant" {
  with_archive(() => {
    headers: List<(Text, Text)> = [("location", "/consent/mill/researchers")]
    moved = Behavior { path: "/consent/mill/schools", response: :status(each(302, 307)), headers }
    set_peer_behavior("register", moved)
    expect make_packet().exit_code == 1
    expect not Peers.tries.has("/consent/mill/researchers")
  })
}

test "consent that's withdrawn while another transcript is on its way doesn't count" {
  with_archive(() => {
    set_peer_behavior("transcripts", Behavior { path: "/transcripts/farm-full", delay: 20s })
    process = start_command("request --out packet")
    wait(10s)
    Peers.mill_status = "withdrawn"
    expect process.wait_for_exit(1m) == 1
    expect packet_lines() == packet_of("Marie at work", mark_alone, farm_lines)
  })
}

test "consent that expires while the register is answering doesn't count" {
  with_archive(() => {
    terms = mill_terms.replace("2028-01-01T00:00:00Z", "2027-03-01T09:00:10Z")
    body = answer("mill", "schools", "granted", terms).body
    set_peer_behavior("register", Behavior { path: "/consent/mill", body, delay: 20s })
    expect make_packet().stderr == "excerpt 1 is left out: consent has expired\n" + names_unknown
  })
}

test "a transcript that's missing, or has nothing in the time asked for, is reported" {
  with_archive(() => {
    late = `"farm-full", "time": {"start_ms": 9000, "end_ms": 9001}`
    id = each("gone", "..", "../consent/mill/schools")
    write_file("request", both.replace("mill-radio", id).replace(`"farm-full"`, late))
    run = make_packet()
    expect run.exit_code == 1
    expect run.stderr.contains("excerpt 1 is left out: can't get the transcript")
    expect run.stderr.contains("excerpt 2 is left out: the transcript has no passage in the time")
    expect packet_lines() == packet_of("Marie at work", mark_alone, mark_alone)
  })
}

test "a transcript whose edits don't fit its passages is left out, and staff are told why" {
  with_archive(() => {
    body = mill_radio.replace("60000", "59999")
    set_peer_behavior("transcripts", Behavior { path: "/transcripts/mill-radio", body })
    run = make_packet()
    expect run.exit_code == 1
    expect run.stderr
      == "excerpt 1 is left out: can't use the transcript: its passages and edits don't fit together\n"
        + needs_a_look("excerpt 2")
    expect packet_lines() == packet_of("Anne at work", mark_alone, farm_lines)
  })
}

test "a mistaken request is refused before anything is fetched or written" {
  request = each(
    both.replace(`"schools"`, `" "`),
    both.replace(`"farm-full"`, `"farm-full", "from": 5`),
    `{"title": "Mill", "audience": "schools", "excerpts": []}`,
  )
  with_archive(() => {
    write_file("request", request)
    since = checkpoint()
    expect make_packet().exit_code == 2
    expect read_file("packet") is none and since.outgoing_calls("GET").is_empty()
  })
}

test "the packet can't replace the request, and one that can't be saved is reported" {
  with_archive(() => {
    expect run_command("request --out ./request").exit_code == 2
    expect read_file("request") == both
    expect run_command("request --out nowhere/packet").exit_code == 3
  })
}

fn has_mill_words() -> Bool { read_file("packet")?.contains("I miss the mill.") == true }

test "an earlier packet is gone while the register is still being asked" {
  with_archive(() => {
    expect make_packet().exit_code == 0 and has_mill_words()
    set_peer_behavior("register", Behavior { delay: 20s })
    process = start_command("request --out packet")
    wait(5s)
    expect not has_mill_words()
    expect process.wait_for_exit(1m) == 0 and has_mill_words()
  })
}

test "an earlier packet is gone if the register's address is wrong" {
  with_archive(() => {
    expect make_packet().exit_code == 0
    expect run_command("CONSENT_URL=nonsense request --out packet").exit_code == 2
    expect not has_mill_words()
  })
}

test "a slow run can't overwrite the packet of a later one, which saw consent withdrawn" {
  with_archive(() => {
    set_peer_behavior("register", Behavior { path: "/consent/farm", delay: 20s })
    (slow, later) = tasks.all(
      () => make_packet(),
      () => {
        _ = tasks.sleep(5s)
        Peers.mill_status = "withdrawn"
        set_peer_behavior("register", Behavior {})
        make_packet()
      },
    )
    expect slow.exit_code == 3 and slow.stderr.contains("another run")
    expect later.exit_code == 1
    expect packet_lines() == packet_of("Marie at work", mark_alone, farm_lines)
  })
}

test "a slow run can't take the file back while a later one is still waiting" {
  with_archive(() => {
    set_peer_behavior("register", Behavior { path: "/consent/farm", delay: 20s })
    (slow, later) = tasks.all(
      () => make_packet(),
      () => {
        _ = tasks.sleep(5s)
        Peers.mill_status = "withdrawn"
        make_packet()
      },
    )
    expect (slow.exit_code, later.exit_code) == (3, 1)
    expect packet_lines() == packet_of("Marie at work", mark_alone, farm_lines)
  })
}

test "whatever fails, each interview is released on its terms or not at all" {
  with_archive(() => {
    run = simulate(() => make_packet())
    whole = packet_of("Anne at work", mill_lines, farm_lines)
    partial = [
      packet_of("Anne at work", mill_lines, mark_alone),
      packet_of("Marie at work", mark_alone, farm_lines),
      packet_of("Marie at work", mark_alone, mark_alone),
    ]
    lines = packet_lines()
    match run.exit_code {
      0 => expect lines == whole
      1 => expect partial.has(lines)
      else => expect lines.is_empty() or lines == whole or partial.has(lines)
    }

    expect make_packet().exit_code == 0 and packet_lines() == whole
  })
}

test "whatever fails, a withdrawn interview is gone once any server has been asked" {
  with_archive(() => {
    expect make_packet().exit_code == 0
    Peers.mill_status = "withdrawn"
    since = checkpoint()
    run = simulate(() => make_packet())
    expect run.exit_code != 0
    if not since.outgoing_calls("GET").is_empty() { expect not has_mill_words() }
  })
}

test "staff are told if part of a hidden name is left in an excerpt" {
  with_archive(() => {
    terms = mill_terms.replace(`"name": "Marie"`, `"name": "Marie Tremblay"`)
    body = answer("mill", "schools", "granted", terms).body
    set_peer_behavior("register", Behavior { path: "/consent/mill", body })
    run = make_packet()
    expect run.exit_code == 0
    expect run.stderr
      == needs_a_look("the title") + needs_a_look("excerpt 1") + needs_a_look("excerpt 2")
  })
}

// Has the farm's terms list a name, as the mill's do.
fn hide_helene(audience: Str = "schools") {
  listed = `"pseudonyms": [{"name": "Hélène Tremblay", "replacement": "Claire Roy"}]`
  body = answer("farm", audience, "granted", open_terms.replace(`"pseudonyms": []`, listed)).body
  set_peer_behavior("register", Behavior { path: "/consent/farm", body })
}

test "the title gets the pseudonyms of every confirmed interview, even one with no excerpt" {
  late = `"farm-full", "time": {"start_ms": 9000, "end_ms": 9001}`
  (farm, lines, stderr) = each(
    (`"farm-full"`, farm_lines, needs_a_look("excerpt 2")),
    (
      late,
      mark_alone,
      "excerpt 2 is left out: the transcript has no passage in the time asked for\n",
    ),
  )
  with_archive(() => {
    hide_helene()
    write_file(
      "request",
      both.replace("at work", "and Hélène Tremblay").replace(`"farm-full"`, farm),
    )
    expect make_packet().stderr == stderr
    expect packet_lines() == packet_of("Anne and Claire Roy", mill_lines, lines)
  })
}

test "if two interviews list one name, each keeps its pseudonym and the title gets the first" {
  with_archive(() => {
    listed = `"pseudonyms": [{"name": "Marie", "replacement": "Jo"}]`
    body = answer("farm", "schools", "granted", open_terms.replace(`"pseudonyms": []`, listed)).body
    set_peer_behavior("register", Behavior { path: "/consent/farm", body })
    set_peer_behavior("transcripts", Behavior { path: "/transcripts/mill-radio", delay: 5s })
    expect make_packet().exit_code == 0
    expect packet_lines()
      == packet_of("Anne at work", mill_lines, ["Ivan", "Jo grew flax.", "Farm Museum"])
  })
}

test "staff are told if part of a hidden name is left in the title" {
  with_archive(() => {
    hide_helene()
    write_file("request", both.replace("Marie at work", "Mrs. Tremblay remembers"))
    run = make_packet()
    expect run.exit_code == 0
    expect run.stderr == needs_a_look("the title") + needs_a_look("excerpt 2")
    expect packet_lines() == packet_of("Mrs. Tremblay remembers", mill_lines, farm_lines)
  })
}

test "a name in the audience is replaced or reported, as one in the title is" {
  warning = "the audience needs a look: a word in it resembles a name that's to be hidden\n"
  (audience, shown, is_reported) = each(
    ("Hélène Tremblay and family", "Claire Roy and family", false),
    ("Tremblay family", "Tremblay family", true),
  )
  with_archive(() => {
    hide_helene(audience)
    write_file("request", both.replace("schools", audience).replace("mill-radio", "farm-full"))
    expect make_packet().stderr == if is_reported { warning } else { "" }
    expect packet_lines()[1] == "Prepared for: {shown}"
  })
}

test "staff are told if one narrator says the name that another hides" {
  with_archive(() => {
    hide_helene()
    body = mill_radio.replace("the mill", "Hélène Tremblay")
    set_peer_behavior("transcripts", Behavior { path: "/transcripts/mill-radio", body })
    expect make_packet().stderr.contains(needs_a_look("excerpt 1"))
    expect packet_lines().has("I miss Hélène Tremblay.")
  })
}

test "whichever word of an excerpt another interview hides, it's kept and reported" {
  word = each("Ivan", "Marie", "Flax", "Museum", "Nobody")
  name = each(word, "Hélène {word}")
  is_farm_first = each(false, true)
  with_archive(() => {
    terms = mill_terms.replace(`"name": "Marie"`, "\"name\": \"{name}\"")
    body = answer("mill", "schools", "granted", terms).body
    set_peer_behavior("register", Behavior { path: "/consent/mill", body })
    if is_farm_first {
      write_file("request", both.replace("[", `[{"transcript": "farm-full"}, `))
    }

    warning = needs_a_look(if is_farm_first { "excerpt 1" } else { "excerpt 2" })
    expect make_packet().stderr.contains(warning) == (word != "Nobody")
    expect packet_lines().last_items(3) == farm_lines
  })
}

test "staff are told that a narrator who has withdrawn may still be named in the title" {
  with_archive(() => {
    Peers.mill_status = "withdrawn"
    expect make_packet().stderr.contains(names_unknown)
    expect packet_lines()[0] == "Marie at work"
  })
}

test "whatever keeps an interview's terms away, its name isn't printed without a warning" {
  expired = answer("mill", "schools", "granted", mill_terms.replace("2028", "2027")).body
  (peer, path) = each(("transcripts", "/transcripts/mill-radio"), ("register", "/consent/mill"))
  trouble = each(
    Behavior { path, response: :status(404) },
    Behavior { path, response: :drop },
    Behavior { path, delay: 1h },
    Behavior { path, body: expired },
    Behavior { path, body: answer("mill", "schools", "pending", "null").body },
  )
  with_archive(() => {
    set_peer_behavior(peer, trouble)
    expect make_packet().stderr.contains(names_unknown)
    expect packet_lines() == packet_of("Marie at work", mark_alone, farm_lines)
  })
}
