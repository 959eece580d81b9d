#!/usr/bin/env python3
# Runs the built program over real sockets, on 20 long interviews that were each edited three times.
# Every tenth of a second of each tape is tracked here, to say which passages have to be withheld.
import html
import http.server
import json
import os
import random
import re
import subprocess
import threading

TICK_MS = 100
TAPE_TICKS = 3 * 36_000  # three hours
rng = random.Random(1)
documents = {}


def span(start, end):
    return {"start_ms": start * TICK_MS, "end_ms": end * TICK_MS}


def some_stretches(count, within, longest):
    starts = [rng.randrange(within - longest) for _ in range(count)]
    return [(start, start + rng.randint(1, longest)) for start in starts]


def add_interview(name):
    """Adds an interview to both servers, and returns the lines that may be released."""
    tape, edits = range(TAPE_TICKS), []
    for _ in range(3):
        clips = some_stretches(500, len(tape), 430)
        tape = [tick for start, end in clips for tick in tape[start:end]]
        edits.append({"clips": [span(*clip) for clip in clips]})

    restrictions = some_stretches(200, TAPE_TICKS, 100)
    restricted = {tick for start, end in restrictions for tick in range(start, end)}
    passages, allowed = [], []
    for start in range(0, len(tape) - 40, 40):
        line = f"{name} at {start}: <{{}}> & I worked at the mill until the end of the été."
        passages.append({"time": span(start, start + 40), "speaker": "Hélène", "text": line.format("Hélène")})
        if restricted.isdisjoint(tape[start:start + 40]):
            allowed.append(line.format("Claire"))
    assert 0 < len(allowed) < len(passages)

    documents[f"/transcripts/{name}"] = {"id": name, "interview": name, "edits": edits, "passages": passages}
    terms = {
        "restrictions": [span(*restriction) for restriction in restrictions],
        "pseudonyms": [{"name": "Hélène", "replacement": "Claire"}],
        "credits": [f"Courtesy of {name}"],
    }
    documents[f"/consent/{name}/schools"] = {
        "interview": name, "audience": "schools", "status": "granted", "terms": terms,
    }
    return allowed


class Servers(http.server.BaseHTTPRequestHandler):
    def do_GET(self):
        if self.path not in documents:
            return self.send_error(404)
        body = json.dumps(documents[self.path]).encode()
        self.send_response(200)
        self.send_header("Content-Length", str(len(body)))
        self.end_headers()
        self.wfile.write(body)

    def log_message(self, *_):
        pass


def make_packet(expected_code):
    """Runs the program, and returns the lines of speech in the file that the link leads to."""
    url = f"http://127.0.0.1:{server.server_port}"
    settings = {"TRANSCRIPTS_URL": url, "TRANSCRIPTS_TOKEN": "a", "CONSENT_URL": url, "CONSENT_TOKEN": "b"}
    command = [os.environ["PROGRAM"], "request.json", "--out", "link.html"]
    run = subprocess.run(command, env={**os.environ, **settings}, capture_output=True, text=True, timeout=120)
    assert run.returncode == expected_code, run.stderr
    with open("packet.html", encoding="utf-8") as file:
        page = file.read()
    assert "Hélène" not in page
    turns = re.findall(r"<p class='words'>(.*?)</p>", page, re.DOTALL)
    return [line for turn in turns for line in html.unescape(turn).split("\n")]


allowed = {f"tape{number}": add_interview(f"tape{number}") for number in range(20)}
with open("request.json", "w") as file:
    json.dump({"title": "All", "audience": "schools", "excerpts": [{"transcript": name} for name in allowed]}, file)
os.symlink("packet.html", "link.html")

http.server.ThreadingHTTPServer.request_queue_size = 32
server = http.server.ThreadingHTTPServer(("127.0.0.1", int(os.environ["PORT"])), Servers)
threading.Thread(target=server.serve_forever, daemon=True).start()
assert make_packet(0) == [line for lines in allowed.values() for line in lines]

# The register forgets one interview, which was in the packet a moment ago.
del documents["/consent/tape7/schools"], allowed["tape7"]
assert make_packet(1) == [line for lines in allowed.values() for line in lines]
