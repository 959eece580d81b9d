#!/usr/bin/env python3
# Runs the built program with nobody reading its standard output, as after `| head -1`. The packet
# is written by then, so staff still have to get every warning about it.
import http.server
import json
import os
import pathlib
import subprocess
import threading

passage = {"time": {"start_ms": 0, "end_ms": 9}, "speaker": "Host", "text": "Thanks, Mrs. Tremblay."}
pseudonym = {"name": "Hélène Tremblay", "replacement": "Claire Roy"}
files = {
    "transcripts/mill": {"id": "mill", "interview": "mill", "edits": [], "passages": [passage]},
    "consent/mill/schools": {
        "interview": "mill", "audience": "schools", "status": "granted",
        "terms": {"restrictions": [], "pseudonyms": [pseudonym], "credits": []},
    },
    "request.json": {
        "title": "Mill", "audience": "schools",
        "excerpts": [{"transcript": name} for name in ["mill", "gone", "mill"]],
    },
}
for name, contents in files.items():
    path = pathlib.Path(name)
    path.parent.mkdir(parents=True, exist_ok=True)
    path.write_text(json.dumps(contents))

address = ("127.0.0.1", int(os.environ["PORT"]))
server = http.server.ThreadingHTTPServer(address, http.server.SimpleHTTPRequestHandler)
threading.Thread(target=server.serve_forever, daemon=True).start()

url = f"http://127.0.0.1:{server.server_port}"
settings = {"TRANSCRIPTS_URL": url, "TRANSCRIPTS_TOKEN": "a", "CONSENT_URL": url, "CONSENT_TOKEN": "b"}
command = [os.environ["PROGRAM"], "request.json", "--out", "packet.html"]
reader, writer = os.pipe()
os.close(reader)
run = subprocess.run(
    command, env={**os.environ, **settings}, stdout=writer, stderr=subprocess.PIPE, text=True, timeout=60,
)

assert "Mrs. Tremblay" in pathlib.Path("packet.html").read_text(encoding="utf-8")
for warning in ["excerpt 1 needs a look", "excerpt 2 is left out", "excerpt 3 needs a look"]:
    assert warning in run.stderr, f"{warning!r} isn't in {run.stderr!r}"
