// The transcript server and the consent register. Nothing that they send is kept between runs.
import error
import json { Json }
import system
import web
import ./consent { Answer }
import ./transcript { Transcript }

pub type Servers { transcripts: web.Client, register: web.Client }

// Each token goes only to its own server.
pub fn from_env() -> Servers {
  Servers {
    transcripts: patient(web.from_env(url: "TRANSCRIPTS_URL", bearer: "TRANSCRIPTS_TOKEN")),
    register: patient(web.from_env(url: "CONSENT_URL", bearer: "CONSENT_TOKEN")),
  }
}

fn patient(take client: web.Client) -> web.Client {
  web.Client { ..client, timeout: 30s, retry: web.Retry { max_attempts: 3 } }
}

pub fn Servers.transcript(self, id: Str) -> Transcript {
  claim if succeeds { result.id == id }

  fetched = fetch_current<Transcript>(@transcripts, "/transcripts/{id}")
  if fetched.id != id { fail error.other("the server sent another transcript") }
  fetched
}

pub fn Servers.consent_answer(self, interview: Str, audience: Str) -> Answer {
  fetch_current<Answer>(@register, "/consent/{interview}/{audience}")
}

// An unknown or repeated field is refused. It might be a new kind of restriction or of edit, and
// skipping that could release what it protects.
fn fetch_current<T: Json + Owned>(server: web.Client, path: Url) -> T {
  call = web.Request {
    headers: [("accept", "application/json"), ("cache-control", "no-cache, no-store")],
    max_body: system.no_limit,
    allow_close_delimited: true,  // An object that was cut off isn't JSON, so it's refused below.
  }

  response = server.request(path, call)
  if response.status != 200 { fail error.other("the answer has status {response.status}") }
  if response.headers.all("age").any(age => age != "0") {
    fail error.other("the answer is an old copy from a cache")
  }

  json.decode_strict<T>(response.full_body()) catch json.Error(e) {
    fail error.other("the answer isn't understood: {e}")
  }
}
