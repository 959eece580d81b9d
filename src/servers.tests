const grant = `
  {"interview": "mill", "audience": "schools", "status": "granted",
   "terms": {"restrictions": [], "pseudonyms": [], "credits": []}}
  `

const radio_cut = `
  {"id": "radio", "interview": "mill", "passages": [],
   "edits": [{"clips": [{"start_ms": 0, "end_ms": 5}]}]}
  `

fn servers() -> Servers {
  Servers {
    transcripts: web.Client { site: web.site("https://transcripts.example") },
    register: web.Client { site: web.site("https://consent.example") },
  }
}

fn is_answer(reply: web.SendResult) -> Bool {
  with Http = web.FakeHttp { replies: [reply] } {
    _ = servers().consent_answer("mill", "schools") catch _ { return false }
  }

  true
}

test "the register is asked about the audience, past any cache" {
  var http = web.FakeHttp { replies: [web.reply(200, grant)] }
  with Http = edit http {
    expect servers().consent_answer("mill", "grade 8").status is :granted
  }

  expect http.sent[0].url == "https://consent.example/consent/mill/grade%208"
  expect http.sent[0].header("cache-control") == "no-cache, no-store"
}

test "only a 200 is an answer" {
  expect is_answer(web.reply(200, grant))
  expect not is_answer(web.reply(each(202, 203, 206, 302, 304, 401, 404, 500), grant))
}

test "a copy that a cache has kept is no answer" {
  expect is_answer(web.reply(200, grant, [("Age", "0")]))
  expect not is_answer(web.reply(200, grant, [("Age", "3600")]))
  expect not is_answer(web.reply(200, grant, [("Age", "0"), ("Age", "3600")]))
}

test "terms that aren't wholly understood are no answer" {
  (part, damaged) = each(
    (`"restrictions": [], `, ""),
    (`"restrictions": []`, `"restrictions": null`),
    (`"restrictions": []`, `"restrictions": [{"start_ms": 0, "end_ms": 5}], "restrictions": []`),
    (`"restrictions": []`, `"restrictions": [{"start_ms": 5, "end_ms": 5}]`),
    (`"pseudonyms": [], `, ""),
    (`, "credits": []`, ""),
    (`"credits": []`, `"credits": [], "embargo_until": "2050-01-01T00:00:00Z"`),
    (`"granted"`, `"granted_in_part"`),
    (`}}`, `}`),
  )
  expect not is_answer(web.reply(200, grant.replace(part, damaged)))
}

test "a transcript has to be the one asked for, with a history that's understood" {
  bodies: [Str] = [
    radio_cut,
    radio_cut.replace("radio", "full"),
    radio_cut.replace(`"end_ms": 5`, `"end_ms": 5, "speed": 2`),
    `{"id": "radio", "interview": "mill", "passages": []}`,
  ]
  with Http = web.FakeHttp { replies: bodies.map(body => web.reply(200, body)) } {
    expect servers().transcript("radio").interview == "mill"
    for _ in bodies[1..] {
      expect servers().transcript("radio") fails error.Error { .. }
    }
  }
}
