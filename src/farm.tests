import ./samples { january }

const attempt_json =
  `{"run": "r 1", "attempt": 2, "test": "smoke", "model": "m", "status": "passed"}`

const attempt = Attempt { run: "r 1", number: 2, test_name: "smoke", model: "m", status: :passed }

const counts_json = `{"model": "m", "counts": {"alu/add": 1}}`

fn checksum() -> Checksum { Checksum(codec.hex(sha256.sha256(counts_json))) }

fn example_farm() -> Farm {
  Farm { scheduler: client_for("https://s.example"), results: client_for("https://r.example/v1") }
}

fn page(next: Str) -> web.SendResult {
  web.reply(200, `{"items": [` + attempt_json + `], "next": ` + next + "}")
}

test "every page of a list is read, and one that fails is asked for again" {
  var http = web.FakeHttp { replies: [page(`"a&b"`), web.reply(500), page("null")] }
  with Http = edit http {
    expect example_farm().attempts(january(7)) == [attempt, attempt]
  }

  expect http.sent[2].url == "https://s.example/nights/2027-01-07/attempts?page=a%26b"
}

test "pages that never end are refused" {
  with Http = web.FakeHttp { replies: [page(`"a"`), page(`"b"`), page(`"a"`)] } {
    expect example_farm().attempts(january(7)) fails Unavailable {
      message: "can't get the runs of 2027-01-07 from the scheduler: its pages go round in a circle",
      is_temporary: false,
    }
  }
}

test "a list that's missing or malformed isn't taken for an empty one" {
  reply = each(web.reply(404), web.reply(200, `{}`), web.reply(200, `{"items": [`))
  with Http = web.FakeHttp { replies: [reply] } {
    expect example_farm().uploads(january(7)) fails Unavailable { .. }
  }
}

test "only a 404 means that counts aren't there" {
  var http = web.FakeHttp { replies: [web.reply(404), web.reply(403)] }
  with Http = edit http {
    expect example_farm().counts("r 1", 2, checksum()) is none
    expect example_farm().counts("r 1", 2, checksum()) fails Unavailable { .. }
  }

  expect http.sent[0].url == "https://r.example/v1/runs/r%201/attempts/2/counts"
}

test "no other failure passes for counts or a model that aren't there" {
  status: u16 = each(400, 401, 408, 410, 429, 500, 502, 503, 504)
  reply = each(web.reply(status), :timed_out, :truncated(200, :ended_early), :not_sent(:denied))
  with Http = web.FakeHttp { replies: List.filled(10, reply) } {
    expect example_farm().counts("r 1", 2, checksum()) fails Unavailable { .. }
    expect example_farm().model("m") fails Unavailable { .. }
  }
}

// A response with no length, whose body ends when the connection closes.
fn until_closed(body: Str) -> web.SendResult {
  :response(web.Response { status: 200, body: copy body.bytes, maybe_truncated: true })
}

test "a dropped connection, a maintenance page or a 202 isn't taken for counts or a model" {
  reply = each(
    until_closed(counts_json.first_bytes(20)),
    web.reply(200, "<html>Down for maintenance</html>"),
    web.reply(202),
  )
  with Http = web.FakeHttp { replies: List.filled(10, reply) } {
    expect example_farm().counts("r 1", 2, checksum()) fails Unavailable { .. }
    expect example_farm().model("m") fails Unavailable { .. }
  }
}

// What a server that holds `counts_json` may answer on one try.
type Answer = whole | whole_until_closed | dropped(at: u8) | page(u8) | status(u8) | timed_out
type Answers = List<Answer> where it.size <= 6

fn Answer.reply(self) -> web.SendResult {
  match self {
    :whole => web.reply(200, counts_json)
    :whole_until_closed => until_closed(counts_json)
    :dropped(at) => until_closed(counts_json.first_bytes(Int(at) % counts_json.size))
    :page(blanks) => web.reply(200, "\n".repeat(blanks % 3) + "<!DOCTYPE html><p>Sign in")
    :status(step) => web.reply(u16([202, 204, 206, 302, 403, 500, 503][step % 7]))
    :timed_out => :timed_out
  }
}

test "whatever goes wrong, the body is the one that the server holds, or there's none" (
  answers: Answers,
) {
  replies = answers.map(answer => answer.reply()) + List.filled(5, Answer.whole.reply())
  with Http = web.FakeHttp { replies } {
    farm = example_farm()
    body = (if each(true, false) {
      farm.counts("r 1", 2, checksum())
    } else {
      farm.model("m")
    }) catch _ {
      return
    }

    expect body?.utf8() == counts_json
  }
}

test "a body or a list that's cut off anywhere is asked for again" {
  size = each(0..counts_json.size)
  list = `{"items": [` + attempt_json + "]}"
  var replies = List.filled(4, until_closed(counts_json.first_bytes(size)))
  replies.extend([
    until_closed(counts_json),
    until_closed(list.first_bytes(size)),
    until_closed(list),
  ])
  with Http = web.FakeHttp { replies } {
    expect example_farm().counts("r 1", 2, checksum())?.utf8() == counts_json
    expect example_farm().attempts(january(7)) == [attempt]
  }
}

test "a bad file that arrives whole is passed on, to be listed as damaged" {
  (reply, body) = each(
    (web.reply(200), ""),
    (web.reply(200, `{"model": `), `{"model": `),
    (until_closed(`{"a": 1, "a": 2}`), `{"a": 1, "a": 2}`),
  )
  with Http = web.FakeHttp { replies: [reply] } {
    expect example_farm().counts("r 1", 2, checksum())?.utf8() == body
  }
}

test "a failure is temporary just if its call was tried again" {
  status: u16 = each(200, 202, 302, 400, 403, 408, 409, 429, 499, 500, 501, 502, 503, 504, 507)
  reply = each(
    web.reply(status, "<html>"),
    web.reply(status, "<html>", [("retry-after", "1")]),
    web.reply(status, "<html>", [("x-should-retry", each("false", "true"))]),
    :truncated(status, each(:ended_early, :bad_gzip)),
    :too_large(status, :headers),
    :not_sent(each(:denied, :timed_out, :peer_closed, :too_many, :tls_mismatch)),
    :lost(each(:no_response, :bad_headers)),
    :timed_out,
    until_closed("["),
  )

  var http = web.FakeHttp { replies: List.filled(5, reply) }, is_temporary: Bool? = none
  with Http = edit http {
    _ = example_farm().model("m") catch Unavailable(outage) { is_temporary = outage.is_temporary }
  }

  expect is_temporary == (http.sent.size > 1)
}
