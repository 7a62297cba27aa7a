// These tests use FakeHttp for what a fake farm can't send, which is a body with no length.
import codec
import sha256
import web
import ./nights { Outcome }
import ./samples { january }

// Returns the outcome of a night's only run, whose upload is served whole.
fn outcome_of(upload: [u8], has_length: Bool) -> Outcome {
  item = `{"items": [{"run": "r", "attempt": 1, `
  checksum = codec.hex(sha256.sha256(upload))
  var replies: List<web.SendResult> = [
    web.reply(200, item + `"test": "t", "model": "m", "status": "passed"}]}`),
    web.reply(200, item + `"sha256": "` + checksum + `"}]}`),
    web.reply(200, `{"points": {"p": "v1"}}`),
  ]

  served = web.Response { status: 200, body: copy upload, maybe_truncated: not has_length }
  replies.grow_by(5, :response(served))

  farm = Farm {
    scheduler: web.Client { site: web.site("https://s.example") },
    results: web.Client { site: web.site("https://r.example") },
  }

  with Http = web.FakeHttp { replies } {
    collector = Collector { farm, max_calls: 1, cache_folder: none }
    var arrivals = Arrivals.new()
    collector.night(collector.listing(january(7)), edit arrivals).runs[0].outcome
  }
}

const sound_upload = `{"model":"m","counts":{"p":1}}`

test "an upload that was stored cut short is damaged, with or without a length" {
  size = each(0..=sound_upload.size)
  expect outcome_of(sound_upload.first_bytes(size), each(true, false))
    == if size == sound_upload.size { :accepted } else { :damaged }
}

test "any bytes that match the checksum are the upload, with or without a length" (
  is_tag: Bool,
  rest: List<u8>,
  has_length: Bool,
) {
  expect outcome_of(concat([if is_tag { "<" } else { "" }, rest]), has_length) == :damaged
}
