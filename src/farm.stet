// The calls to the farm's two servers. README.md describes their API.
import codec
import error
import json { Json }
import settings
import sha256
import system
import time
import web
import ./attempts { Attempt }

const byte_order_mark = "\u{feff}"
const temporary_statuses: List<u16> = [408, 429, 500, 502, 503, 504]

pub data Farm { scheduler: web.Client, results: web.Client }

pub type Checksum = Text
  where it.size == 64 and it.bytes.all(digit => digit is '0'..='9' | 'a'..='f'),
    "must be 64 lower-case hex digits"

pub fn matches(body: [u8], checksum: Checksum) -> Bool {
  codec.hex(sha256.sha256(body)) == checksum
}

// `sha256` is only there once the upload is complete.
pub data Upload { run: Text, attempt: u32, sha256: Checksum? = none }

pub Upload is Json

data Page<T> { items: List<T>, next: Text? = none }

Page<T: Json> is Json

// A server didn't answer, or its answer broke the API. This says nothing about any run. It
// `is_temporary` if it's of the kind that a call tries again.
pub data Unavailable { message: Text, is_temporary: Bool }

data TemporaryFailure { cause: error.Error }

pub fn from_settings() -> Farm {
  scheduler_url = settings.url("SCHEDULER_URL") else fail error.other("SCHEDULER_URL isn't set")
  results_url = settings.url("RESULTS_URL") else fail error.other("RESULTS_URL isn't set")
  var scheduler = client_for(scheduler_url), results = client_for(results_url)
  if settings.has("SCHEDULER_TOKEN") {
    scheduler.auth = web.bearer_from_env("SCHEDULER_TOKEN", scheduler_url)
  }

  if settings.has("RESULTS_TOKEN") {
    results.auth = web.bearer_from_env("RESULTS_TOKEN", results_url)
  }

  Farm { scheduler, results }
}

fn client_for(url: Url) -> web.Client { web.Client { site: web.site(url) } }

pub fn Farm.attempts(self, night: time.Date) -> List<Attempt> {
  ask_for("the runs of {night} from the scheduler", () => {
    all_pages<Attempt>(@scheduler, "/nights/{night}/attempts")
  })
}

pub fn Farm.uploads(self, night: time.Date) -> List<Upload> {
  ask_for("the uploads of {night} from the results server", () => {
    all_pages<Upload>(@results, "/nights/{night}/uploads")
  })
}

// Returns none if the server doesn't have the model.
pub fn Farm.model(self, id: Str) -> List<u8>? {
  ask_for("model {id} from the results server", () => body_if_present(@results, "/models/{id}"))
}

// Returns none if the server doesn't have the counts.
pub fn Farm.counts(self, run: Str, attempt: u32, checksum: Checksum) -> List<u8>? {
  ask_for("the counts of run {run} from the results server", () => {
    body_if_present(@results, "/runs/{run}/attempts/{attempt}/counts", checksum)
  })
}

fn ask_for<T: Owned>(wanted: Str, call: fn() -> T fails error.Error | TemporaryFailure) -> T {
  call() catch failure {
    (cause, is_temporary) = match failure {
      error.Error(lasting) => (lasting, false)
      TemporaryFailure(temporary) => (temporary.cause, true)
    }

    fail Unavailable { message: "can't get {wanted}: {cause.operator_message()}", is_temporary }
  }
}

// Fails unless the answer is the whole of what the server holds. The caller blames a bad body on
// the run or the model, so a server's own trouble has to stop here.
fn get(server: web.Client, path: Url, checksum: Checksum? = none) -> web.Response {
  call = web.Request {
    timeout: 60s,
    max_body: system.no_limit,
    truncate_body: true,  // So that a 503 is tried again even if its own body breaks off.
    decompress: true,
  }

  // Every call only reads, so any of them can be made again.
  retry = web.Retry {
    max_attempts: 5,
    statuses: temporary_statuses,
    first_delay: 500ms,
    retry_truncated: true,
  }

  outcome = web.with_retries(call, retry, () => {
    answer = server.send(path, call)
    if answer is :response(got) and is_cut_off(got) and not is_upload(got.body, checksum) {
      :truncated(200, :ended_early)
    } else {
      answer
    }
  })

  may_pass = is_tried_again(outcome)
  response = outcome.require_success(call) catch cause {
    if may_pass { fail TemporaryFailure { cause } }
    fail cause
  }

  if response.status != 200 { fail error.other("it responded with {response.status}") }
  if is_web_page(response.body) and not is_upload(response.body, checksum) {
    fail error.other("it responded with a web page")
  }

  response
}

// This has to agree with `web.with_retries`, which doesn't say why it gave up.
fn is_tried_again(outcome: web.SendResult) -> Bool {
  match outcome {
    :response(response) => {
      is_busy = response.status == 507 and web.retry_wait(outcome) > 0s
      (temporary_statuses.has(response.status) or is_busy)
        and response.header("x-should-retry") != "false"
    }
    :truncated(status, _) if status < 400 => true
    // Here a 429's or a 503's Retry-After can't be seen, so it's not tried again.
    :truncated(status, _) | :too_large(status, _) =>
      temporary_statuses.has(status) and status is not 429 | 503
    :not_sent(reason) => not reason.is_lasting()
    :lost(_) | :timed_out => true
    :invalid(_) | :canceled(_) => false
  }
}

// Bytes that match the listed checksum are the upload, whatever they look like.
fn is_upload(body: [u8], checksum: Checksum?) -> Bool {
  checksum is some(listed) and matches(body, listed)
}

// A body with no length ends when the connection closes, so only its JSON shows that it's whole.
fn is_cut_off(response: web.Response) -> Bool {
  if response.status != 200 or not response.maybe_truncated { return false }
  _ = json.parse(response.body) catch e { return e.cause is :not_json }
  false
}

// This goes by the body, since some servers label their JSON as text/html.
fn is_web_page(body: [u8]) -> Bool {
  var rest = body.trim_start()
  while rest.strip_prefix(byte_order_mark) is some(after) { rest = after.trim_start() }
  rest.starts_with("<")
}

// This looks at the status, since the cause :missing also covers 410, which isn't merely late.
fn body_if_present(server: web.Client, path: Url, checksum: Checksum? = none) -> List<u8>? {
  response = get(server, path, checksum) catch error.Error(e) {
    if e.code == "404" { return none }
    fail e
  }

  response.body
}

fn all_pages<T: Json + Owned + Copy>(server: web.Client, path: Url) -> List<T> {
  var items = List<T>(), tokens = Set<Text>(), address = path
  loop {
    page = get(server, address).parse_json<Page<T>>()
    items.append(page.items)
    token = page.next else return items
    if not tokens.add(token) { fail error.other("its pages go round in a circle") }
    address = "{path}?page={token}"
  }
}
