// The calls to the farm's two servers. README.md describes their API.
import codec
import error
import json { Json }
import settings
import sha256
import system
import time
import web
import ./attempts { Attempt }

const byte_order_mark = "\u{feff}"
const temporary_statuses: List<u16> = [408, 429, 500, 502, 503, 504]
const statuses_that_ask_to_wait: List<u16> = [429, 503]  // They often come with Retry-After.
const insufficient_storage: u16 = 507

pub data Farm { scheduler: web.Client, results: web.Client }

pub type Checksum = Text
  where it.size == 64 and it.bytes.all(digit => digit is '0'..='9' | 'a'..='f'),
    "must be 64 lower-case hex digits"

pub fn matches(body: [u8], checksum: Checksum) -> Bool {
  codec.hex(sha256.sha256(body)) == checksum
}

// `sha256` is only there once the upload is complete.
pub data Upload { run: Text, attempt: u32, sha256: Checksum? = none }

pub Upload is Json

data Page<T> { items: List<T>, next: Text? = none }

Page<T: Json> is Json

// A server didn't answer, or its answer broke the API. This says nothing about any run. It
// `is_temporary` if it's of the kind that a call tries again.
pub data Unavailable { message: Text, is_temporary: Bool }

data TemporaryFailure { cause: error.Error }

pub fn from_settings() -> Farm {
  scheduler_url = settings.url("SCHEDULER_URL") else fail error.other("SCHEDULER_URL isn't set")
  results_url = settings.url("RESULTS_URL") else fail error.other("RESULTS_URL isn't set")
  var scheduler = client_for(scheduler_url), results = client_for(results_url)
  if settings.has("SCHEDULER_TOKEN") {
    scheduler.auth = web.bearer_from_env("SCHEDULER_TOKEN", scheduler_url)
  }

  if settings.has("RESULTS_TOKEN") {
    results.auth = web.bearer_from_env("RESULTS_TOKEN", results_url)
  }

  Farm { scheduler, results }
}

fn client_for(url: Url) -> web.Client { web.Client { site: web.site(url) } }

pub fn Farm.attempts(self, night: time.Date) -> List<Attempt> {
  ask_for("the runs of {night} from the scheduler", () => {
    all_pages<Attempt>(@scheduler, "/nights/{night}/attempts")
  })
}

pub fn Farm.uploads(self, night: time.Date) -> List<Upload> {
  ask_for("the uploads of {night} from the results server", () => {
    all_pages<Upload>(@results, "/nights/{night}/uploads")
  })
}

// Returns none if the server doesn't have the model.
pub fn Farm.model(self, id: Str) -> List<u8>? {
  ask_for("model {id} from the results server", () => {
    body_if_present(@results, "/models/{id}", :any_json)
  })
}

// Returns none if the server doesn't have the counts.
pub fn Farm.counts(self, run: Str, attempt: u32, checksum: Checksum) -> List<u8>? {
  ask_for("the counts of run {run} from the results server", () => {
    body_if_present(@results, "/runs/{run}/attempts/{attempt}/counts", :upload(checksum))
  })
}

fn ask_for<T: Owned>(wanted: Str, call: fn() -> T fails error.Error | TemporaryFailure) -> T {
  call() catch failure {
    (cause, is_temporary) = match failure {
      error.Error(lasting) => (lasting, false)
      TemporaryFailure(temporary) => (temporary.cause, true)
    }

    fail Unavailable { message: "can't get {wanted}: {cause.operator_message()}", is_temporary }
  }
}

// Fails unless the answer is the whole of what the server holds. The caller blames a bad body on
// the run or the model, so a server's own trouble has to stop here.
fn get(server: web.Client, path: Url, expected: Expected) -> web.Response {
  call = web.Request {
    timeout: 60s,
    max_body: system.no_limit,
    truncate_body: true,  // So that a 503 is tried again even if its own body breaks off.
    decompress: true,
  }

  // Every call only reads, so any of them can be made again.
  retry = web.Retry {
    max_attempts: 5,
    statuses: temporary_statuses,
    first_delay: 500ms,
    retry_truncated: true,
  }

  var flaw: Flaw? = none  // That of the latest try.
  outcome = web.with_retries(call, retry, () => {
    answer = server.send(path, call)
    flaw = if answer is :response(response) { flaw_in(response, expected) } else { none }
    if flaw == :cut_off { :truncated(200, :ended_early) } else { answer }
  })

  may_pass = is_tried_again(outcome)
  response = outcome.require_success(call) catch cause {
    if may_pass { fail TemporaryFailure { cause } }
    fail cause
  }

  if response.status != 200 { fail error.other("it responded with {response.status}") }
  if flaw == :web_page { fail error.other("it responded with a web page") }
  response
}

// Whether `web.with_retries` gave up only because it had run out of tries or time. It doesn't say,
// so this follows the rules that `stet doc web.Retry -v` gives, and a test checks that they agree.
fn is_tried_again(outcome: web.SendResult) -> Bool {
  match outcome {
    // The server's own word beats any status.
    :response(response) if response.header("x-should-retry") == "false" => false
    // A server that's out of storage stays so, unless its Retry-After header says how long to wait.
    :response(response) if response.status == insufficient_storage => web.retry_wait(outcome) > 0s
    :response(response) => temporary_statuses.has(response.status)
    // An answer that wasn't an error broke off.
    :truncated(status, _) if status < 400 => true
    // An error's headers couldn't be read. If they may have asked for a wait, a new try could come
    // too soon, so none is made.
    :truncated(status, _) | :too_large(status, _) =>
      temporary_statuses.has(status) and not statuses_that_ask_to_wait.has(status)
    :not_sent(reason) => not reason.is_lasting()
    :lost(_) | :timed_out => true
    :invalid(_) | :canceled(_) => false
  }
}

type Expected = any_json | upload(Checksum)

// What a body can show about a server that has answered 200.
type Flaw = cut_off | web_page

fn flaw_in(response: web.Response, expected: Expected) -> Flaw? {
  if response.status != 200 { return none }
  flaw: Flaw = if is_cut_off(response) {
    :cut_off
  } else if is_web_page(response.body) {
    :web_page
  } else {
    return none
  }

  // Bytes that match the listed checksum are the upload, whatever they look like.
  if expected is :upload(checksum) and matches(response.body, checksum) { none } else { flaw }
}

// A body with no length ends when the connection closes, so only its JSON shows that it's whole.
fn is_cut_off(response: web.Response) -> Bool {
  if not response.maybe_truncated { return false }
  _ = json.parse(response.body) catch e { return e.cause is :not_json }
  false
}

// This goes by the body, since some servers label their JSON as text/html.
fn is_web_page(body: [u8]) -> Bool {
  var rest = body.trim_start()
  while rest.strip_prefix(byte_order_mark) is some(after) { rest = after.trim_start() }
  rest.starts_with("<")
}

// This looks at the status, since the cause :missing also covers 410, which isn't merely late.
fn body_if_present(server: web.Client, path: Url, expected: Expected) -> List<u8>? {
  response = get(server, path, expected) catch error.Error(e) {
    if e.code == "404" { return none }
    fail e
  }

  response.body
}

fn all_pages<T: Json + Owned + Copy>(server: web.Client, path: Url) -> List<T> {
  var items = List<T>(), tokens = Set<Text>(), address = path
  loop {
    page = get(server, address, :any_json).parse_json<Page<T>>()
    items.append(page.items)
    token = page.next else return items
    if not tokens.add(token) { fail error.other("its pages go round in a circle") }
    address = "{path}?page={token}"
  }
}
