// A scheduler and a results server, for the tests that run main.
import codec
import json
import sha256
import server/scenarios { FakeResponse, PeerRequest, Peers }
import ./attempts { Status }

// A `torn` upload is listed as complete and served cut short. A `vanished` one is only listed. In
// `maintenance` it's listed as complete, and answered with a 200 and an error.
pub type Delivery = complete | late | partial | torn | vanished | maintenance

// `counts` is the members of a JSON object, and the night is in 2027.
pub data Entry {
  month: Int = 2,
  day: Int = 28,
  run: Text,
  attempt: Int = 1,
  name: Text = "smoke",
  seed: u64? = none,
  model: Text = "cpu",
  status: Status = :passed,
  delivery: Delivery = :complete,
  counts: Text = "",
  uploaded_model: Text? = none,
  stray: List<u8>? = none,                // What was uploaded in place of counts.
  listed_checksums: List<Text?>? = none,  // For an upload that's listed several times.
}

fn Entry.body(self) -> List<u8> {
  start = json.object().put("model", @uploaded_model else @model).finish()
  @stray else concat([start.trim_suffix("}"), `,"counts":{`, @counts, "}}"])
}

pub fn Entry.checksum(self) -> Text { codec.hex(sha256.sha256(@body())) }

fn Entry.as_attempt(self) -> Text {
  json.object()
    .put("run", @run)
    .put("attempt", @attempt)
    .put("test", @name)
    .put("seed", @seed)
    .put("model", @model)
    .put("status", @status.name)
    .finish()
}

fn Entry.as_uploads(self) -> List<Text> {
  if @delivery is :late { return [] }
  usual: Text? = if @delivery is :partial { none } else { @checksum() }
  checksums = @listed_checksums else [usual]
  checksums.map(checksum => {
    json.object().put("run", @run).put("attempt", @attempt).put("sha256", checksum).finish()
  })
}

// Each of `models` is the members of a JSON object.
pub shared data FakeFarm {
  entries: List<Entry> = [],
  models: Map<Text, Text> = Map(),
  downloads: List<Text> = [],  // The path of each call that was answered with counts.
  overrides: Map<Text, (Int, Text)> = Map(),  // A status and a body, by the start of a path.
}

pub fn FakeFarm.add(edit self, entries: [Entry]) { @entries.extend(entries) }
pub fn FakeFarm.define(edit self, model: Str, points: Str) { @models[model] = points }

// Both servers give this answer to every call whose path begins with `prefix`.
pub fn FakeFarm.override(edit self, prefix: Str, status: Int, body: Str = "") {
  @overrides[prefix] = (status, body)
}

pub fn FakeFarm.recover(edit self) { @overrides.clear() }

// Brings whatever the run has yet to deliver, or whatever any run has if none is named. An upload
// that has been delivered stays as it is, even if it's damaged.
pub fn FakeFarm.finish(edit self, run: Str? = none) {
  for edit entry in @entries {
    if run is some(named) and entry.run != named { continue }
    if entry.status is not :failed { entry.status = :passed }
    if entry.delivery is :late | :partial | :vanished { entry.delivery = :complete }
  }
}

// Puts the entry in place of the one for the same attempt.
pub fn FakeFarm.replace(edit self, entry: Entry) {
  at = @entries.find_where(known => known.run == entry.run and known.attempt == entry.attempt)
  @entries[at else panic("nobody listed this attempt")] = entry
}

pub FakeFarm is Peers {
  fn respond(edit self, request: PeerRequest) -> FakeResponse {
    path = "/" + request.route[1..].join("/")
    for prefix, (status, body) in @overrides {
      if path.starts_with(prefix) { return FakeResponse { status, body } }
    }

    is_scheduler = request.peer == "scheduler"
    match request.route {
      ["GET", "nights", night, "attempts"] if is_scheduler =>
        page(of_night(@entries, night).map(entry => entry.as_attempt()), request)
      ["GET", "nights", night, "uploads"] if not is_scheduler =>
        page(of_night(@entries, night).flat_map(entry => entry.as_uploads()), request)
      ["GET", "models", model] if not is_scheduler and @models.has(model) => FakeResponse {
        body: `{"points": {` + @models[model] + "}}",
      }
      ["GET", "runs", run, "attempts", number, "counts"] if not is_scheduler => {
        response = counts_response(@entries.filter(entry => entry.run == run), number)
        if response.status == 200 { @downloads.push(path) }
        response
      }
      else => FakeResponse { status: 404 }
    }
  }
}

fn of_night(entries: [Entry], night: Str) -> List<Entry> {
  entries.filter(entry => "2027-{entry.month.zero_pad(2)}-{entry.day.zero_pad(2)}" == night)
}

fn page(items: [Text], request: PeerRequest) -> FakeResponse {
  start = (request.query.get("page") else "0").to_int() else return FakeResponse { status: 400 }
  end = min(start + 3, items.size)
  next: Text? = if end < items.size { "{end}" } else { none }
  FakeResponse {
    body: json.object().raw_list("items", items[start..end]).put("next", next).finish(),
  }
}

fn counts_response(run: [Entry], number: Str) -> FakeResponse {
  last = run.max_by(entry => (entry.attempt, entry.status.precedence))
    else panic("nobody listed this run")

  // Nothing is downloaded that couldn't be accepted.
  expect "{last.attempt}" == number and last.status is :passed
  expect last.delivery is not :late | :partial

  match last.delivery {
    :vanished => FakeResponse { status: 404 }
    :maintenance => FakeResponse { body: `{"error":"maintenance"}` }
    :torn => FakeResponse { binary_body: copy last.body().first_items(20) }
    else => FakeResponse { binary_body: last.body() }
  }
}
