// These tests run the real main against a fake farm. Each begins on 2027-03-01 at 09:00 UTC.
import server/scenarios { CommandResult, Peers, checkpoint, peer_address, run_command, set_peer }
import ./attempts { Status }
import ./fake_farm { Delivery, Entry, FakeFarm }
import ./scenes/generated_farms { Slot }
import ./scenes/reading {
  counts_in, expect_findings, expect_no_report, findings_in, lost_only_test,
}
import ./scenes/sample_farms {
  Call, SampleModel, a_run, add_two_nights, alu_model, b_run, cpu_model, earlier_run, html,
  later_run, pq_model, report_of_two_nights, seventh, usual_runs,
}

with scenarios
with Peers = FakeFarm {}

// Every call of the command in the scene goes to the fake farm, which begins with this model and
// these runs.
pub fn with_farm(
  model: SampleModel = cpu_model,
  runs: [Entry] = [],
  settings: [Str] = [],
  scene: fn(),
) {
  scheduler = "SCHEDULER_URL={peer_address("scheduler")}"
  results = "RESULTS_URL={peer_address("results")}"
  var variables: List<Str> = [scheduler, results]
  variables.extend(settings)
  Peers.define(model.id, model.points)
  Peers.add(runs)
  scenarios.run(main, autostart: false, settings: variables, scene)
}

// Runs the command, and also returns how long it took.
pub fn run_timed(arguments: Str) -> (CommandResult, Duration) {
  started = Clock.monotonic()
  result = run_command(arguments)
  (result, Clock.monotonic() - started)
}

test "the report names each new hole and its likely cause" {
  with_farm(() => {
    add_two_nights()
    expect run_command("") == CommandResult { exit_code: 1, stdout: report_of_two_nights }
  })
}

test "whichever calls fail, the report is right or there's none" {
  with_farm(() => {
    add_two_nights()
    set_peer(each("scheduler", "results"), :flaky(40))
    result = simulate(only: [], () => run_command(""))
    expect (result.exit_code == 1 and result.stdout == report_of_two_nights)
      or (result.exit_code == 4 and result.stdout == "")
  })
}

test "a night that lost nothing exits with 0, unless the earlier one has a gap" {
  with_farm(() => {
    Peers.add([
      Entry { day: 25, run: "a", counts: `"alu/add": 1` },
      Entry { day: 25, run: "b", status: :failed, counts: `"alu/carry": 1` },
      Entry { day: 26, run: "c", delivery: :partial },
      Entry { day: 27, run: "d", counts: `"alu/add": 1` },
    ])
    result = run_command("--night 2027-02-27 --since 2027-02-25")
    expect result.exit_code == 0
    expect result.stdout.contains("Score 25.00%, was 25.00%. No new holes.\n\n")

    with_gap = run_command("--night 2027-02-27")
    expect with_gap.exit_code == 3 and with_gap.stdout.contains("Runs missing from 2027-02-26 (1)")
  })
}

test "an earlier night with no runs isn't taken as a sign that nothing was lost" {
  with_farm(() => {
    Peers.add([Entry { run: "a", counts: `"alu/add": 1, "alu/carry": 1, "fpu/nan": 1` }])
    result = run_command("")
    expect result.exit_code == 3 and result.stdout.contains("The earlier night had no runs")
  })
}

test "there's no report on a night with no runs, or on nights in the wrong order" {
  with_farm(() => {
    expect run_command("") == CommandResult {
      exit_code: 4,
      stderr: "coverage: the scheduler has no runs for 2027-02-28\n",
    }

    expect run_command("--since 2027-02-28")
      == CommandResult { exit_code: 2, stderr: "coverage: --since has to be before 2027-02-28\n" }
  })
}

test "each run that can't be counted is listed with the reason" {
  with_farm(() => {
    Peers.define("cut", `"a": `)
    Peers.add([
      Entry { day: 27, run: "old" },
      Entry { run: "a", counts: `"alu/add": 1` },
      Entry { run: "b", status: :failed },
      Entry { run: "c", status: :running },
      Entry { run: "d", delivery: :late },
      Entry { run: "e", delivery: :vanished },
      Entry { run: "f", delivery: :partial },
      Entry { run: "g", delivery: :torn },
      Entry { run: "h", counts: `"alu/carry": 1, "alu/add": -1` },
      Entry { run: "i", counts: `"alu/carry": 1, "alu/sub": 1` },
      Entry { run: "j", uploaded_model: "gpu" },
      Entry { run: "k", model: "gpu" },
      Entry { run: "l", model: "cut" },
    ])
    result = run_command("")
    expect result.exit_code == 3
    expect result.stdout.lines()[0]
      == "Night of 2027-02-28: 12 runs, 1 accepted, 1 failed, 1 unfinished, 2 late, 1 partial, "
        + "4 damaged, 2 without a model"
    expect result.stdout.contains("""
      Runs missing from 2027-02-28 (10)
        c  smoke  unfinished
        d  smoke  late
        e  smoke  late
        f  smoke  partial
        g  smoke  damaged: it doesn't match its checksum
        h  smoke  damaged: it can't be read: "counts.*": must be 0 to 18446744073709551615
        i  smoke  damaged: it counts alu/sub, which isn't in model cpu
        j  smoke  damaged: it's for model gpu, not cpu
        k  smoke  without a model
        l  smoke  without a model

      Models missing from 2027-02-28 (2)
        gpu  it hasn't been uploaded
        cut  it can't be read: must be JSON, but has a syntax error at byte 17
      """)
  })
}

test "an upload that's listed as partial and as complete is counted, in either order" {
  with_farm(() => {
    entry = Entry { run: "b", counts: `"alu/add": 1` }
    var checksums: List<Text?> = [none, entry.checksum()]
    if each(false, true) { checksums.reverse() }
    Peers.add([
      Entry { ..entry, day: 27, run: "a" },
      Entry { ..entry, listed_checksums: checksums },
    ])
    (result, took) = run_timed("--wait 1h")
    expect result.exit_code == 0 and took < 30s
  })
}

test "an upload that's listed with two checksums is damaged, in either order" {
  with_farm(() => {
    entry = Entry { run: "b", counts: `"alu/add": 1` }
    var checksums: List<Text?> = ["0".repeat(64), entry.checksum()]
    if each(false, true) { checksums.reverse() }
    Peers.add([Entry { day: 27, run: "a" }, Entry { ..entry, listed_checksums: checksums }])
    result = run_command("")
    expect result.exit_code == 3
    expect result.stdout.contains("b  smoke  damaged: it's listed with different checksums\n")
  })
}

test "a server that's down gives no report" {
  with_farm(() => {
    Peers.add([Entry { run: "a" }])
    server = each("scheduler", "results")
    set_peer(server, each(:down, :stall, :drop, :status(500), :status(401)))
    result = run_command("")
    expect result.exit_code == 4 and result.stdout == ""
    expect result.stderr.contains("of 2027-02-28 from the {server}")
  })
}

test "each token goes only to its own server" {
  with_farm(settings: ["SCHEDULER_TOKEN=for-scheduler", "RESULTS_TOKEN=for-results"], () => {
    since = checkpoint()
    _ = run_command("")
    [to_scheduler] = since.outgoing_calls("GET /nights/2027-02-28/attempts") else panic("one call")
    [to_results] = since.outgoing_calls("GET /nights/2027-02-28/uploads") else panic("one call")
    expect to_scheduler.contains("Bearer for-scheduler")
      and not to_scheduler.contains("for-results")
    expect to_results.contains("Bearer for-results") and not to_results.contains("for-scheduler")
  })
}

test "a server's text can't send control characters to the terminal" {
  with_farm(() => {
    name = "clear{Char(u8(27))}[2J"
    Peers.add([
      Entry { day: 27, run: "a", name, counts: `"alu/add": 1` },
      Entry { run: "b", name, counts: `"alu/carry": 1` },
      Entry { run: "c", name, counts: `"\u001b[2J": 1` },
    ])
    report = run_command("").stdout
    expect report.count("[2J") == 4 and not report.bytes.has(27)
  })
}

test "yesterday is by the local clock" {
  with_farm(settings: ["TZ=HST10"], () => {
    Peers.add([Entry { day: 27, run: "a" }])
    expect run_command("").stdout.starts_with("Night of 2027-02-27: 1 run, 1 accepted\n")
  })
}

test "an upload that counts one name twice is damaged" {
  with_farm(() => {
    Peers.add([Entry { run: "a", counts: `"alu/add": 1, "alu/add": 2` }])
    expect run_command("").stdout.starts_with("Night of 2027-02-28: 1 run, 1 damaged\n")
  })
}

test "definitions that differ in half of a surrogate pair aren't added together" {
  with_farm(() => {
    Peers.define("first", `"a": "\udce8"`)
    Peers.define("second", `"a": "\udce9"`)
    Peers.define("whole", `"a": "\ud83d\ude00 \\udce9"`)
    for model in ["first", "second", "whole"] {
      Peers.add([Entry { run: model, model, counts: `"a": 1` }])
    }

    report = run_command("").stdout
    expect report.starts_with("Night of 2027-02-28: 3 runs, 1 accepted, 2 without a model\n")
    expect report.contains("second  it has half of a surrogate pair\n")
  })
}

test "the JSON report has the findings, the runs left out and the short set" {
  with_farm(() => {
    add_two_nights()
    result = run_command("--json")
    expect result.exit_code == 1
    report = json.parse(result.stdout)
    expect not report.at("is_complete").bool()
    expect report.at("night").json()
      == `{"date":"2027-02-28","score":27.78,"accepted":2,"left_out":[`
        + `{"run":"r7","outcome":"failed"},{"run":"r9","outcome":"late"}],"missing_models":[]}`
    expect report.at("findings").item(0).json()
      == `{"name":"alu/carry","definition":"v1","kind":"lost","is_confirmed":true,`
        + `"only_test":"alu_random",`
        + `"causes":[{"cause":"failed","first_test":"alu_random","test_count":1}]}`
    expect report.at("short_set").item(1).json()
      == `{"run":"r8","attempt":1,"test":"dma_mix","seed":3,"model":"dma","status":"passed"}`
    expect report.at("groups").item(1).json()
      == `{"path":"alu","score":50.00,"reached":1,"holes":1,"exempt":0}`
  })
}

// ## A plain model of the spec

// Both builds define "same" alike, and each has its own definition of "differs".
type Build = first | second

// `trouble` is optional so that plenty of attempts are sound, and there are counts to add.
data Drawn {
  is_last_night: Bool,
  slot: Slot,
  build: Build,
  trouble: (Status, Delivery)?,
  same: u8,
  differs: u8,
}

type Schedule = List<Drawn> where it.size <= 10

fn Drawn.condition(self) -> (Status, Delivery) { @trouble else (:passed, :complete) }

fn Drawn.run(self) -> Text { "{@slot.name}-{@is_last_night}" }

fn Drawn.counts(self) -> List<(Text, Int)> {
  [("same@v1", @same), ("differs@{@build.name}", @differs)]
}

// Has a key for each point of the night. An attempt that's drawn later is a retry.
fn model_totals(schedule: [Drawn], is_last_night: Bool) -> Map<Text, Int> {
  var totals = Map<Text, Int>()
  for at, drawn in schedule {
    was_retried = schedule[at + 1..].any(later => later.run() == drawn.run())
    if drawn.is_last_night != is_last_night or was_retried { continue }
    for (point, count) in drawn.counts() {
      totals.get_or_insert(point, 0) += if drawn.condition() is (:passed, :complete) {
        count
      } else {
        0
      }
    }
  }

  totals
}

fn reached(totals: Map<Text, Int>) -> Set<Text> {
  Set.of(totals.filter((_, total) => total > 0).keys())
}

fn add_schedule(schedule: [Drawn]) {
  Peers.define("first", `"same": "v1", "differs": "first"`)
  Peers.define("second", `"differs": "second", "same": "v1"`)
  for at, drawn in schedule {
    (status, delivery) = drawn.condition()
    Peers.add([
      Entry {
        day: if drawn.is_last_night { 28 } else { 27 },
        run: drawn.run(),
        attempt: at,
        model: drawn.build.name,
        status,
        delivery,
        counts: "\"same\": {drawn.same}, \"differs\": {drawn.differs}",
      },
    ])
  }
}

test "counts, losses and the short set match a plain model" (earlier: Schedule, last: Drawn) {
  schedule = earlier + [Drawn { ..last, is_last_night: true }]
  totals = model_totals(schedule, true)
  with_farm(() => {
    add_schedule(schedule)
    result = run_command("--json")
    lost = Set.of(findings_in(result).filter((_, finding) => finding.kind == "lost").keys())
    short_set =
      json.parse(result.stdout).at("short_set").items().map(run => Text(run.at("run").text()))

    expect counts_in(result) == totals
    expect lost == reached(model_totals(schedule, false)).filter(point => totals.get(point) == 0)
    expect reached(model_totals(schedule.filter(drawn => short_set.has(drawn.run())), true))
      == reached(totals)
  })
}

// ## Builds that each define a name in their own way

// Adds a run that reaches alu/carry, on a model that has only that point.
fn add_build(day: Int, name: Str, model: Str, definition: Str) {
  Peers.define(model, "\"alu/carry\": \"{definition}\"")
  Peers.add([Entry { day, run: model, name, model, counts: `"alu/carry": 1` }])
}

test "a build that stops running is reported, though another redefines its point" {
  with_farm(() => {
    add_build(27, "tn", "narrow", "n1")
    add_build(27, "tw", "wide", "w1")
    add_build(28, "tw", "wide2", "w2")
    expect_findings(1, ["alu/carry@n1 dropped", "alu/carry@w1 dropped"])

    add_build(28, "tn", "narrow2", "n2")
    expect_findings(0, [])
  })
}

// ## An attempt that's listed twice

const disputed_reason = "it's listed as passed with different tests, seeds or models"

test "an attempt that passed with two seeds is damaged, and is in no short set" {
  var rows = [later_run, Entry { ..later_run, seed: each(2, none) }]
  if each(false, true) { rows.reverse() }
  with_farm(alu_model, [earlier_run] + rows, () => {
    expect_findings(3, ["alu/add@v1 lost?", "alu/carry@v1 lost?"])
    report = run_command("").stdout
    expect report.contains("  new  t  damaged: {disputed_reason}\n")
    expect not report.contains("Short set")
  })
}

test "an attempt is accepted if its passed rows agree, whatever its other rows say" {
  other = each(
    later_run,
    Entry { ..later_run, seed: 2, status: :running },
    Entry { ..later_run, seed: 2, attempt: 0 },
  )
  runs = [earlier_run, other, Entry { ..other, attempt: 0, seed: 3 }, later_run]
  with_farm(alu_model, runs, () => {
    expect_findings(0, [])
    expect run_command("").stdout.ends_with("  t  seed 1  model cpu  run new\n")
  })
}

test "an attempt that passed with two seeds has failed if it's also listed as failed" {
  rows = [later_run, Entry { ..later_run, seed: 2 }, Entry { ..later_run, status: :failed }]
  with_farm(alu_model, [earlier_run] + rows, () => {
    expect_findings(1, ["alu/add@v1 lost", "alu/carry@v1 lost"])
    expect run_command("").stdout.starts_with("Night of 2027-02-28: 1 run, 1 failed\n")
  })
}

test "passed rows that disagree are shown by the first, and aren't downloaded or waited for" {
  first = Entry { ..later_run, delivery: each(Delivery.all), model: each("cpu", "unknown") }
  second = each(
    Entry { ..first, name: "u" },
    Entry { ..first, seed: 2 },
    Entry { ..first, model: "dma", uploaded_model: first.model },
  )
  with_farm(alu_model, [earlier_run, first, second], () => {
    since = checkpoint()
    (result, took) = run_timed("--wait 1h")
    expect result.stdout.contains("  new  t  damaged: {disputed_reason}\n")
    expect took < 30s and since.outgoing_calls("GET /runs/new").is_empty()
  })
}

// ## Stray uploads and maintenance pages

const xml = `<?xml version="1.0"?><UCIS><bin name="p" count="1"/></UCIS>`

// b fails, and a third run uploads these bytes.
fn runs_with_stray(upload: [u8]) -> List<Entry> {
  odd = Entry { ..a_run, run: "odd", name: "odd", stray: copy upload }
  usual_runs(6) + [a_run, Entry { ..b_run, status: :failed }, odd]
}

fn expect_only_odd_is_damaged(options: Str) {
  result = run_command("{seventh} {options}")
  expect result.exit_code == 1 and result.stdout.contains("Score 50.00%, was 100.00%.\n")
  expect result.stdout.contains("{lost_only_test} (1)\n  q  v1  b failed\n")
  expect result.stdout.contains("Runs missing from 2027-01-07 (1)\n  odd  odd  damaged: ")
}

test "an upload in XML or HTML is damaged, whether it's downloaded or in the cache" {
  with_farm(pq_model, runs_with_stray(each(xml, html)), () => {
    for options in ["", "--cache kept", "--cache kept"] { expect_only_odd_is_damaged(options) }
  })
}

test "an upload in XML leaves the reports incomplete while its night is in the history" {
  with_farm(pq_model, runs_with_stray(xml), () => {
    for day in 8..=15 {
      Peers.add(usual_runs(day))
      expect run_command("--night 2027-01-{day.zero_pad(2)} --history 7").exit_code
        == if day < 15 { 3 } else { 0 }
    }
  })
}

// Most stray files begin like one format or another.
table Opening | text: Str {
  nothing     | ""
  tag         | "<"
  marked_tag  | "\u{feff}\n<"
  object      | "\{"
  counts      | `{"model":"m","counts":{`
  count_name  | `{"model":"m","counts":{"`
  model_name  | `{"counts":{},"model":"`
}

test "nothing in an upload that matches its checksum can stop the report" (
  opening: Opening,
  middle: List<u8>,
  nesting: u8,
  is_closed: Bool,
) {
  ending = if not is_closed { "" } else if opening is :count_name { `?":1}}` } else { `?"}` }
  upload = concat([opening.text, middle, "[".repeat(nesting), ending])
  with_farm(pq_model, runs_with_stray(upload), () => {
    expect_only_odd_is_damaged("")
    as_json = json.parse(run_command("{seventh} --json").stdout)
    expect as_json.at("night").at("left_out").item(1).at("outcome").text() == "damaged"
  })
}

test "a maintenance page with a byte order mark isn't blamed on the uploads or the model" {
  with_farm(pq_model, usual_runs(6) + [a_run, b_run], () => {
    page = "\u{feff}" + each("", "\n") + html
    for prefix in each(["/runs/a7", "/runs/b7"], ["/models/m"][..]) {
      Peers.override(prefix, 200, page)
    }

    expect_no_report(run_command(seventh), "it responded with a web page")
  })
}

test "a maintenance answer in plain text or JSON makes the runs damaged, or the model unreadable" {
  with_farm(pq_model, usual_runs(6) + [a_run, b_run], () => {
    answer = each("", "\u{feff}") + each("Down for maintenance", `{"error":"<down>"}`)
    for run in ["a7", "b7"] { Peers.override("/runs/{run}", 200, answer) }
    expect_findings(3, ["p@v1 lost?", "q@v1 lost?"], seventh)
    expect run_command(seventh).stdout.starts_with("Night of 2027-01-07: 2 runs, 2 damaged\n")

    Peers.override("/models/m", 200, answer)
    result = run_command(seventh)
    expect result.exit_code == 3 and result.stdout.contains("  m  it can't be read: ")
  })
}

// What may come before a page's first tag.
table Padding     | text: Str {
  mark            | "\u{feff}"
  space           | " "
  tab             | "\t"
  line_feed       | "\n"
  form_feed       | "\u{c}"
  carriage_return | "\r"
}

test "no web page looks like lost coverage, whichever call gets it" (
  call: Call,
  padding: List<Padding>,
  rest: Text,
) {
  with_farm(pq_model, usual_runs(6) + [a_run, b_run], () => {
    Peers.override(call.prefix, 200, padding.map(part => part.text).join("") + "<" + rest)
    expect_no_report(run_command(seventh), "it responded with a web page")
  })
}
