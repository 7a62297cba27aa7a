// Scenes for which runs are accepted, and what they add up to.
import json
import server/scenarios { Peers, checkpoint, run_command }
import ../attempts { Status }
import ../fake_farm { Delivery, Entry, FakeFarm }
import ../main { run_timed, with_farm }
import ./generated_farms { Slot }
import ./reading { counts_in, expect_findings, findings_in }
import ./sample_farms {
  a_run, alu_model, b_run, earlier_run, later_run, pq_model, seventh, usual_runs,
}

with scenarios
with Peers = FakeFarm {}

test "each run that can't be counted is listed with the reason" {
  with_farm(() => {
    Peers.define("cut", `"a": `)
    Peers.add([
      Entry { day: 27, run: "old" },
      Entry { run: "a", counts: `"alu/add": 1` },
      Entry { run: "b", status: :failed },
      Entry { run: "c", status: :running },
      Entry { run: "d", delivery: :late },
      Entry { run: "e", delivery: :vanished },
      Entry { run: "f", delivery: :partial },
      Entry { run: "g", delivery: :torn },
      Entry { run: "h", counts: `"alu/carry": 1, "alu/add": -1` },
      Entry { run: "i", counts: `"alu/carry": 1, "alu/sub": 1` },
      Entry { run: "j", uploaded_model: "gpu" },
      Entry { run: "k", model: "gpu" },
      Entry { run: "l", model: "cut" },
    ])
    result = run_command("")
    expect result.exit_code == 3
    expect result.stdout.lines()[0]
      == "Night of 2027-02-28: 12 runs, 1 accepted, 1 failed, 1 unfinished, 2 late, 1 partial, "
        + "4 damaged, 2 without a model"
    expect result.stdout.contains("""
      Runs missing from 2027-02-28 (10)
        c  smoke  unfinished
        d  smoke  late
        e  smoke  late
        f  smoke  partial
        g  smoke  damaged: it doesn't match its checksum
        h  smoke  damaged: it can't be read: "counts.*": must be 0 to 18446744073709551615
        i  smoke  damaged: it counts alu/sub, which isn't in model cpu
        j  smoke  damaged: it's for model gpu, not cpu
        k  smoke  without a model
        l  smoke  without a model

      Models missing from 2027-02-28 (2)
        gpu  it hasn't been uploaded
        cut  it can't be read: must be JSON, but has a syntax error at byte 17
      """)
  })
}

test "the JSON says why an upload that names another model is damaged" {
  with_farm(pq_model, usual_runs(6) + [a_run, Entry { ..b_run, uploaded_model: "other" }], () => {
    result = run_command("{seventh} --json")
    expect result.exit_code == 3
    expect json.parse(result.stdout).at("night").at("left_out").json()
      == `[{"run":"b7","outcome":"damaged","damage":"it's for model other, not m"}]`
  })
}

test "an upload that counts one name twice is damaged" {
  with_farm(() => {
    Peers.add([Entry { run: "a", counts: `"alu/add": 1, "alu/add": 2` }])
    expect run_command("").stdout.starts_with("Night of 2027-02-28: 1 run, 1 damaged\n")
  })
}

test "definitions that differ in half of a surrogate pair aren't added together" {
  with_farm(() => {
    Peers.define("first", `"a": "\udce8"`)
    Peers.define("second", `"a": "\udce9"`)
    Peers.define("whole", `"a": "\ud83d\ude00 \\udce9"`)
    for model in ["first", "second", "whole"] {
      Peers.add([Entry { run: model, model, counts: `"a": 1` }])
    }

    report = run_command("").stdout
    expect report.starts_with("Night of 2027-02-28: 3 runs, 1 accepted, 2 without a model\n")
    expect report.contains("second  it has half of a surrogate pair\n")
  })
}

// ## An upload that's listed twice

test "an upload that's listed as partial and as complete is counted, in either order" {
  with_farm(() => {
    entry = Entry { run: "b", counts: `"alu/add": 1` }
    var checksums: List<Text?> = [none, entry.checksum()]
    if each(false, true) { checksums.reverse() }
    Peers.add([
      Entry { ..entry, day: 27, run: "a" },
      Entry { ..entry, listed_checksums: checksums },
    ])
    (result, took) = run_timed("--wait 1h")
    expect result.exit_code == 0 and took < 30s
  })
}

test "an upload that's listed with two checksums is damaged, in either order" {
  with_farm(() => {
    entry = Entry { run: "b", counts: `"alu/add": 1` }
    var checksums: List<Text?> = ["0".repeat(64), entry.checksum()]
    if each(false, true) { checksums.reverse() }
    Peers.add([Entry { day: 27, run: "a" }, Entry { ..entry, listed_checksums: checksums }])
    result = run_command("")
    expect result.exit_code == 3
    expect result.stdout.contains("b  smoke  damaged: it's listed with different checksums\n")
  })
}

// ## An attempt that's listed twice

const disputed_reason = "it's listed as passed with different tests, seeds or models"

test "an attempt that passed with two seeds is damaged, and is in no short set" {
  var rows = [later_run, Entry { ..later_run, seed: each(2, none) }]
  if each(false, true) { rows.reverse() }
  with_farm(alu_model, [earlier_run] + rows, () => {
    expect_findings(3, ["alu/add@v1 lost?", "alu/carry@v1 lost?"])
    report = run_command("").stdout
    expect report.contains("  new  t  damaged: {disputed_reason}\n")
    expect not report.contains("Short set")
  })
}

test "an attempt is accepted if its passed rows agree, whatever its other rows say" {
  other = each(
    later_run,
    Entry { ..later_run, seed: 2, status: :running },
    Entry { ..later_run, seed: 2, attempt: 0 },
  )
  runs = [earlier_run, other, Entry { ..other, attempt: 0, seed: 3 }, later_run]
  with_farm(alu_model, runs, () => {
    expect_findings(0, [])
    expect run_command("").stdout.ends_with("  t  seed 1  model cpu  run new\n")
  })
}

test "an attempt that passed with two seeds has failed if it's also listed as failed" {
  rows = [later_run, Entry { ..later_run, seed: 2 }, Entry { ..later_run, status: :failed }]
  with_farm(alu_model, [earlier_run] + rows, () => {
    expect_findings(1, ["alu/add@v1 lost", "alu/carry@v1 lost"])
    expect run_command("").stdout.starts_with("Night of 2027-02-28: 1 run, 1 failed\n")
  })
}

test "passed rows that disagree are shown by the first, and aren't downloaded or waited for" {
  first = Entry { ..later_run, delivery: each(Delivery.all), model: each("cpu", "unknown") }
  second = each(
    Entry { ..first, name: "u" },
    Entry { ..first, seed: 2 },
    Entry { ..first, model: "dma", uploaded_model: first.model },
  )
  with_farm(alu_model, [earlier_run, first, second], () => {
    since = checkpoint()
    (result, took) = run_timed("--wait 1h")
    expect result.stdout.contains("  new  t  damaged: {disputed_reason}\n")
    expect took < 30s and since.outgoing_calls("GET /runs/new").is_empty()
  })
}

// ## A plain model of the counts

// Both builds define "same" alike, and each has its own definition of "differs".
type Build = first | second

// `trouble` is optional so that plenty of attempts are sound, and there are counts to add.
data Drawn {
  is_last_night: Bool,
  slot: Slot,
  build: Build,
  trouble: (Status, Delivery)?,
  same: u8,
  differs: u8,
}

type Schedule = List<Drawn> where it.size <= 10

fn Drawn.condition(self) -> (Status, Delivery) { @trouble else (:passed, :complete) }

fn Drawn.run(self) -> Text { "{@slot.name}-{@is_last_night}" }

fn Drawn.counts(self) -> List<(Text, Int)> {
  [("same@v1", @same), ("differs@{@build.name}", @differs)]
}

// Has a key for each point of the night. An attempt that's drawn later is a retry.
fn model_totals(schedule: [Drawn], is_last_night: Bool) -> Map<Text, Int> {
  var totals = Map<Text, Int>()
  for at, drawn in schedule {
    was_retried = schedule[at + 1..].any(later => later.run() == drawn.run())
    if drawn.is_last_night != is_last_night or was_retried { continue }
    for (point, count) in drawn.counts() {
      totals.get_or_insert(point, 0) += if drawn.condition() is (:passed, :complete) {
        count
      } else {
        0
      }
    }
  }

  totals
}

fn reached(totals: Map<Text, Int>) -> Set<Text> {
  Set.of(totals.filter((_, total) => total > 0).keys())
}

fn add_schedule(schedule: [Drawn]) {
  Peers.define("first", `"same": "v1", "differs": "first"`)
  Peers.define("second", `"differs": "second", "same": "v1"`)
  for at, drawn in schedule {
    (status, delivery) = drawn.condition()
    Peers.add([
      Entry {
        day: if drawn.is_last_night { 28 } else { 27 },
        run: drawn.run(),
        attempt: at,
        model: drawn.build.name,
        status,
        delivery,
        counts: "\"same\": {drawn.same}, \"differs\": {drawn.differs}",
      },
    ])
  }
}

test "counts, losses and the short set match a plain model" (earlier: Schedule, last: Drawn) {
  schedule = earlier + [Drawn { ..last, is_last_night: true }]
  totals = model_totals(schedule, true)
  with_farm(() => {
    add_schedule(schedule)
    result = run_command("--json")
    lost = Set.of(findings_in(result).filter((_, finding) => finding.kind == "lost").keys())
    short_set =
      json.parse(result.stdout).at("short_set").items().map(run => Text(run.at("run").text()))

    expect counts_in(result) == totals
    expect lost == reached(model_totals(schedule, false)).filter(point => totals.get(point) == 0)
    expect reached(model_totals(schedule.filter(drawn => short_set.has(drawn.run())), true))
      == reached(totals)
  })
}
