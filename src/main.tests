// A scene runs the real main against a fake farm, and begins on 2027-03-01 at 09:00 UTC. This file
// sets scenes up, and has those about the command as a whole. The rest are in scenes/, by topic.
import server/scenarios { CommandResult, Peers, peer_address, run_command }
import ./fake_farm { Entry, FakeFarm }
import ./scenes/reading { expect_findings }
import ./scenes/sample_farms {
  SampleModel, a_run, add_two_nights, b_run, cpu_model, pq_model, report_of_two_nights, seventh,
  usual_runs,
}

with scenarios
with Peers = FakeFarm {}

// Every call of the command in the scene goes to the fake farm, which begins with this model and
// these runs.
pub fn with_farm(
  model: SampleModel = cpu_model,
  runs: [Entry] = [],
  settings: [Str] = [],
  scene: fn(),
) {
  scheduler = "SCHEDULER_URL={peer_address("scheduler")}"
  results = "RESULTS_URL={peer_address("results")}"
  var variables: List<Str> = [scheduler, results]
  variables.extend(settings)
  Peers.define(model.id, model.points)
  Peers.add(runs)
  scenarios.run(main, autostart: false, settings: variables, scene)
}

// Runs the command, and also returns how long it took.
pub fn run_timed(arguments: Str) -> (CommandResult, Duration) {
  started = Clock.monotonic()
  result = run_command(arguments)
  (result, Clock.monotonic() - started)
}

// ## The report

test "the report names each new hole and its likely cause" {
  with_farm(() => {
    add_two_nights()
    expect run_command("") == CommandResult { exit_code: 1, stdout: report_of_two_nights }
  })
}

test "the JSON report has the findings, the runs left out and the short set" {
  with_farm(() => {
    add_two_nights()
    result = run_command("--json")
    expect result.exit_code == 1
    report = json.parse(result.stdout)
    expect not report.at("is_complete").bool()
    expect report.at("night").json()
      == `{"date":"2027-02-28","score":27.78,"accepted":2,"left_out":[`
        + `{"run":"r7","outcome":"failed"},{"run":"r9","outcome":"late"}],"missing_models":[]}`
    expect report.at("findings").item(0).json()
      == `{"name":"alu/carry","definition":"v1","kind":"lost","is_confirmed":true,`
        + `"only_test":"alu_random",`
        + `"causes":[{"cause":"failed","first_test":"alu_random","test_count":1}]}`
    expect report.at("short_set").item(1).json()
      == `{"run":"r8","attempt":1,"test":"dma_mix","seed":3,"model":"dma","status":"passed"}`
    expect report.at("groups").item(1).json()
      == `{"path":"alu","score":50.00,"reached":1,"holes":1,"exempt":0}`
  })
}

test "the largest seed keeps its digits in both formats, and is a number in the JSON" {
  with_farm(pq_model, usual_runs(6) + [a_run, Entry { ..b_run, seed: u64.max_value() }], () => {
    expect run_command(seventh).stdout.contains("  b  seed 18446744073709551615  model m  run b7\n")
    expect run_command("{seventh} --json").stdout
      .contains(`"test":"b","seed":18446744073709551615,`)
  })
}

test "a server's text can't send control characters to the terminal" {
  with_farm(() => {
    name = "clear{Char(u8(27))}[2J"
    Peers.add([
      Entry { day: 27, run: "a", name, counts: `"alu/add": 1` },
      Entry { run: "b", name, counts: `"alu/carry": 1` },
      Entry { run: "c", name, counts: `"\u001b[2J": 1` },
    ])
    report = run_command("").stdout
    expect report.count("[2J") == 4 and not report.bytes.has(27)
  })
}

// ## Which nights are compared

test "yesterday is by the local clock" {
  with_farm(settings: ["TZ=HST10"], () => {
    Peers.add([Entry { day: 27, run: "a" }])
    expect run_command("").stdout.starts_with("Night of 2027-02-27: 1 run, 1 accepted\n")
  })
}

test "there's no report on a night with no runs, or on nights in the wrong order" {
  with_farm(() => {
    expect run_command("") == CommandResult {
      exit_code: 4,
      stderr: "coverage: the scheduler has no runs for 2027-02-28\n",
    }

    expect run_command("--since 2027-02-28")
      == CommandResult { exit_code: 2, stderr: "coverage: --since has to be before 2027-02-28\n" }
  })
}

test "a night that lost nothing exits with 0, unless the earlier one has a gap" {
  with_farm(() => {
    Peers.add([
      Entry { day: 25, run: "a", counts: `"alu/add": 1` },
      Entry { day: 25, run: "b", status: :failed, counts: `"alu/carry": 1` },
      Entry { day: 26, run: "c", delivery: :partial },
      Entry { day: 27, run: "d", counts: `"alu/add": 1` },
    ])
    result = run_command("--night 2027-02-27 --since 2027-02-25")
    expect result.exit_code == 0
    expect result.stdout.contains("Score 25.00%, was 25.00%. No new holes.\n\n")

    with_gap = run_command("--night 2027-02-27")
    expect with_gap.exit_code == 3 and with_gap.stdout.contains("Runs missing from 2027-02-26 (1)")
  })
}

test "an earlier night with no runs isn't taken as a sign that nothing was lost" {
  with_farm(() => {
    Peers.add([Entry { run: "a", counts: `"alu/add": 1, "alu/carry": 1, "fpu/nan": 1` }])
    result = run_command("")
    expect result.exit_code == 3 and result.stdout.contains("The earlier night had no runs")
  })
}

// ## Builds that each define a name in their own way

// Adds a run that reaches alu/carry, on a model that has only that point.
fn add_build(day: Int, name: Str, model: Str, definition: Str) {
  Peers.define(model, "\"alu/carry\": \"{definition}\"")
  Peers.add([Entry { day, run: model, name, model, counts: `"alu/carry": 1` }])
}

test "a build that stops running is reported, though another redefines its point" {
  with_farm(() => {
    add_build(27, "tn", "narrow", "n1")
    add_build(27, "tw", "wide", "w1")
    add_build(28, "tw", "wide2", "w2")
    expect_findings(1, ["alu/carry@n1 dropped", "alu/carry@w1 dropped"])

    add_build(28, "tn", "narrow2", "n2")
    expect_findings(0, [])
  })
}
