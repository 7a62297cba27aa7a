// Scenes for the plan's slow tests, which the short set does without.
import json
import server/scenarios { Peers, run_command, write_file }
import ../fake_farm { Entry, FakeFarm }
import ../main { with_farm }
import ./generated_farms { Draws, TestName, add_jobs, define_designs, jobs_of }
import ./reading { counts_in, lost_only_test }
import ./sample_farms { SampleModel, seventh }

with scenarios
with Peers = FakeFarm {}

const with_plan = "{seventh} --plan plan.json"
const no_run = "Slow tests that had no run"

const mul_model = SampleModel {
  id: "cpu",
  points: `"alu/add": "v1", "alu/carry": "v1", "alu/mul": "v1"`,
}

const soak = Entry {
  month: 1,
  day: 7,
  run: "soak",
  name: "soak",
  counts: `"alu/add": 1, "alu/carry": 1, "alu/mul": 1`,
}

const quick_runs: List<Entry> = [
  Entry { ..soak, run: "a", name: "a", counts: `"alu/add": 1` },
  Entry { ..soak, run: "b", name: "b", counts: `"alu/carry": 1` },
  Entry { ..soak, run: "c", name: "c", counts: `"alu/mul": 1` },
]

fn on_sixth(runs: [Entry]) -> List<Entry> {
  runs.map(entry => Entry { ..entry, day: 6, run: "old {entry.run}" })
}

fn on_both_nights(runs: [Entry]) -> List<Entry> { on_sixth(runs) + runs }

fn call_slow(names: Str) { write_file("plan.json", `{"slow_tests": ` + names + "}") }

// Checks the exit code and the short set's tests in both formats.
fn expect_short_set(exit_code: Int, names: [Text], options: Str = with_plan) {
  as_json = run_command("{options} --json")
  as_text = run_command(options)
  expect as_json.exit_code == exit_code and as_text.exit_code == exit_code
  expect names
    == json.parse(as_json.stdout).at("short_set").items().map(run => Text(run.at("test").text()))

  heading = "\nShort set that reaches every point reached ({names.size})\n"
  rows = as_text.stdout.cut_text(heading).1 else panic("there's a short set of that size")
  expect names == rows.lines().map(row => Text(row.trim().cut(' ').0))
}

fn expect_all_reached(count: Int, options: Str = with_plan) {
  result = run_command("{options} --json")
  expect counts_in(result).values() == [count; 3]
  expect json.parse(result.stdout).at("night").at("score").json() == "100.00"
}

test "the short set does without a slow test, whose runs are still counted" {
  with_farm(mul_model, on_both_nights([soak] + quick_runs), () => {
    call_slow(`["soak"]`)
    options = with_plan + each("", " --history 3")
    expect_short_set(0, ["a", "b", "c"], options)
    expect_all_reached(2, options)
  })
}

test "with no slow tests, the run that reaches most is chosen" {
  with_farm(mul_model, on_both_nights([soak] + quick_runs), () => {
    call_slow("[]")
    options = each(seventh, with_plan)
    expect_short_set(0, ["soak"], options)
    expect_all_reached(2, options)
  })
}

test "a slow test's name covers all of its seeds and models" {
  soaks = [
    Entry { ..soak, run: "soak1", seed: 1 },
    Entry { ..soak, run: "soak2", seed: 2 },
    Entry { ..soak, run: "soak3", seed: 3, model: "cpu2" },
  ]
  with_farm(mul_model, on_both_nights(soaks + quick_runs), () => {
    call_slow(`["soak"]`)
    Peers.define("cpu2", mul_model.points)
    expect_short_set(0, ["a", "b", "c"])
    expect_all_reached(4)
  })
}

test "a longer name isn't slow, and a repeated one counts once" {
  runs = on_both_nights([soak] + quick_runs + [Entry { ..soak, run: "lite", name: "soak_lite" }])
  with_farm(mul_model, runs, () => {
    call_slow(`["soak", "soak"]`)
    expect_short_set(0, ["soak_lite"])
    expect not run_command(with_plan).stdout.contains(no_run)
  })
}

test "a slow test's name has to match exactly" {
  with_farm(mul_model, on_both_nights([soak] + quick_runs), () => {
    call_slow(`["soa", "Soak", "soa"]`)
    expect_short_set(0, ["soak"])
    expect run_command(with_plan).stdout.contains("\n{no_run} (2)\n  soa\n  Soak\n\n")
    expect run_command("{with_plan} --json") == run_command("{seventh} --json")
  })
}

test "the short set keeps a slow test that alone reached a point" {
  with_farm(mul_model, on_both_nights([soak] + quick_runs[..2]), () => {
    call_slow(`["soak"]`)
    expect_short_set(0, ["soak"])
  })
}

test "a point that only a slow test reached is lost when that test fails" {
  later = [Entry { ..soak, status: :failed }] + quick_runs[..2]
  with_farm(mul_model, on_sixth([soak] + quick_runs[..2]) + later, () => {
    call_slow(`["soak"]`)
    expect_short_set(1, ["a", "b"])
    report = run_command(with_plan).stdout
    expect report.contains("{lost_only_test} (1)\n  alu/mul  v1  soak failed\n")
    expect not report.contains(no_run)
  })
}

test "a slow test's late upload is missing like any other" {
  runs = on_sixth([soak] + quick_runs) + [Entry { ..soak, delivery: :late }] + quick_runs
  with_farm(mul_model, runs, () => {
    call_slow(`["soak"]`)
    expect_short_set(3, ["a", "b", "c"])
    report = run_command(with_plan).stdout
    expect report.contains("Runs missing from 2027-01-07 (1)\n  soak  soak  late\n")
    expect not report.contains(no_run)
  })
}

test "a plan whose slow tests aren't a list of strings is refused" {
  with_farm(mul_model, on_both_nights([soak] + quick_runs), () => {
    call_slow(each(`"soak"`, "[3]", "null", "[null]", `{"soak": true}`, `["soak", ["a"]]`))
    result = run_command(with_plan)
    expect result.exit_code == 2 and result.stdout == ""
    expect result.stderr.starts_with("coverage: can't read the plan: ")
  })
}

test "a slow test that ran only on an earlier night is listed, and the exit code is still 0" {
  with_farm(mul_model, on_sixth([soak] + quick_runs) + quick_runs, () => {
    call_slow(`["soak"]`)
    result = run_command(with_plan + each("", " --history 3"))
    expect result.exit_code == 0 and result.stdout.contains("\n{no_run} (1)\n  soak\n\n")
  })
}

test "slow tests that had no run come just after the plan's other warnings" {
  runs = on_sixth([soak] + quick_runs) + [Entry { ..soak, status: :queued }] + quick_runs
  with_farm(mul_model, runs, () => {
    write_file("plan.json", `{"slow_tests": ["zip", "soak", "boot", "zip"], "weights": {"lau": 2}}`)
    expect run_command(with_plan).stdout.contains("""
      Paths in the plan that match no point (1)
        lau

      Slow tests that had no run (2)
        zip
        boot

      Runs missing from 2027-01-07 (1)
      """)
  })
}

test "a slow test had a run if any of that run's rows names it" {
  rows = [soak, Entry { ..soak, name: "other" }]
  later = quick_runs + if each(false, true) { rows.reversed() } else { rows }
  with_farm(mul_model, on_sixth(quick_runs) + later, () => {
    call_slow(`["soak"]`)
    expect_short_set(3, ["a", "b", "c"])
    expect not run_command(with_plan).stdout.contains(no_run)
  })
}

test "any string can be a slow test's name, and has one safe row" {
  with_farm(mul_model, on_both_nights(quick_runs), () => {
    name = each(`""`, `" "`, `"a\nb"`, `"\u001b[2J"`, `"\u200e"`)
    call_slow("[{name}]")
    result = run_command(with_plan)
    expect result.exit_code == 0 and not result.stdout.bytes.has(27)
    rest = result.stdout.cut_text("{no_run} (1)\n").1 else panic("it's listed")
    expect rest.lines()[1] == "" and rest.lines()[2].starts_with("Short set")
  })
}

type SlowNames = List<TestName> where it.size <= 3

// Returns a text report up to its short set, without the warning about slow tests.
fn other_sections(report: Str) -> List<Text> {
  sections = report.split_text("\n\n").map(section => Text(section.trim()))
  sections.filter(section => not section.starts_with(no_run) and not section.starts_with("Short"))
}

test "calling tests slow changes only the short set and the warning" (
  drawn: [Draws; 3],
  slow: SlowNames,
  has_history: Bool,
) {
  later = jobs_of(drawn[2] + [:miss(:t)], true)
  with_farm(() => {
    define_designs()
    add_jobs(26, jobs_of(drawn[0], false))
    add_jobs(27, jobs_of(drawn[1], false))
    add_jobs(28, later)
    call_slow("[" + slow.map(name => "\"{name.name}\"").join(", ") + "]")

    options = if has_history { "--history 2" } else { "" }
    plain = run_command(options)
    spared = run_command("{options} --plan plan.json")
    expect spared.exit_code == plain.exit_code
    expect other_sections(spared.stdout) == other_sections(plain.stdout)
    if slow.is_empty() { expect spared == plain }

    has_run_of_u = later.any(job => job.rows().any(row => row.name is :u))
    expect spared.stdout.contains(no_run) == (slow.has(:u) and not has_run_of_u)

    plain_json = run_command("{options} --json").stdout
    spared_json = run_command("{options} --json --plan plan.json").stdout
    expect spared_json.cut_text(`"short_set":`).0 == plain_json.cut_text(`"short_set":`).0
    expect spared_json.cut_text(`"groups":`).1 == plain_json.cut_text(`"groups":`).1
  })
}
