// Scenes for --history, and for the losses that it takes for chance.
import json
import server/scenarios { Peers, checkpoint, run_command, write_file }
import ../fake_farm { Entry, FakeFarm }
import ../main { run_timed, with_farm }
import ./reading { expect_findings, findings_in, headings_over, lost_only_test }
import ./sample_farms { alu_model }

with scenarios
with Peers = FakeFarm {}

const fourth = "--night 2027-01-04"
const with_history = "{fourth} --history 3"

// Returns the runs of a test with no seed, with a letter for each night from the 1st of January. It
// reaches alu/carry (R), misses it (m), fails (f), has a late upload (l) or doesn't run (-).
fn runs_of(name: Str, letters: Str) -> List<Entry> {
  var entries = List<Entry>()
  for at, letter in letters.bytes {
    if letter == '-' { continue }
    entries.push(Entry {
      month: 1,
      day: at + 1,
      run: "{name}{at + 1}",
      name,
      status: if letter == 'f' { :failed } else { :passed },
      delivery: if letter == 'l' { :late } else { :complete },
      counts: if letter == 'm' { "" } else { `"alu/carry": 1` },
    })
  }

  entries
}

// The test that reaches alu/add.
fn runs_of_a(letters: Str = "RRRR") -> List<Entry> {
  runs_of("a", letters).map(entry => Entry { ..entry, counts: `"alu/add": 1` })
}

// Returns the one finding's marked kind, and then its first cause, the last night that reached it
// and how many did.
fn only_loss() -> Text {
  [loss] = findings_in(run_command("{with_history} --json")).values() else panic("there's one")
  cause = loss.causes[0]
  last_reached = loss.last_reached else panic("it's a loss")
  nights_reached = loss.nights_reached else panic("it's a loss")
  "{loss.marked_kind()}, {cause.first_test} {cause.cause}, {last_reached}, {nights_reached}"
}

// Checks the exit code, and that alu/carry has one row, under this heading.
fn expect_carry_under(heading: Str, exit_code: Int, options: Str = with_history) {
  result = run_command(options)
  expect result.exit_code == exit_code
  expect headings_over(result.stdout, "alu/carry@v1") == ["{heading} (1)"]
}

// Writes a plan that exempts alu/carry up to this day of January, and returns the options for it.
fn exempting_carry(until: Int) -> Text {
  exemption = "\"path\": \"alu/carry\", \"until\": \"2027-01-0{until}\", \"reason\": \"r\""
  write_file("plan.json", `{"exemptions": [{` + exemption + "}]}")
  "{with_history} --plan plan.json"
}

// ## The nights that are read

test "the history has each older night, and a date with no runs isn't missing anything" {
  with_farm(alu_model, runs_of_a("R-RR") + runs_of("d", "R-RR"), () => {
    result = run_command(with_history)
    expect result.exit_code == 0 and result.stdout.starts_with("""
      Night of 2027-01-04: 2 runs, 2 accepted
      Compared with 2027-01-03: 2 runs, 2 accepted
      Before that, 2027-01-02: 0 runs
      Before that, 2027-01-01: 2 runs, 2 accepted
      Score 100.00%, was 100.00%. No new holes.

      Scores
      """)
    expect json.parse(run_command("{with_history} --json").stdout).at("history").json()
      == `[{"date":"2027-01-02","accepted":0,"left_out":[],"missing_models":[]},`
        + `{"date":"2027-01-01","score":100.00,"accepted":2,"left_out":[],"missing_models":[]}]`
  })
}

test "the history ends with the earlier night, and is in the JSON only if it's asked for" {
  with_farm(alu_model, runs_of_a(), () => {
    since_second = run_command("{fourth} --since 2027-01-02 --history 30 --json").stdout
    dates = json.parse(since_second).at("history").items().map(night => night.at("date").text())
    expect dates.size == 29 and dates[0] == "2027-01-01" and dates[28] == "2026-12-04"
    expect run_command("{fourth} --history 1 --json").stdout.contains(`"history":[]`)
    expect not run_command("{fourth} --json").stdout.contains("history")
  })
}

test "an older night's missing results make the report incomplete, and aren't waited for" {
  with_farm(alu_model, runs_of_a() + runs_of("d", "lRRR"), () => {
    (result, took) = run_timed("{with_history} --wait 1h")
    expect result.exit_code == 3 and took < 30s
    expect result.stdout.contains("Runs missing from 2027-01-01 (1)\n  d1  d  late\n")

    Peers.finish()
    expect run_command(with_history).exit_code == 0

    Peers.add([Entry { month: 1, day: 2, run: "x", model: "gpu", status: :failed }])
    without_model = run_command(with_history)
    expect without_model.exit_code == 3
    expect without_model.stdout.contains("Models missing from 2027-01-02 (1)\n  gpu  ")
  })
}

test "an earlier night with no runs is still a gap when there's a history" {
  runs = runs_of_a("RR-R") + runs_of("d", "RR-R")
  with_farm(alu_model, runs, () => expect_findings(3, [], with_history))
}

test "there's no report if a call for an older night fails" {
  with_farm(alu_model, runs_of_a() + runs_of("d", "RRRR"), () => {
    Peers.override("/nights/2027-01-01/attempts", 404)
    result = run_command(with_history)
    expect result.exit_code == 4 and result.stdout == ""
    expect result.stderr.contains("the runs of 2027-01-01 from the scheduler")
  })
}

test "a history has from 1 to 30 dates" {
  with_farm(alu_model, runs_of_a(), () => {
    options = each("--history 0", "--history 31", "--since 0000-01-02 --history 3")
    result = run_command("{fourth} {options}")
    expect result.exit_code == 2 and result.stdout == ""
  })
}

test "the history is read through the cache" {
  with_farm(alu_model, runs_of_a(), () => {
    first = run_command("{with_history} --cache kept")
    since = checkpoint()
    expect run_command("{with_history} --cache kept") == first
    expect first.exit_code == 0 and since.outgoing_calls("GET /runs").is_empty()
  })
}

// ## Older losses

test "a loss is unconfirmed while a test that reached it on any night has a missing run" {
  with_farm(alu_model, runs_of_a() + runs_of("d", "Rffl") + runs_of("e", "ffRf"), () => {
    expect only_loss() == "lost?, e failed, 2027-01-03, 2"
    result = run_command(with_history)
    expect result.exit_code == 3 and result.stdout.contains("""
      Unconfirmed while results are missing (1)
        alu/carry  v1  e failed  reached on 2 nights, last on 2027-01-03

      """)
    expect_findings(1, ["alu/carry@v1 lost"], fourth)
  })
}

test "a loss that nobody mends stays in view, until it's older than the history" {
  with_farm(alu_model, runs_of_a() + runs_of("d", "Rfff"), () => {
    expect only_loss() == "lost, d failed, 2027-01-01, 1"
    expect_carry_under("Still lost", 1)
    expect_findings(0, [], "{fourth} --history 2")
    expect_findings(0, [], fourth)
    expect_findings(0, [], exempting_carry(4))
  })
}

test "an older loss takes the place of an expired exemption" {
  with_farm(alu_model, runs_of_a() + runs_of("d", "Rfff"), () => {
    expect_findings(1, ["alu/carry@v1 lost"], exempting_carry(3))
    expect_carry_under("Still lost", 1, exempting_carry(3))
  })
}

test "an older loss that takes another finding's place is unconfirmed while its test is missing" {
  with_farm(alu_model, runs_of_a() + runs_of("d", "Rffl"), () => {
    expect_findings(3, ["alu/carry@v1 lost?"], exempting_carry(3))
    expect_carry_under("Unconfirmed while results are missing", 3, exempting_carry(3))
    expect_findings(1, ["alu/carry@v1 exemption_expired"], "{fourth} --plan plan.json")
  })
}

test "an older loss has the causes of the last night that reached it" {
  with_farm(alu_model, runs_of_a() + runs_of("d", "Rfff") + runs_of("e", "mRm-"), () => {
    expect only_loss() == "lost, e not_scheduled, 2027-01-02, 2"
  })
}

test "an older loss is dropped if it's in no model now, unless it has been replaced" {
  has_dma = each(false, true)
  entries = (runs_of_a() + runs_of("d", "RRRR")).map(entry => {
    if entry.day > 1 { return entry }
    extra = if has_dma and entry.name == "d" { `, "dma/go": 1` } else { "" }
    Entry { ..entry, model: "old", counts: entry.counts + extra }
  })

  with_farm(alu_model, entries, () => {
    extra = if has_dma { `, "dma/go": "v1"` } else { "" }
    Peers.define("old", `"alu/add": "v1", "alu/carry": "v0"` + extra)
    if not has_dma { return expect_findings(0, [], with_history) }

    expect only_loss() == "dropped, d ran_on_other_models, 2027-01-01, 1"
    result = run_command(with_history)
    expect result.exit_code == 1 and result.stdout.contains("""
      Still lost (1)
        dma/go  v1  d only ran on other models  reached on 1 night, last on 2027-01-01

      """)
  })
}

// ## Chance

// Returns the runs of the test r, each with a seed of its own. It has `run_count` runs a night, and
// `reaching` says how many of them reach alu/carry on each.
fn random_runs(run_count: Int, reaching: [Int]) -> List<Entry> {
  var entries = List<Entry>()
  for at, reach_count in reaching {
    for index in 0..run_count {
      seed = u64(100 * (at + 1) + index)
      counts = if index < reach_count { `"alu/carry": 1` } else { "" }
      entries.push(Entry { month: 1, day: at + 1, run: "r{seed}", name: "r", seed, counts })
    }
  }

  entries
}

test "a rare point that its test often misses is probably chance" {
  with_farm(alu_model, runs_of_a() + random_runs(2, [0, 0, 1, 0]), () => {
    expect_carry_under("Probably chance", 5)
    expect_carry_under("Probably chance", 5, "{fourth} --history 1")
    expect_carry_under(lost_only_test, 1, fourth)
    expect json.parse(run_command("{with_history} --json").stdout).at("findings").json()
      == `[{"name":"alu/carry","definition":"v1","kind":"lost","is_confirmed":true,`
        + `"is_chance":true,"last_reached":"2027-01-03","nights_reached":1,"only_test":"r",`
        + `"causes":[{"cause":"passed_with_other_seeds","first_test":"r","test_count":1}]}]`
  })
}

test "an older loss that's chance is no finding, and takes no other's place" {
  with_farm(alu_model, runs_of_a() + random_runs(2, [0, 1, 0, 0]), () => {
    expect_findings(0, [], with_history)
    expect_carry_under("New holes", 1, exempting_carry(3))
    expect json.parse(run_command("{exempting_carry(3)} --json").stdout).at("findings").json()
      == `[{"name":"alu/carry","definition":"v1","kind":"exemption_expired","is_confirmed":true,`
        + `"is_chance":false,"causes":[]}]`
  })
}

test "a loss isn't chance if its test failed, or passed with the seed that had reached it" {
  [first, second] = random_runs(2, [0, 0, 0, 0])[6..] else panic("there are two on the 4th")
  later = each(
    [Entry { ..first, status: :failed }, Entry { ..second, status: :failed }],
    [first, Entry { ..second, seed: 300 }],
  )
  with_farm(alu_model, runs_of_a() + random_runs(2, [0, 0, 1]) + later, () => {
    expect_carry_under(lost_only_test, 1)
  })
}

test "only a miss on or before a test's last reach makes a loss chance" {
  (reaching, heading, exit_code, nights) = each(
    ([1, 1, 1, 0], lost_only_test, 1, "2027-01-03, 3"),
    ([1, 1, 0, 0], "Still lost", 1, "2027-01-02, 2"),
    ([1, 0, 1, 0], "Probably chance", 5, "2027-01-03, 2"),
  )
  with_farm(alu_model, runs_of_a() + random_runs(1, reaching), () => {
    expect_carry_under(heading, exit_code)
    expect only_loss() == "lost, r passed_with_other_seeds, {nights}"
  })
}

test "a loss isn't chance if 10 runs a night reached it, over the nights when any did" {
  (on_third, heading, exit_code) = each((8, lost_only_test, 1), (7, "Probably chance", 5))
  with_farm(alu_model, runs_of_a() + random_runs(20, [12, 0, on_third, 0]), () => {
    expect_carry_under(heading, exit_code)
  })
}

test "a loss isn't chance if any test that reached it hadn't missed it by then" {
  with_farm(alu_model, runs_of_a() + random_runs(2, [0, 0, 1, 0]) + runs_of("d", "Rmmm"), () => {
    expect_carry_under(lost_only_test, 1)
  })
}

test "a run that wasn't accepted, or whose model lacks the point, is no miss" {
  run = Entry { month: 1, day: 2, run: "x", name: "r", seed: 1 }
  other = each(
    Entry { ..run, status: :failed },
    Entry { ..run, delivery: :late },
    Entry { ..run, model: "revised" },
  )
  with_farm(alu_model, runs_of_a() + random_runs(1, [1, 1, 1, 0]) + [other], () => {
    Peers.define("revised", `"alu/carry": "v2"`)
    expect_carry_under(lost_only_test, 1)
  })
}

test "chance alone gives exit code 3 while anything is missing" {
  with_farm(alu_model, runs_of_a("lRRR") + random_runs(2, [0, 0, 1, 0]), () => {
    expect_carry_under("Probably chance", 3)
  })
}

test "older losses come before the unconfirmed findings, and chance comes last" {
  run = Entry { month: 1, day: 3, run: "", model: "dma", seed: 1 }
  var entries = runs_of_a("RRRf") + runs_of("d", "Rfff")
  for name in ["go", "stop"] {
    entries.extend([
      Entry { ..run, name, run: "{name} hit", counts: "\"dma/{name}\": 1" },
      Entry { ..run, name, run: "{name} miss", seed: 2 },
      Entry { ..run, name, day: 4, run: "{name} 3", seed: 3 },
      Entry { ..run, name, day: 4, run: "{name} 4", seed: 4 },
    ])
  }

  entries.push(Entry { ..run, name: "stop", day: 4, run: "stop 5", seed: 5, delivery: :late })
  with_farm(alu_model, entries, () => {
    Peers.define("dma", `"dma/go": "v1", "dma/stop": "v1"`)
    result = run_command(with_history)
    expect result.exit_code == 1 and result.stdout.contains("""
      New holes that lost their only test (1)
        alu/add  v1  a failed  reached on 3 nights, last on 2027-01-03

      Still lost (1)
        alu/carry  v1  d failed  reached on 1 night, last on 2027-01-01

      Unconfirmed while results are missing (1)
        dma/stop  v1  stop passed with other seeds, so it may be chance  reached on 1 night, last on 2027-01-03  probably chance

      Probably chance (1)
        dma/go  v1  go passed with other seeds, so it may be chance  reached on 1 night, last on 2027-01-03

      Scores
      """)
  })
}
