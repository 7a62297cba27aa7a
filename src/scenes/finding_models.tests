// Compares the command's findings with plain models of their rules, on generated farms.
import json
import server/scenarios { Peers, run_command, write_file }
import ../fake_farm { FakeFarm }
import ../main { with_farm }
import ./generated_farms { Draws, Job, TestName, add_jobs, define_designs, jobs_of }
import ./reading { Finding, findings_in, headings_over }

with scenarios
with Peers = FakeFarm {}

// ## Which findings are confirmed

type Jobs = List<Job> where 1 <= it.size <= 4

fn is_unconfirmed_in_model(point: Str, kind: Str, earlier: [Job], later: [Job]) -> Bool {
  missing = later.filter(job => job.is_missing())
  reached_it = earlier.filter(job => {
    job.is_accepted() and not job.is_idle and job.row.design.has(point)
  })

  could_be_reached = missing.flat_map(job => job.rows()).any(row => {
    was_read = row.design is not :unknown and later.any(job => job.row.design == row.design)
    reached_it.any(past => past.row.name == row.name) and (row.design.has(point) or not was_read)
  })

  match kind {
    "lost" => could_be_reached
    "dropped" => could_be_reached or missing.any(job => job.row.design is :unknown)
    "added" | "redefined" => earlier.any(job => job.row.design is :unknown)
    else => panic("there's no plan")
  }
}

test "each finding is listed once, and is confirmed unless a missing result could explain it" (
  earlier: Jobs,
  later: Jobs,
) {
  with_farm(() => {
    define_designs()
    add_jobs(27, earlier)
    add_jobs(28, later)
    as_json = run_command("--json")
    as_text = run_command("")
    report = json.parse(as_json.stdout)
    expect report.at("since").at("accepted").int() == earlier.count(job => job.is_accepted())
    expect report.at("night").at("accepted").int() == later.count(job => job.is_accepted())

    findings = findings_in(as_json)
    if findings.is_empty() { return }
    expect as_json.exit_code
      == if findings.any((_, finding) => finding.is_confirmed) { 1 } else { 3 }
    expect as_text.exit_code == as_json.exit_code
    for point, finding in findings {
      expect finding.is_confirmed != is_unconfirmed_in_model(point, finding.kind, earlier, later)
      expect headings_over(as_text.stdout, point)
          .map(heading => { heading.starts_with("Unconfirmed while results are missing") })
        == [not finding.is_confirmed]
    }
  })
}

// ## Findings with a history

type ExemptNights = Int where 0 <= it <= 4

// `past` has the oldest night first. Its nights are too small for 10 runs to reach a point.
fn is_chance_in_model(point: Str, finding: Finding, past: [List<Job>]) -> Bool {
  each_has_missed = TestName.all.all(name => {
    last = past.find_last_where(
      jobs => jobs.any(job => job.row.name == name and job.reaches(point))
    ) else return true
    past[..last + 1].any(jobs => {
      jobs.any(job => job.row.name == name and job.could_reach(point) and job.is_idle)
    })
  })

  finding.kind == "lost"
    and each_has_missed
    and finding.causes.all(cause => cause.cause == "passed_with_other_seeds")
}

// `since` has what the command finds with no history, when --since names each of the past nights.
fn finding_in_model(
  point: Str,
  since: [Map<Text, Finding>],
  past: [List<Job>],
  later: [Job],
) -> Finding? {
  if past.find_last_where(jobs => jobs.any(job => job.reaches(point))) is some(last)
      and since[last].get(point) is some(plain) {
    is_chance = is_chance_in_model(point, plain, past)
    if last == 2 or not is_chance {
      all_past = past.flat_map(jobs => jobs)
      return Finding {
        ..plain,
        is_confirmed: not is_unconfirmed_in_model(point, plain.kind, all_past, later),
        is_chance,
        last_reached: "2027-02-{25 + last}",
        nights_reached: past.count(jobs => jobs.any(job => job.reaches(point))),
      }
    }
  }

  since[2].get(point).map(plain => Finding { ..plain, is_chance: false })
}

fn heading_in_model(finding: Finding) -> Str {
  if not finding.is_confirmed { return "Unconfirmed" }
  if finding.is_chance == true { return "Probably chance" }
  if finding.last_reached is some(date) and date != "2027-02-27" { return "Still lost" }
  if finding.kind == "dropped" { "Reached before" } else { "ew holes" }
}

test "findings with a history match a plain model, and the later night's numbers don't change" (
  drawn_past: [Draws; 3],
  drawn_later: Draws,
  exempt_nights: ExemptNights,
) {
  past = drawn_past.map(draws => jobs_of(draws, false))
  later = jobs_of(drawn_later + [:miss(:t)], true)
  with_farm(() => {
    define_designs()
    for at, jobs in past + [later] { add_jobs(25 + at, jobs) }
    until = "2027-02-{24 + exempt_nights}"
    write_file(
      "plan.json",
      `{"exemptions": [{"path": "x", "reason": "r", "until": "` + until + `"}]}`,
    )

    plain = [25, 26, 27].map(day => run_command("--plan plan.json --json --since 2027-02-{day}"))
    plain_reports = plain.map(result => json.parse(result.stdout))
    as_json = run_command("--plan plan.json --history 3 --json")
    as_text = run_command("--plan plan.json --history 3")
    report = json.parse(as_json.stdout)
    for part in ["night", "since", "points", "groups", "short_set"] {
      expect report.at(part).json() == plain_reports[2].at(part).json()
    }

    for age in 1..3 {
      expect report.at("history").item(age - 1).json() == plain_reports[2 - age].at("since").json()
    }

    since = plain.map(result => findings_in(result))
    var expected = Map<Text, Finding>()
    for point in ["x@v1", "x@v2", "y@v1", "z@v1"] {
      finding = finding_in_model(point, since, past, later) else continue
      expected[point] = finding
      expect headings_over(as_text.stdout, point)
          .map(heading => heading.contains(heading_in_model(finding)))
        == [true]
    }

    expect findings_in(as_json) == expected

    has_gap = past[2].is_empty() or (past + [later]).any(jobs => {
      jobs.any(job => job.is_missing() or job.row.design is :unknown)
    })

    has_loss = expected.any((_, finding) => finding.is_confirmed and finding.is_chance == false)
    expect as_text.exit_code == as_json.exit_code
    expect as_json.exit_code
      == if has_loss { 1 } else if has_gap { 3 } else if expected.is_empty() { 0 } else { 5 }
  })
}
