// The report for people. Text from the servers only appears in tables, which make it safe to print.
import unicode
import ./attempts { Attempt }
import ./causes { Cause, Fate }
import ./nights { MissingModel, Night, Outcome, Run }
import ./reports { Finding, Report }
import ./scores { Group, Percent }

const max_aligned_bytes = 300
const unconfirmed_title = "Unconfirmed while results are missing"
const chance_title = "Probably chance"

spec fn is_among(rows: [List<Text>], first: Str, second: Str) -> Bool {
  any row in rows { row.size >= 2 and row[0] == first and row[1] == second }
}

// Whether the output has a section with a row that begins with these two cells.
spec fn has_row(output: Str, first: Str, second: Str) -> Bool {
  any section(_, rows) returned text { output.contains(text) and is_among(rows, first, second) }
}

// Each has a row, under a heading that says whether it's confirmed, and if so, whether it's chance.
spec fn shows_findings(output: Str, findings: [Finding]) -> Bool {
  every finding in findings {
    any section(title, rows) returned text {
      output.contains(text)
        and is_among(rows, finding.point.name, finding.point.definition)
        and (title == unconfirmed_title) == not finding.is_confirmed
        and (title == chance_title) == (finding.is_confirmed and finding.is_chance)
    }
  }
}

spec fn shows_missing(output: Str, night: Night) -> Bool {
  shows_runs = every run in night.runs {
    run.outcome is :accepted | :failed or has_row(output, run.attempt.run, run.attempt.test_name)
  }

  shows_runs
    and every missing in night.missing_models { has_row(output, missing.model, missing.reason) }
}

spec fn shows_short_set(output: Str, chosen: [Attempt]) -> Bool {
  any section(_, rows) returned text {
    output.contains(text) and rows.size == chosen.size and every at, attempt in chosen {
      rows[at] is [test_name, seed, model, run]
        and test_name == attempt.test_name
        and model == "model {attempt.model}"
        and run == "run {attempt.run}"
        and (attempt.seed is not some(number) or seed == "seed {number}")
    }
  }
}

// Shows the scores of groups down to `depth` levels below the root.
pub fn render(report: Report, depth: Int) -> Text {
  claim shows_findings(result, report.findings)
  claim shows_missing(result, report.now)
  claim every night in report.history.nights { shows_missing(result, night) }
  claim shows_short_set(result, report.short_set)

  "Night of {summary(report.now)}\n"
    + "Compared with {summary(report.history.earlier())}\n"
    + report.history.nights[1..].map(night => "Before that, {summary(night)}\n").join("")
    + verdict(report)
    + findings_sections(report.findings, report.history.was_asked_for)
    + scores_section(report.groups, depth)
    + plan_sections(report)
    + missing_sections(report.now)
    + missing_sections_of_all(report.history.nights)
    + short_set_section(report.short_set)
}

// Returns a heading and an indented table, or nothing if there are no rows.
fn section(title: Str, rows: [List<Text>]) -> Text {
  if rows.is_empty() { return "" }
  "\n{title} ({rows.size.with_commas()})\n" + indented_table(rows)
}

fn indented_table(rows: [List<Text>], alignments: [unicode.Align] = []) -> Text {
  aligned = unicode.format_table(rows.filter(row => not is_wide(row)), alignments)
  var lines = Deque.of(aligned.lines()), text = ""
  for row in rows {
    line: Text = if is_wide(row) {
      unicode.format_table([row], alignments)
    } else {
      lines.pop_front() else panic("each row has a line")
    }

    text.add("  {line.trim_end()}\n")
  }

  text
}

// Such a row is laid out by itself, since every other row would be padded to its width.
fn is_wide(row: [Text]) -> Bool { row.any(cell => cell.size > max_aligned_bytes) }

fn summary(night: Night) -> Text {
  var text = "{night.date}: {night.runs.size.with_noun("run")}"
  for outcome in Outcome.all {
    count = night.runs.count(run => run.outcome == outcome)
    if count > 0 { text.add(", {count.with_commas()} {outcome.label}") }
  }

  text
}

fn verdict(report: Report) -> Text {
  var text = "Score {percent_text(report.groups[0].score)}"
  if report.history.scores[0] is some(before) { text.add(", was {before}%") }
  text.add(if report.findings.is_empty() { ". No new holes.\n" } else { ".\n" })
  if report.history.earlier().runs.is_empty() {
    text.add("The earlier night had no runs, so every hole looks new. Choose another by --since.\n")
  } else if not report.is_complete() {
    text.add("Some results are missing, so this may change.\n")
  }

  text
}

fn findings_sections(findings: [Finding], shows_history: Bool) -> Text {
  claim shows_findings(result, findings)

  var only = List<List<Text>>(), holes = List<List<Text>>(), dropped = List<List<Text>>()
  var still_lost = List<List<Text>>(), unconfirmed = List<List<Text>>()
  var chance = List<List<Text>>()
  for at, finding in findings {
    invariant every done in findings[..at] {
      if done.is_confirmed and done.is_chance {
        is_among(chance, done.point.name, done.point.definition)
      } else if done.is_confirmed {
        is_among(only, done.point.name, done.point.definition)
          or is_among(holes, done.point.name, done.point.definition)
          or is_among(dropped, done.point.name, done.point.definition)
          or is_among(still_lost, done.point.name, done.point.definition)
      } else {
        is_among(unconfirmed, done.point.name, done.point.definition)
      }
    }

    row = finding_row(finding, shows_history)
    if not finding.is_confirmed {
      unconfirmed.push(row)
    } else if finding.is_chance {
      chance.push(row)
    } else if finding.is_older() {
      still_lost.push(row)
    } else if finding.kind is :dropped {
      dropped.push(row)
    } else if finding.explanation.only_test is not none {
      only.push(row)
    } else {
      holes.push(row)
    }
  }

  section("New holes that lost their only test", only)
    + section(if only.is_empty() { "New holes" } else { "Other new holes" }, holes)
    + section("Reached before, and in no model now", dropped)
    + section("Still lost", still_lost)
    + section(unconfirmed_title, unconfirmed)
    + section(chance_title, chance)
}

fn finding_row(finding: Finding, shows_history: Bool) -> List<Text> {
  claim result.size >= 2 and result[0] == finding.point.name
  claim result[1] == finding.point.definition

  var row: List<Text> = [finding.point.name, finding.point.definition, likely_cause(finding)]
  if shows_history and finding.reach is some(reach) {
    row.push("reached on {reach.night_count.with_noun("night")}, last on {reach.last_night}")
  }

  if finding.is_chance and not finding.is_confirmed { row.push("probably chance") }
  row
}

fn likely_cause(finding: Finding) -> Text {
  match finding.kind {
    :lost | :dropped => finding.explanation.causes.map(cause_text).join("; ")
    :redefined => "its definition is new"
    :added => "it's a new point"
    :exemption_expired => "its exemption expired"
  }
}

fn cause_text(cause: Cause) -> Text {
  others = if cause.test_count > 1 {
    " and {(cause.test_count - 1).with_commas()} more"
  } else {
    ""
  }

  "{cause.first_test}{others} {fate_text(cause.fate)}"
}

fn fate_text(fate: Fate) -> Text {
  match fate {
    :not_scheduled => "had no run scheduled"
    :ran_on_other_models => "only ran on other models"
    :left_out(:failed) => "failed"
    :left_out(outcome) => "couldn't be counted ({outcome.label})"
    :passed_again => "passed as before, so the test or the design has probably changed"
    :passed_with_other_seeds => "passed with other seeds, so it may be chance"
  }
}

fn missing_sections_of_all(nights: [Night]) -> Text {
  claim every night in nights { shows_missing(result, night) }

  var text = ""
  for night in nights { text.add(missing_sections(night)) }
  text
}

fn missing_sections(night: Night) -> Text {
  claim shows_missing(result, night)

  runs = night.runs.filter(run => run.outcome.is_missing).map(missing_run_row)
  models = night.missing_models.map(missing_model_row)

  section("Runs missing from {night.date}", runs)
    + section("Models missing from {night.date}", models)
}

fn missing_run_row(run: Run) -> List<Text> {
  detail = if run.damage is some(reason) { ": {reason}" } else { "" }
  [run.attempt.run, run.attempt.test_name, run.outcome.label + detail]
}

fn missing_model_row(missing: MissingModel) -> List<Text> { [missing.model, missing.reason] }

fn scores_section(groups: [Group], depth: Int) -> Text {
  var rows: List<List<Text>> = [["group", "score", "reached", "holes", "exempt"]]
  for group in groups {
    if group.depth() > depth { continue }
    rows.push([
      if group.path.is_empty() { "(all)" } else { group.path },
      percent_text(group.score),
      group.reached.with_commas(),
      group.holes.with_commas(),
      group.exempt.with_commas(),
    ])
  }

  "\nScores\n" + indented_table(rows, [:left, :right, :right, :right, :right])
}

fn percent_text(score: Percent?) -> Text { score.map(percent => "{percent}%") else "-" }

fn plan_sections(report: Report) -> Text {
  var expired = List<List<Text>>(), unmatched = List<List<Text>>(), never_run = List<List<Text>>()
  for exemption in report.plan.exemptions {
    if exemption.has_expired(report.now.date) {
      expired.push([exemption.path, "until {exemption.until}", exemption.reason])
    }
  }

  for path in report.plan.unmatched_paths(report.now.catalog.points) { unmatched.push([path]) }
  for name in report.plan.unmatched_slow_tests(report.now.runs) { never_run.push([name]) }
  section("Expired exemptions", expired)
    + section("Paths in the plan that match no point", unmatched)
    + section("Slow tests that had no run", never_run)
}

fn short_set_section(chosen: [Attempt]) -> Text {
  claim shows_short_set(result, chosen)

  var rows = List<List<Text>>()
  for attempt in chosen {
    seed = attempt.seed.map(number => "seed {number}") else "no seed"
    rows.push([attempt.test_name, seed, "model {attempt.model}", "run {attempt.run}"])
  }

  section("Short set that reaches every point reached", rows)
}
