// Reads what the command printed. A point is written as its name and its definition, as in p@v1.
import json { Json }
import server/scenarios { CommandResult, run_command }

// ## The JSON report

pub data Finding {
  name: Text,
  definition: Text,
  kind: Text,
  is_confirmed: Bool,
  is_chance: Bool? = none,
  last_reached: Text? = none,
  nights_reached: Int? = none,
  only_test: Text? = none,
  causes: List<Cause>,
}

pub data Cause { cause: Text, first_test: Text, test_count: Int }

Finding is Json

// Its kind, with a question mark if it's unconfirmed.
pub fn Finding.marked_kind(self) -> Text {
  @kind + if @is_confirmed { "" } else { "?" }
}

// Returns the findings by point, in the report's order.
pub fn findings_in(result: CommandResult) -> Map<Text, Finding> {
  printed = Text(json.parse(result.stdout).at("findings").json())
  findings = json.decode<List<Finding>>(printed)
  by_point = Map.of(findings, finding => ("{finding.name}@{finding.definition}", finding))

  // No point is listed twice, and no field is null or unknown.
  expect json.encode(by_point.values()) == printed
  by_point
}

// Runs the command. Each of the `findings` is a point and its marked kind.
pub fn expect_findings(exit_code: Int, findings: [Text], options: Str = "") {
  result = run_command("--json {options}")
  expect result.exit_code == exit_code
  expect findings == findings_in(result).map((point, finding) => "{point} {finding.marked_kind()}")
}

// Returns the merged counts by point, in the report's order.
pub fn counts_in(result: CommandResult) -> Map<Text, Int> {
  var counts = Map<Text, Int>()
  for entry in json.parse(result.stdout).at("points").items() {
    point = "{entry.at("name").text()}@{entry.at("definition").text()}"
    digits = entry.at("count").text()
    count = digits.to_int() else panic("it's a number")
    expect not counts.has(point) and digits == "{count}"
    counts[point] = count
  }

  counts
}

// ## The text report

pub const lost_only_test = "New holes that lost their only test"

// Returns the heading of each section of the text report, once for each row that it has for a
// point.
pub fn headings_over(report: Str, point: Str) -> List<Text> {
  var headings = List<Text>(), heading = ""
  for line in report.lines() {
    if not line.starts_with(" ") { heading = line }
    if line.starts_with("  {point.replace("@", "  ")}  ") { headings.push(heading) }
  }

  headings
}

// Returns the group and the score of each row under "Scores".
pub fn score_rows(report: Str) -> List<Text> {
  section = report.cut_text("\nScores\n").1 else panic("every report has scores")
  section.cut_text("\n\n").0.lines()[1..].map(row => row.words().list()[..2].join(" "))
}

pub fn expect_no_report(result: CommandResult, reason: Str) {
  expect result.exit_code == 4 and result.stdout == "" and result.stderr.contains(reason)
}
