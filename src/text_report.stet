// The report for people. Text from the servers only appears in tables, which make it safe to print.
import unicode
import ./nights { Night, Outcome }

// Returns a heading and an indented table, or nothing if there are no rows.
fn section(title: Str, rows: [List<Text>]) -> Text {
  if rows.is_empty() { return "" }
  "\n{title} ({rows.size.with_commas()})\n" + indented_table(rows)
}

fn indented_table(rows: [List<Text>], alignments: [unicode.Align] = []) -> Text {
  unicode.format_table(rows, alignments).lines().map(line => "  {line.trim_end()}\n").join("")
}

pub fn runs_section(night: Night) -> Text {
  "Night of {summary(night)}\n" + missing_sections(night)
}

fn summary(night: Night) -> Text {
  var text = "{night.date}: {night.runs.size.with_noun("run")}"
  for outcome in Outcome.all {
    count = night.runs.count(run => run.outcome == outcome)
    if count > 0 { text.add(", {count.with_commas()} {outcome.label}") }
  }

  text
}

fn missing_sections(night: Night) -> Text {
  var runs = List<List<Text>>(), models = List<List<Text>>()
  for run in night.runs {
    if not run.outcome.is_missing { continue }
    detail = if run.damage is some(reason) { ": {reason}" } else { "" }
    runs.push([run.attempt.run, run.attempt.test_name, run.outcome.label + detail])
  }

  for missing in night.missing_models { models.push([missing.model, missing.reason]) }
  section("Runs missing from {night.date}", runs)
    + section("Models missing from {night.date}", models)
}
