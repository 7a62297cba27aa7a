// The report for other programs. It also has every point's merged count.
import json { Json }
import time
import ./attempts { Attempt }
import ./causes { Fate }
import ./changes { Kind }
import ./history { History }
import ./nights { MissingModel, Night, Outcome }
import ./reports { Finding, Report, has_gap }
import ./scores { Group, Percent, State }

data Document {
  is_complete: Bool,
  night: NightEntry,
  since: NightEntry,
  history: List<NightEntry>?,
  findings: List<FindingEntry>,
  short_set: List<Attempt>,
  groups: List<Group>,
  points: List<PointEntry>,
}

Document is Json

data NightEntry {
  date: time.Date,
  score: Percent?,
  accepted: Int,
  left_out: List<LeftOutEntry>,
  missing_models: List<MissingModel>,
}

data LeftOutEntry { run: Text, outcome: Outcome, damage: Text? }

data FindingEntry {
  name: Text,
  definition: Text,
  kind: Kind,
  is_confirmed: Bool,
  is_chance: Bool?,
  last_reached: time.Date?,
  nights_reached: Int?,
  only_test: Text?,
  causes: List<CauseEntry>,
}

data CauseEntry { cause: Text, first_test: Text, test_count: Int }
data PointEntry { name: Text, definition: Text, count: i128, state: State }

spec fn describes(entry: NightEntry, night: Night) -> Bool {
  has_runs_left_out = every run in night.runs {
    run.outcome is :accepted
      or any left in entry.left_out { left.run == run.attempt.run and left.outcome == run.outcome }
  }

  entry.date == night.date
    and entry.accepted == night.runs.count(run => run.outcome is :accepted)
    and has_runs_left_out
    and entry.missing_models == night.missing_models
}

spec fn has_history(entry: FindingEntry, finding: Finding) -> Bool {
  entry.is_chance == finding.is_chance and match finding.reach {
    some(reach) =>
      entry.last_reached == reach.last_night and entry.nights_reached == reach.night_count
    none => entry.last_reached is none and entry.nights_reached is none
  }
}

spec fn has_no_history(entry: FindingEntry) -> Bool {
  entry.is_chance is none and entry.last_reached is none and entry.nights_reached is none
}

pub fn render(report: Report) -> Text {
  claim json.means(result, document_of(report))

  json.encode(document_of(report)) + "\n"
}

fn document_of(report: Report) -> Document {
  claim result.findings.size == report.findings.size and every at, finding in report.findings {
    entry = result.findings[at]
    entry.name == finding.point.name
      and entry.definition == finding.point.definition
      and entry.kind == finding.kind
      and entry.is_confirmed == finding.is_confirmed
      and if report.history.was_asked_for {
        has_history(entry, finding)
      } else {
        has_no_history(entry)
      }
  }

  claim result.short_set == report.short_set

  // Each count is beside its own point.
  claim result.points.size == report.now.catalog.points.size
    and every at, point in report.now.catalog.points {
      entry = result.points[at]
      entry.name == point.name
        and entry.definition == point.definition
        and entry.count == report.now.totals[at]
    }

  // Whatever is missing is named.
  claim describes(result.night, report.now) and describes(result.since, report.history.earlier())
  claim (result.history is not none) == report.history.was_asked_for
  claim if result.history is some(entries) {
    entries.size == report.history.nights.size - 1
      and every at, entry in entries { describes(entry, report.history.nights[at + 1]) }
  }

  claim result.is_complete == not has_gap(report.history, report.now)

  Document {
    is_complete: report.is_complete(),
    night: night_entry(report.now, report.groups[0].score),
    since: night_entry(report.history.earlier(), report.history.scores[0]),
    history: older_entries(report.history),
    findings: report.findings.map(finding => finding_entry(finding, report.history.was_asked_for)),
    short_set: report.short_set,
    groups: report.groups,
    points: List.filled_by(report.now.totals.size, number => point_entry(report, number)),
  }
}

fn older_entries(history: History) -> List<NightEntry>? {
  if not history.was_asked_for { return none }
  List.filled_by(history.nights.size - 1, at => {
    night_entry(history.nights[at + 1], history.scores[at + 1])
  })
}

fn night_entry(night: Night, score: Percent?) -> NightEntry {
  claim describes(result, night)

  left_out = night.runs.filter(run => run.outcome is not :accepted).map(run => {
    LeftOutEntry { run: run.attempt.run, outcome: run.outcome, damage: run.damage }
  })

  accepted = night.runs.size - left_out.size
  NightEntry { date: night.date, score, accepted, left_out, missing_models: night.missing_models }
}

fn finding_entry(finding: Finding, shows_history: Bool) -> FindingEntry {
  reach = if shows_history { finding.reach } else { none }
  FindingEntry {
    name: finding.point.name,
    definition: finding.point.definition,
    kind: finding.kind,
    is_confirmed: finding.is_confirmed,
    is_chance: if shows_history { finding.is_chance } else { none },
    last_reached: reach?.last_night,
    nights_reached: reach?.night_count,
    only_test: finding.explanation.only_test,
    causes: finding.explanation.causes.map(cause => CauseEntry {
      cause: fate_name(cause.fate),
      first_test: cause.first_test,
      test_count: cause.test_count,
    }),
  }
}

fn fate_name(fate: Fate) -> Str {
  match fate {
    :not_scheduled => "not_scheduled"
    :ran_on_other_models => "ran_on_other_models"
    :left_out(outcome) => outcome.name
    :passed_again => "passed_again"
    :passed_with_other_seeds => "passed_with_other_seeds"
  }
}

fn point_entry(report: Report, number: Size) -> PointEntry {
  point = report.now.catalog.points[number]
  PointEntry {
    name: point.name,
    definition: point.definition,
    count: report.now.totals[number],
    state: scores.state_of(report.now, report.plan, number),
  }
}
