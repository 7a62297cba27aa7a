// Everything that the command has to say about a night, before it's put in any format.
import ./attempts { Attempt }
import ./catalog { Point, count_in }
import ./causes { Explanation }
import ./chance { is_chance }
import ./changes { Change, Kind, happened, is_replaced, is_worse }
import ./gaps { is_unconfirmed }
import ./history {
  History, Reach, has_older_kind, is_older_loss, is_reach_of, older_losses, was_last_reached,
}
import ./nights { Night, is_reached, lacks_nothing }
import ./plans { Plan, differ_only_in_slow_tests, is_excused }
import ./scores { Group }
import ./short_set
import ./traces { Traces, model_has, run_reaches }

pub data Finding {
  point: Point,
  kind: Kind,
  is_confirmed: Bool,
  is_chance: Bool,
  reach: Reach?,  // Just for a loss.
  explanation: Explanation,
}

pub fn Finding.is_older(self) -> Bool { @reach is some(reach) and reach.age > 0 }

pub type Report {
  pub readonly history: History,
  pub readonly now: Night,
  pub readonly plan: Plan,
  pub readonly findings: List<Finding>,
  older: ProofOnly<List<Finding>>,  // Every older loss, even if it's chance.
  pub readonly groups: List<Group>,
  pub readonly short_set: List<Attempt>,
}
  claim are_older_losses_of(@older, @history, @now, @plan)
  claim are_findings_of(@findings, @older, @history, @now, @plan)
  // No point that the history reached goes quietly, except for one of these reasons.
  claim every point: Point {
    every age, night in @history.nights {
      if was_last_reached(@history.nights, point, age) and not is_reached(@now, point) {
        is_listed(point, @findings)
          or is_excused(@plan, point.name, @now.date)
          or is_replaced(night, @now, point)
          or (age > 0 and any loss in @older { loss.point == point and loss.is_chance })
      }
    }
  }
  // Nobody is sent after a loss that a run of one of its own tests could still undo.
  claim every finding in @findings {
    if finding.is_confirmed and finding.kind is :lost | :dropped {
      every night in @history.nights { has_all_results(finding.point, night, @now) }
    }
  }
  claim is_short_set_of(@short_set, @now)
  claim needs_each_run(@short_set, @now, @plan)

spec fn is_listed(point: Point, findings: [Finding]) -> Bool {
  any finding in findings { finding.point == point }
}

// Whether they're just the older losses, each once, and rightly judged.
spec fn are_older_losses_of(older: [Finding], history: History, now: Night, plan: Plan) -> Bool {
  has_all = every point: Point {
    is_older_loss(point, history.nights, now, plan) == is_listed(point, older)
  }

  are_right = every loss in older {
    has_older_kind(loss.point, loss.kind, history.nights, now, plan)
      and is_judged(loss, history, now)
  }

  has_all and are_right and older.all_distinct(loss => loss.point)
}

// Whether they're just the older losses that aren't chance and the other points that got worse,
// each once, and rightly judged.
spec fn are_findings_of(
  findings: [Finding],
  older: [Finding],
  history: History,
  now: Night,
  plan: Plan,
) -> Bool {
  has_older = every loss in older { loss.is_chance or findings.has(loss) }
  has_recent = every point: Point {
    if is_worse(history.earlier(), now, plan, point) { is_listed(point, findings) }
  }

  are_right = every finding in findings {
    is_recent = is_worse(history.earlier(), now, plan, finding.point)
      and happened(history.earlier(), now, plan, finding.point, finding.kind)
    (is_recent or (older.has(finding) and not finding.is_chance))
      and is_judged(finding, history, now)
  }

  has_older and has_recent and are_right and findings.all_distinct(finding => finding.point)
}

// Whether a loss has its nights, and it's confirmed or chance just when the rules say so.
spec fn is_judged(finding: Finding, history: History, now: Night) -> Bool {
  Finding { point, kind, explanation, .. } = finding
  has_reach = match finding.reach {
    some(reach) => kind.is_loss() and is_reach_of(reach, point, history.nights)
    none => not kind.is_loss()
  }

  has_reach
    and finding.is_confirmed == not is_unconfirmed(point, kind, history.nights, now)
    and finding.is_chance
      == (history.was_asked_for and is_chance(point, kind, explanation, history.nights))
}

// Whether each later run of a test that reached the point has a result, or is known to lack the
// point.
spec fn has_all_results(point: Point, before: Night, now: Night) -> Bool {
  every past in before.runs {
    every run in now.runs {
      run.outcome is :accepted | :failed or every row: Attempt {
        if run_reaches(before, past, point)
            and run.has_row(row)
            and row.test_name == past.attempt.test_name {
          now.models.has(row.model) and not model_has(now, row.model, point)
        }
      }
    }
  }
}

// Whether they're accepted runs, which between them reach every point whose total is above 0.
spec fn is_short_set_of(chosen: [Attempt], night: Night) -> Bool {
  are_accepted = every attempt in chosen {
    any run in night.runs { run.attempt == attempt and run.outcome is :accepted }
  }

  are_accepted and every point, total in night.totals {
    total <= 0
      or any run in night.runs { chosen.has(run.attempt) and count_in(run.hits, point) > 0 }
  }
}

// Whether each reaches a point that no other chosen run does. A slow one's point has to be one
// that only slow tests reached.
spec fn needs_each_run(chosen: [Attempt], night: Night, plan: Plan) -> Bool {
  every attempt in chosen {
    any run in night.runs {
      run.attempt == attempt and any hit in run.hits {
        every other in night.runs {
          if other.attempt != attempt and short_set.reaches(other.hits, hit.point) {
            not chosen.has(other.attempt)
              and (not plan.slow_tests.has(attempt.test_name)
                or plan.slow_tests.has(other.attempt.test_name))
          }
        }
      }
    }
  }
}

pub fn Report.new(take history: History, take now: Night, take plan: Plan) -> Report {
  claim identical(result.history, old history) and identical(result.now, old now)
  claim identical(result.plan, old plan)

  // The history has no part in the later night's scores or short set.
  claim result.groups == scores.roll_up(old now, old plan)
  claim result.short_set == short_set_of(old now, old plan)

  claim result.findings
    == findings_of(judge_older(old history, old now, old plan), old history, old now, old plan)

  older = judge_older(history, now, plan)
  findings = findings_of(older, history, now, plan)
  prove every finding in findings {
    if finding.is_confirmed and finding.kind is :lost | :dropped {
      every night in history.nights { has_all_results(finding.point, night, now) }
    }
  } by {
    confirmed_has_all_results(finding.point, finding.kind, history.nights, now)
  }

  groups = scores.roll_up(now, plan)
  chosen = short_set_of(now, plan)
  Report { history, now, plan, findings, older: proof_only(older), groups, short_set: chosen }
}

// Calling a test slow changes no score and no finding, and so no exit code.
pub proof fn slow_tests_are_ignored(history: History, now: Night, plan: Plan, other: Plan) {
  require differ_only_in_slow_tests(plan, other)

  claim scores.roll_up(now, plan) == scores.roll_up(now, other)
  claim findings_of(judge_older(history, now, plan), history, now, plan)
    == findings_of(judge_older(history, now, other), history, now, other)
}

proof fn confirmed_has_all_results(point: Point, kind: Kind, past: [Night], now: Night) {
  claim if kind is :lost | :dropped and not is_unconfirmed(point, kind, past, now) {
    every night in past { has_all_results(point, night, now) }
  }
}

fn short_set_of(night: Night, plan: Plan) -> List<Attempt> {
  claim is_short_set_of(result, night)
  claim needs_each_run(result, night, plan)

  positions = short_set.choose(night.runs, night.totals.size, plan.slow_tests)
  positions.map(position => night.runs[position].attempt)
}

fn judge_older(history: History, now: Night, plan: Plan) -> List<Finding> {
  claim are_older_losses_of(result, history, now, plan)

  judge(older_losses(history.nights, now, plan), history, now)
}

fn findings_of(older: [Finding], history: History, now: Night, plan: Plan) -> List<Finding> {
  proved require are_older_losses_of(older, history, now, plan)

  claim are_findings_of(result, older, history, now, plan)

  recent = judge(changes.compare(history.earlier(), now, plan), history, now)
  combine(recent, older.filter(loss => not loss.is_chance))
}

// An older loss takes the place of any other finding about its point.
fn combine(take recent: List<Finding>, take older: List<Finding>) -> List<Finding> {
  proved require recent.all_distinct(finding => finding.point)
  proved require older.all_distinct(finding => finding.point)

  claim every finding in result { (old recent).has(finding) or (old older).has(finding) }
  claim every finding in old older { result.has(finding) }
  claim every finding in old recent { is_listed(finding.point, result) }
  claim result.all_distinct(finding => finding.point)

  taken = Set.of(older.map(finding => finding.point))
  recent.retain(finding => not taken.has(finding.point))
  recent.append(older)
  recent.sort_by(finding => (finding.point.name[..], finding.point.definition[..]))
  recent
}

fn judge(found: [Change], history: History, now: Night) -> List<Finding> {
  proved require found.all_distinct(change => change.point)
  proved require every change in found {
    if change.kind.is_loss() {
      any night in history.nights { is_reached(night, change.point) }
    }
  }

  claim result.size == found.size and every at, change in found {
    result[at].point == change.point and result[at].kind == change.kind
  }

  claim every finding in result { is_judged(finding, history, now) }

  if found.is_empty() { return [] }
  past = history.nights
  traces = Traces.of(found.map(change => change.point), past, now)
  reaches =
    found.map(change => if change.kind.is_loss() { Reach.of(change.point, past) } else { none })
  explanations = causes.explain(traces, reaches.map(reach => reach?.age else 0), past, now)
  are_confirmed = gaps.confirm(found, traces, past, now)
  are_chance = if history.was_asked_for {
    chance.guess(found, explanations, traces, past)
  } else {
    List.filled(found.size, false)
  }

  List.filled_by(found.size, at => Finding {
    point: found[at].point,
    kind: found[at].kind,
    is_confirmed: are_confirmed[at],
    is_chance: are_chance[at],
    reach: reaches[at],
    explanation: explanations[at],
  })
}

pub spec fn has_gap(history: History, now: Night) -> Bool {
  history.earlier().runs.is_empty()
    or not lacks_nothing(now)
    or any night in history.nights { not lacks_nothing(night) }
}

// A gap in a past night matters too, since it can hide a loss.
pub fn Report.is_complete(self) -> Bool {
  claim result == not has_gap(@history, @now)

  not @history.earlier().runs.is_empty()
    and @history.nights.all(night => night.is_complete())
    and @now.is_complete()
}
