// Everything that the command has to say about a night, before it's put in any format.
import ./attempts { Attempt }
import ./catalog { Point }
import ./causes { Explanation }
import ./changes { Kind }
import ./nights { Night }
import ./plans { Plan }
import ./scores { Group, Percent }
import ./short_set

pub data Finding { point: Point, kind: Kind, explanation: Explanation }

pub data Report {
  before: Night,
  now: Night,
  plan: Plan,
  findings: List<Finding>,
  score_before: Percent?,
  groups: List<Group>,
  short_set: List<Attempt>,
}

pub fn Report.new(take before: Night, take now: Night, take plan: Plan) -> Report {
  findings = findings_of(before, now, plan)
  score_before = scores.roll_up(before, plan)[0].score
  groups = scores.roll_up(now, plan)
  chosen = short_set.choose(now.runs, now.totals.size).map(position => now.runs[position].attempt)
  Report { before, now, plan, findings, score_before, groups, short_set: chosen }
}

fn findings_of(before: Night, now: Night, plan: Plan) -> List<Finding> {
  found = changes.compare(before, now, plan)
    .sorted_by(change => (change.point.name[..], change.point.definition[..]))
  explanations = causes.explain(found.map(change => change.point), before, now)
  List.filled_by(found.size, at => {
    Finding { point: found[at].point, kind: found[at].kind, explanation: explanations[at] }
  })
}

// A gap in the earlier night matters too, since it can hide a loss.
pub fn Report.is_complete(self) -> Bool {
  not @before.runs.is_empty() and @before.is_complete() and @now.is_complete()
}
