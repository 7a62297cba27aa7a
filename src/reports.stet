// Everything that the command has to say about a night, before it's put in any format.
import ./attempts { Attempt }
import ./nights { Night }
import ./plans { Plan }
import ./scores { Group }
import ./short_set

pub data Report { now: Night, plan: Plan, groups: List<Group>, short_set: List<Attempt> }

pub fn Report.new(take now: Night, take plan: Plan) -> Report {
  groups = scores.roll_up(now, plan)
  chosen = short_set.choose(now.runs, now.totals.size).map(position => now.runs[position].attempt)
  Report { now, plan, groups, short_set: chosen }
}
