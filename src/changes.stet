// Finds the points that are worse off than they were on an earlier night.
import ./catalog { Point }
import ./nights { Night }
import ./plans { Plan }

pub type Kind =
  | lost               // It was reached, and is now a hole.
  | dropped            // It was reached, and no model has it now.
  | redefined          // It's a hole with a known name and a new definition.
  | added              // It's a hole with a new name.
  | exemption_expired  // It was exempt, and is now a hole.

pub data Change { point: Point, kind: Kind }

spec fn is_reached(night: Night, point: Point) -> Bool {
  night.total(point) is some(total) and total > 0
}

spec fn is_replaced(before: Night, now: Night, point: Point) -> Bool {
  now.total(point) is none
    and any other in now.catalog.points { other.name == point.name and before.total(other) is none }
}

spec fn is_listed(found: [Change], point: Point) -> Bool {
  any change in found { change.point == point }
}

pub fn compare(before: Night, now: Night, plan: Plan) -> List<Change> {
  // No loss goes unreported.
  claim every point in before.catalog.points {
    if is_reached(before, point) and not is_reached(now, point) {
      plan.is_exempt(point.name, now.date)
        or is_replaced(before, now, point)
        or is_listed(result, point)
    }
  }

  // Nobody is sent after a point that was reached or is exempt.
  claim every change in result {
    not is_reached(now, change.point) and not plan.is_exempt(change.point.name, now.date)
  }

  var found = new_holes(before, now, plan) + dropped_points(before, now)
  found.retain(change => not plan.is_exempt(change.point.name, now.date))
  found
}

fn new_holes(before: Night, now: Night, plan: Plan) -> List<Change> {
  claim every number, point in now.catalog.points {
    if is_reached(before, point) and now.totals[number] <= 0 { is_listed(result, point) }
  }

  claim every change in result { not is_reached(now, change.point) }

  old_names = Set.of(before.catalog.points.map(point => point.name))
  var found = List<Change>()
  for number, point in now.catalog.points {
    if now.totals[number] > 0 { continue }
    kind: Kind = match before.total(point) {
      none => if old_names.has(point.name) { :redefined } else { :added }
      some(total) if total > 0 => :lost
      some(_) if plan.is_exempt(point.name, before.date) => :exemption_expired
      some(_) => continue
    }

    found.push(Change { point, kind })
  }

  found
}

// A point that a new definition has replaced is left out, since it's judged by that one.
fn dropped_points(before: Night, now: Night) -> List<Change> {
  claim every number, point in before.catalog.points {
    if before.totals[number] > 0 and now.total(point) is none {
      is_replaced(before, now, point) or is_listed(result, point)
    }
  }

  claim every change in result { not is_reached(now, change.point) }

  new_points = now.catalog.points.filter(point => before.total(point) is none)
  newly_defined = Set.of(new_points.map(point => point.name))
  var found = List<Change>()
  for number, point in before.catalog.points {
    if before.totals[number] > 0
        and now.total(point) is none
        and not newly_defined.has(point.name) {
      found.push(Change { point, kind: :dropped })
    }
  }

  found
}
