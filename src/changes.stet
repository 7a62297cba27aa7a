// Finds the points that are worse off than they were on an earlier night.
import ./catalog { Point }
import ./nights { Night, is_reached }
import ./plans { Plan, is_excused }

pub type Kind =
  | lost               // It was reached, and is now a hole.
  | dropped            // It was reached, and no model has it now.
  | redefined          // It's a hole with a known name and a new definition.
  | added              // It's a hole with a new name.
  | exemption_expired  // It was exempt, and is now a hole.

pub fn Kind.is_loss(self) -> Bool { self is :lost | :dropped }

pub data Change { point: Point, kind: Kind }

pub spec fn is_defined(night: Night, point: Point) -> Bool { night.total(point) is not none }

spec fn has_name(night: Night, name: Str) -> Bool {
  any point in night.catalog.points { point.name == name }
}

spec fn is_hole(night: Night, plan: Plan, point: Point) -> Bool {
  is_defined(night, point)
    and not is_reached(night, point)
    and not is_excused(plan, point.name, night.date)
}

// How many of the name's definitions are in `night` and not in `other`.
spec fn count_only_in(night: Night, other: Night, name: Str) -> Int {
  night.catalog.points.count(point => point.name == name and other.total(point) is none)
}

// At least as many definitions of its name have arrived as have gone, reached or not.
pub spec fn is_replaced(before: Night, now: Night, point: Point) -> Bool {
  now.total(point) is none
    and count_only_in(now, before, point.name) >= count_only_in(before, now, point.name)
}

spec fn is_dropped(before: Night, now: Night, point: Point) -> Bool {
  is_reached(before, point) and not is_defined(now, point) and not is_replaced(before, now, point)
}

spec fn is_listed(found: [Change], point: Point) -> Bool {
  any change in found { change.point == point }
}

// Whether this is what happened to the point, leaving aside the later night's exemptions.
pub spec fn happened(before: Night, now: Night, plan: Plan, point: Point, kind: Kind) -> Bool {
  is_unreached = is_defined(now, point) and not is_reached(now, point)
  match kind {
    :lost => is_unreached and is_reached(before, point)
    :dropped => is_dropped(before, now, point)
    :redefined => is_unreached and not is_defined(before, point) and has_name(before, point.name)
    :added => is_unreached and not has_name(before, point.name)
    :exemption_expired => is_unreached
      and is_defined(before, point)
      and not is_reached(before, point)
      and is_excused(plan, point.name, before.date)
  }
}

// Whether the point is a new hole, or has been lost with no exemption or new definition to excuse
// it.
pub spec fn is_worse(before: Night, now: Night, plan: Plan, point: Point) -> Bool {
  is_new_hole = is_hole(now, plan, point) and not is_hole(before, plan, point)
  is_loss = is_reached(before, point)
    and not is_reached(now, point)
    and not is_excused(plan, point.name, now.date)
    and not is_replaced(before, now, point)
  is_new_hole or is_loss
}

pub fn compare(before: Night, now: Night, plan: Plan) -> List<Change> {
  // Every new hole and every loss is listed, and nothing else is.
  claim every point: Point {
    is_listed(result, point) == is_worse(before, now, plan, point)
  }

  // Each is listed once, with the right kind.
  claim every change in result { happened(before, now, plan, change.point, change.kind) }
  claim result.all_distinct(change => change.point)

  var found = new_holes(before, now, plan) + dropped_points(before, now)
  found.retain(change => not plan.is_exempt(change.point.name, now.date))
  found
}

fn new_holes(before: Night, now: Night, plan: Plan) -> List<Change> {
  claim every number, point in now.catalog.points {
    if now.totals[number] <= 0 and not is_hole(before, plan, point) { is_listed(result, point) }
  }

  claim every change in result {
    change.kind is not :dropped and happened(before, now, plan, change.point, change.kind)
  }

  claim result.all_distinct(change => change.point)

  old_names = Set.of(before.catalog.points.map(point => point.name))
  var found = List<Change>()
  for number, point in now.catalog.points {
    // What's been found comes earlier in the catalog, so no point is found twice.
    invariant found.all_distinct(change => change.point) and every change in found {
      now.catalog.number_of(change.point) is some(earlier) and earlier < number
    }

    if now.totals[number] > 0 { continue }
    kind: Kind = match before.total(point) {
      none => if old_names.has(point.name) { :redefined } else { :added }
      some(total) if total > 0 => :lost
      some(_) if plan.is_exempt(point.name, before.date) => :exemption_expired
      some(_) => continue
    }

    found.push(Change { point, kind })
  }

  found
}

// A point that new definitions have replaced is left out, since it's judged by those.
fn dropped_points(before: Night, now: Night) -> List<Change> {
  claim every number, point in before.catalog.points {
    if before.totals[number] > 0 and now.total(point) is none {
      is_replaced(before, now, point) or is_listed(result, point)
    }
  }

  claim every change in result {
    change.kind is :dropped and is_dropped(before, now, change.point)
  }

  claim result.all_distinct(change => change.point)

  arrived = counts_only_in(now, before)
  gone = counts_only_in(before, now)
  var found = List<Change>()
  for number, point in before.catalog.points {
    if before.totals[number] > 0
        and now.total(point) is none
        and (arrived.get(point.name) else 0) < (gone.get(point.name) else 0) {
      found.push(Change { point, kind: :dropped })
    }
  }

  found
}

// Counts, by name, the definitions that are in `night` and not in `other`.
fn counts_only_in(night: Night, other: Night) -> Map<Text, Int> {
  claim every name: Text {
    (result.get(name) else 0) == count_only_in(night, other, name)
  }

  var counts = Map<Text, Int>()
  for point in night.catalog.points {
    if other.total(point) is none { counts.increment(point.name) }
  }

  counts
}
