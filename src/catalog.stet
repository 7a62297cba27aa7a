// Numbers the points of a night's coverage models. Two models share a point's number exactly when
// they give it the same name and the same definition, and counts are then added by number.
import json { Json }

// A place in the hierarchy, such as cpu/alu/overflow.
pub type PointPath = Text where is_path(it), "must be names with a slash between each two"

fn is_path(text: Str) -> Bool {
  not (text.is_empty() or text.starts_with("/") or text.ends_with("/") or text.contains("//"))
}

pub data Point { name: Text, definition: Text }

// A coverage model has a definition for each name.
pub data Model { points: Map<Text, Text> }
  where points.all((name, _) => is_path(name)), "has a point whose name isn't a path"

pub Model is Json

// How often one run reached the point with this number.
pub data Hit { point: Size, count: u64 } where count > 0

pub data UnknownPoint { name: Text }

// A point's number is its position in `points`.
pub type Catalog { pub readonly points: List<Point>, numbers: Map<Point, Size> }
  claim every point, number in @numbers { number < @points.size and @points[number] == point }
  // No point has two numbers, so compatible counts do meet.
  claim every number, point in @points { @numbers.get(point) == number }

// The number of each of one model's points, by name.
pub type Numbering { pub readonly numbers: Map<Text, Size>, pub readonly model: ProofOnly<Model> }
  claim every name: Text { @numbers.has(name) == @model.points.has(name) }

pub spec fn defines(model: Model, point: Point) -> Bool {
  model.points.get(point.name) == point.definition
}

// Whether each name leads to the model's own definition of it in this catalog.
pub spec fn Numbering.fits(self, catalog: Catalog) -> Bool {
  every name, number in @numbers {
    number < catalog.points.size
      and catalog.points[number].name == name
      and defines(@model, catalog.points[number])
  }
}

pub spec fn count_in(hits: [Hit], point: Int) -> Int {
  hits.sum(hit => if hit.point == point { hit.count } else { 0 })
}

// Whether the hits give each of the model's points its count, and give any other point nothing.
pub spec fn are_counts_of(
  hits: [Hit],
  counts: Map<Text, u64>,
  model: Model,
  catalog: Catalog,
) -> Bool {
  every number, point in catalog.points {
    count_in(hits, number) == if defines(model, point) { counts.get(point.name) else 0 } else { 0 }
  }
}

pub fn Catalog.new() -> Catalog { Catalog { points: [], numbers: Map() } }

pub fn Catalog.number_of(self, point: Point) -> Size? { @numbers.get(point) }

// Whether the catalog is `before` with the model added, and the numbering is that model's.
spec fn Catalog.has_gained(self, model: Model, numbering: Numbering, before: Catalog) -> Bool {
  adds_no_other_point = every point in @points { before.points.has(point) or defines(model, point) }

  // The numbers that earlier models got keep their meaning.
  keeps_numbers = every number, point in before.points { @points.get(number) == point }

  identical(numbering.model, model)
    and numbering.fits(self)
    and adds_no_other_point
    and keeps_numbers
}

pub fn Catalog.add_model(edit self, model: Model) -> Numbering {
  claim @has_gained(model, result, old self)

  numbers = @add_points(model.points, definition => definition)
  Numbering { numbers, model: proof_only(model) }
}

// Adds a model that's already in another catalog, which is the only place that has its definitions.
pub fn Catalog.add_again(edit self, numbering: Numbering, other: Catalog) -> Numbering {
  proved require numbering.fits(other)

  claim @has_gained(numbering.model, result, old self)

  numbers = @add_points(numbering.numbers, number => other.points[number].definition)
  Numbering { numbers, model: numbering.model }
}

// Adds a point for each name, and returns their numbers.
fn Catalog.add_points<T>(
  edit self,
  by_name: Map<Text, T>,
  definition_of: fn(T) -> Text,
) -> Map<Text, Size> {
  var numbers = Map<Text, Size>()
  for name, value in by_name {
    numbers[name] = @add_point(Point { name, definition: definition_of(value) })
  }

  numbers
}

fn Catalog.add_point(edit self, point: Point) -> Size {
  if @numbers.get(point) is some(known) { return known }
  number = @points.size
  @numbers[point] = number
  @points.push(point)
  number
}

// Turns a run's counts by name into hits. A count of 0 isn't a hit.
pub fn Numbering.hits(self, counts: Map<Text, u64>) -> List<Hit> {
  claim if succeeds {
    every hit in result {
      any name, count in counts { @numbers.get(name) == hit.point and count == hit.count }
    }
  }

  claim if succeeds {
    every name, count in counts {
      count == 0 or any hit in result { @numbers.get(name) == hit.point and count == hit.count }
    }
  }

  // No count is added twice, or to another definition of its name.
  claim every catalog: Catalog {
    if succeeds and @fits(catalog) { are_counts_of(result, counts, @model, catalog) }
  }

  claim succeeds == every name, _ in counts { @model.points.has(name) }

  var hits = List<Hit>()
  hits.reserve(counts.count((_, count) => count > 0))
  for name, count in counts {
    invariant every catalog: Catalog {
      if @fits(catalog) {
        every number, point in catalog.points {
          is_added = defines(@model, point) and not _rest.has(point.name)
          count_in(hits, number) == if is_added { counts.get(point.name) else 0 } else { 0 }
        }
      }
    }

    point = @numbers.get(name) else fail UnknownPoint { name }
    if count > 0 { hits.push(Hit { point, count }) }
  }

  hits
}

spec fn are_numbers_in(numbers: [Size?], from: Catalog, to: Catalog) -> Bool {
  numbers.size == from.points.size
    and every at, point in from.points { numbers[at] == to.number_of(point) }
}

// Returns the number that each point has in another catalog.
pub fn Catalog.numbers_in(self, other: Catalog) -> List<Size?> {
  claim are_numbers_in(result, self, other)

  @points.map(point => other.number_of(point))
}

pub spec fn are_same_counts(hits: [Hit], from: Catalog, moved: [Hit], to: Catalog) -> Bool {
  every number, point in to.points {
    count_in(moved, number)
      == if from.number_of(point) is some(was) { count_in(hits, was) } else { 0 }
  }
}

pub fn renumber(hits: [Hit], new_numbers: [Size?]) -> List<Hit> {
  // Each count stays with its own point.
  claim every from: Catalog {
    every to: Catalog {
      if are_numbers_in(new_numbers, from, to) { are_same_counts(hits, from, result, to) }
    }
  }

  hits.map(hit => Hit {
    point: new_numbers[hit.point] else panic("the other catalog has the run's model too"),
    count: hit.count,
  })
}
