// Numbers the points of a night's coverage models. Two models share a point's number exactly when
// they give it the same name and the same definition, and counts are then added by number.
import json { Json }

// A place in the hierarchy, such as cpu/alu/overflow.
pub type PointPath = Text where is_path(it), "must be names with a slash between each two"

fn is_path(text: Str) -> Bool {
  not (text.is_empty() or text.starts_with("/") or text.ends_with("/") or text.contains("//"))
}

pub data Point { name: Text, definition: Text }

// A coverage model has a definition for each name.
pub data Model { points: Map<Text, Text> }
  where points.all((name, _) => is_path(name)), "has a point whose name isn't a path"

pub Model is Json

// How often one run reached the point with this number.
pub data Hit { point: Size, count: u64 } where count > 0

pub data UnknownPoint { name: Text }

// A point's number is its position in `points`.
pub type Catalog { pub readonly points: List<Point>, numbers: Map<Point, Size> }
  claim every point, number in @numbers { number < @points.size and @points[number] == point }
  // No point has two numbers, so compatible counts do meet.
  claim every number, point in @points { @numbers.get(point) == number }

// The number of each of one model's points, by name.
pub data Numbering { numbers: Map<Text, Size> }

pub fn Catalog.new() -> Catalog { Catalog { points: [], numbers: Map() } }

pub fn Catalog.number_of(self, point: Point) -> Size? { @numbers.get(point) }

pub fn Catalog.add_model(edit self, model: Model) -> Numbering {
  // Each name leads to this model's own definition of it.
  claim every name, number in result.numbers {
    number < @points.size
      and @points[number].name == name
      and model.points.get(name) == @points[number].definition
  }

  claim every name, _ in model.points { result.numbers.has(name) }

  // The numbers that earlier models got keep their meaning.
  claim every number, point in old @points { @points.get(number) == point }

  var numbers = Map<Text, Size>()
  for name, definition in model.points { numbers[name] = @add_point(Point { name, definition }) }
  Numbering { numbers }
}

fn Catalog.add_point(edit self, point: Point) -> Size {
  if @numbers.get(point) is some(known) { return known }
  number = @points.size
  @numbers[point] = number
  @points.push(point)
  number
}

// Turns a run's counts by name into hits. A count of 0 isn't a hit.
pub fn Numbering.hits(self, counts: Map<Text, u64>) -> List<Hit> {
  claim if succeeds {
    every hit in result {
      any name, count in counts { @numbers.get(name) == hit.point and count == hit.count }
    }
  }

  claim if succeeds {
    every name, count in counts {
      count == 0 or any hit in result { @numbers.get(name) == hit.point and count == hit.count }
    }
  }

  var hits = List<Hit>()
  hits.reserve(counts.count((_, count) => count > 0))
  for name, count in counts {
    point = @numbers.get(name) else fail UnknownPoint { name }
    if count > 0 { hits.push(Hit { point, count }) }
  }

  hits
}
