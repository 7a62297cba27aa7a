import json

fn model(points: Str) -> Model { json.decode<Model>(`{"points":` + points + "}") }
fn counts(text: Str) -> Map<Text, u64> { json.decode<Map<Text, u64>>(text) }

test "models share a point only if its name and its definition match" {
  var catalog = Catalog.new()
  first = catalog.add_model(model(`{"alu/add": "v1", "alu/carry": "v1"}`))
  second = catalog.add_model(model(`{"alu/carry": "v2", "alu/add": "v1"}`))
  expect catalog.points.map(point => "{point.name} {point.definition}")
    == ["alu/add v1", "alu/carry v1", "alu/carry v2"]

  both = counts(`{"alu/add": 3, "alu/carry": 4}`)
  expect first.hits(both) == [Hit { point: 0, count: 3 }, Hit { point: 1, count: 4 }]
  expect second.hits(both) == [Hit { point: 0, count: 3 }, Hit { point: 2, count: 4 }]
}

test "a count of 0 isn't a hit, and a name from another model is refused" {
  var catalog = Catalog.new()
  _ = catalog.add_model(model(`{"b": "v1"}`))
  numbering = catalog.add_model(model(`{"a": "v1"}`))
  expect numbering.hits(counts(`{"a": 0}`)).is_empty()
  expect numbering.hits(counts(`{"a": 1, "b": 1}`)) fails UnknownPoint { name: "b" }
}

test "a model can't have a name that isn't a path, or define a name twice" {
  points = each(`{"": "v"}`, `{"/a": "v"}`, `{"a/": "v"}`, `{"a//b": "v"}`, `{"a": "v", "a": "w"}`)
  expect model(points) fails json.Error { .. }
}
