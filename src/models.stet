// Reads the coverage models that one night's runs name.
import json
import ./catalog { Catalog, Model, Numbering, defines }
import ./counts { is_json_of }
import ./nights { MissingModel }

pub spec fn are_numbers_of(numbers: [Size], model: Model, catalog: Catalog) -> Bool {
  every number, point in catalog.points { numbers.has(number) == defines(model, point) }
}

pub spec fn is_missing(id: Str, missing: [MissingModel]) -> Bool {
  any entry in missing { entry.model == id }
}

pub type Models {
  pub readonly catalog: Catalog = Catalog.new(),
  pub readonly numberings: Map<Text, Numbering> = Map(),
  pub readonly missing: List<MissingModel> = [],
}
  claim every _, numbering in @numberings { numbering.fits(@catalog) }

pub fn Models.new() -> Models {
  claim result.numberings.is_empty()

  Models {}
}

pub spec fn Models.has(self, id: Str, model: Model) -> Bool {
  @numberings.get(id) is some(numbering) and identical(numbering.model, model)
}

// Whether each id that both have stands for the same model in both.
pub spec fn Models.agree_with(self, other: Models) -> Bool {
  every id, numbering in @numberings {
    not other.numberings.has(id) or other.has(id, numbering.model)
  }
}

pub fn Models.point_numbers(self) -> Map<Text, List<Size>> {
  claim every id: Text { result.has(id) == @numberings.has(id) }
  claim every id, numbers in result {
    @numberings.get(id) is some(numbering) and are_numbers_of(numbers, numbering.model, @catalog)
  }

  Map.of_pairs(@numberings.map((id, numbering) => (id, numbering.numbers.values())))
}

// A model that's among the `known` ones needs no body.
pub fn read_models(ids: [Text], bodies: [List<u8>?], known: Models) -> Models {
  require ids.size == bodies.size
  proved require ids.all_distinct(id => id)

  claim every id in ids { result.numberings.has(id) != is_missing(id, result.missing) }
  claim result.agree_with(known)
  claim every id, numbering in result.numberings {
    known.numberings.has(id) or any at, listed in ids {
      listed == id and bodies[at] is some(body) and is_json_of(body, numbering.model)
    }
  }

  var models = Models {}
  for position, id in ids {
    invariant every name: Text {
      if ids[..position].has(name) {
        models.numberings.has(name) != is_missing(name, models.missing)
      } else {
        not models.numberings.has(name) and not is_missing(name, models.missing)
      }
    }

    if known.numberings.get(id) is some(numbering) {
      models.numberings[id] = models.catalog.add_again(numbering, known.catalog)
      continue
    }

    body = bodies[position] else {
      models.missing.push(MissingModel { model: id, reason: "it hasn't been uploaded" })
      continue
    }

    model = json.decode<Model>(body) catch e {
      models.missing.push(MissingModel { model: id, reason: "it can't be read: {e}" })
      continue
    }

    // Every such half is read as U+FFFD, so two different definitions could look the same.
    if json.has_lone_surrogate(body) {
      models.missing.push(MissingModel { model: id, reason: "it has half of a surrogate pair" })
      continue
    }

    models.numberings[id] = models.catalog.add_model(model)
  }

  models
}
