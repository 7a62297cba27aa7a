// Reads the body of one upload.
import codec
import json
import sha256
import ./catalog { Catalog, Hit, Model, Numbering, are_counts_of, are_same_counts }
import ./farm { Checksum }
import ./nights { Download }

// What each run uploads. It names its model, so that it can't be read by another's definitions.
data Counts { model: Text, counts: Map<Text, u64> }

Counts is json.Json

pub spec fn is_json_of<T: json.Json + Owned>(body: [u8], value: T) -> Bool {
  is_utf8(json.unmarked(body)) and json.means(json.unmarked(body), value)
}

pub spec fn has_checksum(body: [u8], checksum: Checksum) -> Bool {
  codec.hex_of(sha256.sha256_of(body)) == checksum
}

// Whether the hits are the counts in a body with this checksum, read by the model that it names.
pub spec fn come_from(
  hits: [Hit],
  checksum: Checksum,
  id: Str,
  model: Model,
  catalog: Catalog,
) -> Bool {
  any body: List<u8> {
    has_checksum(body, checksum) and are_in(hits, body, id, model, catalog)
  }
}

spec fn are_in(hits: [Hit], body: [u8], id: Str, model: Model, catalog: Catalog) -> Bool {
  any uploaded: Counts {
    is_json_of(body, uploaded)
      and uploaded.model == id
      and are_counts_of(hits, uploaded.counts, model, catalog)
  }
}

// Hits that move to another catalog still come from their upload.
pub proof fn renumbering_keeps_counts(
  hits: [Hit],
  from: Catalog,
  moved: [Hit],
  to: Catalog,
  numbering: Numbering,
) {
  claim every checksum: Checksum {
    every id: Text {
      if numbering.fits(from)
          and are_same_counts(hits, from, moved, to)
          and come_from(hits, checksum, id, numbering.model, from) {
        come_from(moved, checksum, id, numbering.model, to)
      }
    }
  }

  prove every counts: Map<Text, u64> {
    if numbering.fits(from)
        and are_same_counts(hits, from, moved, to)
        and are_counts_of(hits, counts, numbering.model, from) {
      are_counts_of(moved, counts, numbering.model, to)
    }
  }
}

pub fn read_counts(body: [u8], model: Str, numbering: Numbering) -> Download {
  claim every catalog: Catalog {
    if result is :complete(hits) and numbering.fits(catalog) {
      are_in(hits, body, model, numbering.model, catalog)
    }
  }

  // A sound upload is never refused.
  claim every uploaded: Counts {
    if is_json_of(body, uploaded)
        and uploaded.model == model
        and every name, _ in uploaded.counts { numbering.model.points.has(name) } {
      result is :complete(_)
    }
  }

  uploaded = json.decode<Counts>(body) catch e { return :damaged("it can't be read: {e}") }
  if uploaded.model != model {
    return :damaged("it's for model {uploaded.model}, not {model}")
  }

  hits = numbering.hits(uploaded.counts) catch unknown {
    return :damaged("it counts {unknown.name}, which isn't in model {model}")
  }

  :complete(Frozen.of(hits))
}
