// Gathers a night from the farm, and downloads only the counts that can be accepted.
import codec
import json
import sha256
import tasks
import time
import ./attempts { Attempt, has_each_run_once, last_attempts }
import ./cache { Cache }
import ./catalog { Catalog, Hit, Model, Numbering, are_counts_of }
import ./farm { Checksum, Farm }
import ./nights { Download, MissingModel, Night, Run }
import ./uploads { Uploads, has_only_checksum }

const poll_interval: Duration = 30s

pub data Collector { farm: Farm, max_calls: Int, cache_folder: Path? }

// What each run uploads. It names its model, so that it can't be read by another's definitions.
data Counts { model: Text, counts: Map<Text, u64> }

Counts is json.Json

spec fn is_json_of<T: json.Json + Owned>(body: [u8], value: T) -> Bool {
  is_utf8(json.unmarked(body)) and json.means(json.unmarked(body), value)
}

spec fn has_checksum(body: [u8], checksum: Checksum) -> Bool {
  codec.hex(sha256.sha256(body)) == checksum
}

// Whether the hits are the counts in a body with this checksum, read by the model that it names.
spec fn come_from(
  hits: [Hit],
  checksum: Checksum,
  id: Str,
  model: Model,
  catalog: Catalog,
) -> Bool {
  any body: List<u8> {
    has_checksum(body, checksum) and are_in(hits, body, id, model, catalog)
  }
}

spec fn are_in(hits: [Hit], body: [u8], id: Str, model: Model, catalog: Catalog) -> Bool {
  any uploaded: Counts {
    is_json_of(body, uploaded)
      and uploaded.model == id
      and are_counts_of(hits, uploaded.counts, model, catalog)
  }
}

type Listing { latest: List<Attempt>, uploads: Uploads }
  claim has_each_run_once(@latest)

fn Listing.awaits(self, attempt: Attempt) -> Bool {
  match attempt.status {
    :queued | :running => true
    :passed => @uploads.state_of(attempt) is :absent | :partial
    :failed => false
  }
}

data Models {
  catalog: Catalog = Catalog.new(),
  numberings: Map<Text, Numbering> = Map(),
  missing: List<MissingModel> = [],
}

// Gives unfinished runs and uploads as long as `patience` to finish.
pub fn Collector.night(self, date: time.Date, patience: Duration) -> Night {
  // A server that's down never passes for a missing run, upload or model.
  claim if succeeds {
    Farm.attempts never failed
      and Farm.uploads never failed
      and Farm.model never failed
      and Farm.counts never failed
  }

  Listing { latest, uploads } = @settled_listing(date, patience)
  models = @models(latest)
  saved = Cache.open(@cache_folder, date)
  downloads = tasks.map(latest, max_tasks: @max_calls, attempt => {
    @download(attempt, uploads, models.numberings, saved)
  })

  var runs = List<Run>()
  for position, download in take downloads {
    invariant runs.size == position and every at, run in runs { run.attempt == latest[at] }

    runs.push(Run.new(latest[position], download))
  }

  nights.merge(date, models.catalog, models.missing, runs)
}

fn Collector.settled_listing(self, date: time.Date, patience: Duration) -> Listing {
  claim if succeeds { Farm.attempts never failed and Farm.uploads never failed }

  started = Clock.monotonic()
  loop {
    listing = Listing {
      latest: last_attempts(@farm.attempts(date)),
      uploads: Uploads.of(@farm.uploads(date)),
    }

    left = patience - (Clock.monotonic() - started)
    if left <= 0s or not listing.latest.any(attempt => listing.awaits(attempt)) { return listing }
    if tasks.sleep(min(left, poll_interval)) is not :woke { return listing }
  }
}

// This includes the models of runs that failed, since their points still have to be reached.
fn Collector.models(self, latest: [Attempt]) -> Models {
  claim if succeeds { Farm.model never failed }

  ids = Set.of(latest.map(attempt => attempt.model)).keys()
  bodies = tasks.map(ids, max_tasks: @max_calls, id => @farm.model(id))
  var models = Models {}
  for position, id in ids {
    body = bodies[position] else {
      models.missing.push(MissingModel { model: id, reason: "it hasn't been uploaded" })
      continue
    }

    model = json.decode<Model>(body) catch e {
      models.missing.push(MissingModel { model: id, reason: "it can't be read: {e}" })
      continue
    }

    models.numberings[id] = models.catalog.add_model(model)
  }

  models
}

fn Collector.download(
  self,
  attempt: Attempt,
  uploads: Uploads,
  numberings: Map<Text, Numbering>,
  saved: Cache,
) -> Download {
  claim if attempt.status is not :passed { Farm.counts never called }
  claim if succeeds { Farm.counts never failed }

  // Counts are only taken from this attempt's complete upload, and only if they match its checksum.
  claim every catalog: Catalog {
    if succeeds and result is :complete(hits) {
      numberings.get(attempt.model) is some(numbering)
        and uploads.state_of(attempt) is :complete(checksum)
        and (not numbering.fits(catalog)
          or come_from(hits, checksum, attempt.model, numbering.model, catalog))
    }
  }

  // Counts that can be accepted are fetched, and are read if they match.
  claim if succeeds
      and attempt.status is :passed
      and uploads.state_of(attempt) is :complete(checksum)
      and numberings.get(attempt.model) is some(numbering) {
    Cache.get returned some(_)
      or any Farm.counts(_, asked) returned answer {
        asked == attempt and match answer {
          none => result is :absent
          some(body) => not has_checksum(body, checksum)
            or result == read_counts(body, attempt.model, numbering)
        }
      }
  }

  if attempt.status is not :passed { return :absent }
  checksum = match uploads.state_of(attempt) {
    :absent => return :absent
    :partial => return :partial
    :conflicting => return :damaged("it's listed with different checksums")
    :complete(only) => only
  }

  numbering = numberings.get(attempt.model) else return :no_model
  if saved.get(checksum) is some(kept) { return read_counts(kept, attempt.model, numbering) }

  body = @farm.counts(attempt) else return :absent
  if not cache.matches(body, checksum) { return :damaged("it doesn't match its checksum") }
  saved.put(checksum, body)
  read_counts(body, attempt.model, numbering)
}

fn read_counts(body: [u8], model: Str, numbering: Numbering) -> Download {
  claim every catalog: Catalog {
    if result is :complete(hits) and numbering.fits(catalog) {
      are_in(hits, body, model, numbering.model, catalog)
    }
  }

  // A sound upload is never refused.
  claim every uploaded: Counts {
    if is_json_of(body, uploaded)
        and uploaded.model == model
        and every name, _ in uploaded.counts { numbering.model.points.has(name) } {
      result is :complete(_)
    }
  }

  uploaded = json.decode<Counts>(body) catch e { return :damaged("it can't be read: {e}") }
  if uploaded.model != model {
    return :damaged("it's for model {uploaded.model}, not {model}")
  }

  hits = numbering.hits(uploaded.counts) catch unknown {
    return :damaged("it counts {unknown.name}, which isn't in model {model}")
  }

  :complete(hits)
}
