// Gathers a night from the farm, and downloads only the counts that can be accepted.
import json
import tasks
import time
import ./attempts { Attempt, has_each_run_once, last_attempts }
import ./cache { Cache }
import ./catalog { Catalog, Model, Numbering }
import ./farm { Farm }
import ./nights { Download, MissingModel, Night, Run }
import ./uploads { Uploads }

const poll_interval: Duration = 30s

pub data Collector { farm: Farm, max_calls: Int, cache_folder: Path? }

// What each run uploads. It names its model, so that it can't be read by another's definitions.
data Counts { model: Text, counts: Map<Text, u64> }

Counts is json.Json

type Listing { latest: List<Attempt>, uploads: Uploads }
  claim has_each_run_once(@latest)

fn Listing.awaits(self, attempt: Attempt) -> Bool {
  match attempt.status {
    :queued | :running => true
    :passed => @uploads.state_of(attempt) is :absent | :partial
    :failed => false
  }
}

data Models {
  catalog: Catalog = Catalog.new(),
  numberings: Map<Text, Numbering> = Map(),
  missing: List<MissingModel> = [],
}

// Gives unfinished runs and uploads as long as `patience` to finish.
pub fn Collector.night(self, date: time.Date, patience: Duration) -> Night {
  Listing { latest, uploads } = @settled_listing(date, patience)
  models = @models(latest)
  saved = Cache.open(@cache_folder, date)
  downloads = tasks.map(latest, max_tasks: @max_calls, attempt => {
    @download(attempt, uploads, models.numberings, saved)
  })

  var runs = List<Run>()
  for position, download in take downloads {
    invariant runs.size == position and every at, run in runs { run.attempt == latest[at] }

    runs.push(Run.new(latest[position], download))
  }

  nights.merge(date, models.catalog, models.missing, runs)
}

fn Collector.settled_listing(self, date: time.Date, patience: Duration) -> Listing {
  started = Clock.monotonic()
  loop {
    listing = Listing {
      latest: last_attempts(@farm.attempts(date)),
      uploads: Uploads.of(@farm.uploads(date)),
    }

    left = patience - (Clock.monotonic() - started)
    if left <= 0s or not listing.latest.any(attempt => listing.awaits(attempt)) { return listing }
    if tasks.sleep(min(left, poll_interval)) is not :woke { return listing }
  }
}

// This includes the models of runs that failed, since their points still have to be reached.
fn Collector.models(self, latest: [Attempt]) -> Models {
  ids = Set.of(latest.map(attempt => attempt.model)).keys()
  bodies = tasks.map(ids, max_tasks: @max_calls, id => @farm.model(id))
  var models = Models {}
  for position, id in ids {
    body = bodies[position] else {
      models.missing.push(MissingModel { model: id, reason: "it hasn't been uploaded" })
      continue
    }

    model = json.decode<Model>(body) catch e {
      models.missing.push(MissingModel { model: id, reason: "it can't be read: {e}" })
      continue
    }

    models.numberings[id] = models.catalog.add_model(model)
  }

  models
}

fn Collector.download(
  self,
  attempt: Attempt,
  uploads: Uploads,
  numberings: Map<Text, Numbering>,
  saved: Cache,
) -> Download {
  claim if attempt.status is not :passed { Farm.counts never called }

  if attempt.status is not :passed { return :absent }
  checksum = match uploads.state_of(attempt) {
    :absent => return :absent
    :partial => return :partial
    :conflicting => return :damaged("it's listed with different checksums")
    :complete(only) => only
  }

  numbering = numberings.get(attempt.model) else return :no_model
  if saved.get(checksum) is some(kept) { return read_counts(kept, attempt.model, numbering) }

  body = @farm.counts(attempt) else return :absent
  if not cache.matches(body, checksum) { return :damaged("it doesn't match its checksum") }
  saved.put(checksum, body)
  read_counts(body, attempt.model, numbering)
}

fn read_counts(body: [u8], model: Str, numbering: Numbering) -> Download {
  uploaded = json.decode<Counts>(body) catch e { return :damaged("it can't be read: {e}") }
  if uploaded.model != model {
    return :damaged("it's for model {uploaded.model}, not {model}")
  }

  hits = numbering.hits(uploaded.counts) catch unknown {
    return :damaged("it counts {unknown.name}, which isn't in model {model}")
  }

  :complete(hits)
}
