// Gathers a night from the farm, and downloads only the counts that can be accepted. It asks
// for each thing once, and leaves any waiting to waiting.stet.
import tasks
import time
import ./arrivals { Arrivals, Source, is_from }
import ./attempts { Attempt, are_last_attempts }
import ./cache { Cache }
import ./catalog { Catalog, Model }
import ./counts { come_from, has_checksum, is_json_of, read_counts }
import ./farm { Checksum, Farm, Unavailable, Upload, matches }
import ./listings { Listing, heeds_rivals }
import ./models { Models, are_numbers_of, is_missing, read_models }
import ./nights { Download, Night, Run }
import ./uploads { has_only_checksum }

pub data Collector { farm: Farm, max_calls: Int, cache_folder: Path? }

spec fn was_served(id: Str, model: Model) -> Bool {
  any Farm.model(_, asked) returned some(body) { asked == id and is_json_of(body, model) }
}

// A model is either served now, or `known` from an earlier round.
spec fn was_read(id: Str, model: Model, known: Models) -> Bool {
  was_served(id, model) or known.has(id, model)
}

pub spec fn were_all_served(models: Models) -> Bool {
  every id, numbering in models.numberings { was_served(id, numbering.model) }
}

pub spec fn were_all_read(models: Models, known: Models) -> Bool {
  every id, numbering in models.numberings { was_read(id, numbering.model, known) }
}

spec fn is_only_passed_row(attempt: Attempt, listed: [Attempt]) -> Bool {
  every row in listed {
    if row.run == attempt.run and row.number == attempt.number and row.status is :passed {
      row == attempt
    }
  }
}

spec fn adds_its_own_counts(run: Run, uploads: [Upload], catalog: Catalog, known: Models) -> Bool {
  any checksum: Checksum {
    any model: Model {
      has_only_checksum(uploads, run.attempt.run, run.attempt.number, checksum)
        and was_read(run.attempt.model, model, known)
        and come_from(run.hits, checksum, run.attempt.model, model, catalog)
    }
  }
}

spec fn has_points_of(catalog: Catalog, model: Model) -> Bool {
  every name, definition in model.points {
    any point in catalog.points { point.name == name and point.definition == definition }
  }
}

// Reads both of the night's lists.
pub fn Collector.listing(self, date: time.Date) -> Listing {
  // A server that's down never passes for a missing run or upload.
  claim if succeeds { Farm.attempts never failed and Farm.uploads never failed }

  claim if succeeds {
    result.date == date
      and last Farm.attempts(_, night) returned listed
      and night == date
      and result.rows.listed == listed
  }

  claim if succeeds {
    last Farm.uploads(_, night) returned listed
      and night == date
      and result.uploads.listed == listed
  }

  Listing.of(date, @farm.attempts(date), @farm.uploads(date))
}

// Asks for whatever the lists name that isn't among the `arrivals`.
pub fn Collector.night(self, listing: Listing, edit arrivals: Arrivals) -> Night {
  // Its runs are the last attempts in the scheduler's list.
  claim if succeeds {
    result.date == listing.date
      and are_last_attempts(result.runs.map(run => run.attempt), listing.rows.listed)
  }

  // Each run keeps the rows that disagree with it, and is damaged if they and it passed.
  claim if succeeds {
    every run in result.runs { heeds_rivals(run, listing.rows.listed) }
  }

  // No row says that an accepted attempt passed with another test, seed or model.
  claim if succeeds {
    every run in result.runs {
      if run.outcome is :accepted { is_only_passed_row(run.attempt, listing.rows.listed) }
    }
  }

  // An accepted run adds the counts of that very attempt's complete upload, each to the point that
  // its own model defines in this night's catalog.
  claim if succeeds {
    every run in result.runs {
      if run.outcome is :accepted {
        adds_its_own_counts(run, listing.uploads.listed, result.catalog, (old arrivals).models)
      }
    }
  }

  // Each run's model is either listed as missing, or has all of its points in the catalog.
  claim if succeeds {
    every run in result.runs {
      is_missing(run.attempt.model, result.missing_models) or any model: Model {
        was_read(run.attempt.model, model, (old arrivals).models)
          and has_points_of(result.catalog, model)
      }
    }
  }

  // The night knows just which points each model has, and knows nothing of one that's missing.
  claim if succeeds {
    every id, numbers in result.models {
      any model: Model {
        was_read(id, model, (old arrivals).models)
          and are_numbers_of(numbers, model, result.catalog)
      }
    }
  }

  claim if succeeds {
    every run in result.runs {
      result.models.has(run.attempt.model) != is_missing(run.attempt.model, result.missing_models)
    }
  }

  // A server that's down never passes for a missing upload or model.
  claim if succeeds { Farm.model never failed and Farm.counts never failed }

  // The models that are kept for the next round are as the server gave them, even if this one
  // fails.
  claim were_all_read(arrivals.models, (old arrivals).models)

  spec known = arrivals.models
  arrivals.switch_to(@models(listing.latest, arrivals.models))
  @fetch_counts(listing, edit arrivals)
  runs = listing.runs(arrivals)
  models = arrivals.models

  // This shows that each proof-only model is one that code could hold, as `any model` needs.
  prove every _, numbering in models.numberings {
    any model: Model { identical(model, numbering.model) }
  }

  prove every _, numbering in models.numberings { has_points_of(models.catalog, numbering.model) }
  prove every run in runs {
    if run.outcome is :accepted {
      adds_its_own_counts(run, listing.uploads.listed, models.catalog, known)
    }
  } by {
    prove if run.outcome is :accepted {
      models.numberings.get(run.attempt.model) is some(numbering)
        and listing.uploads.state_of(run.attempt) is :complete(checksum)
        and has_only_checksum(listing.uploads.listed, run.attempt.run, run.attempt.number, checksum)
        and was_read(run.attempt.model, numbering.model, known)
        and come_from(run.hits, checksum, run.attempt.model, numbering.model, models.catalog)
    }
  }

  nights.merge(listing.date, models.catalog, models.point_numbers(), models.missing, runs)
}

// This includes the models of runs that failed, since their points still have to be reached.
fn Collector.models(self, latest: [Attempt], known: Models) -> Models {
  claim if succeeds { Farm.model never failed }
  claim if succeeds { were_all_read(result, known) and result.agree_with(known) }

  claim if succeeds {
    every attempt in latest {
      result.numberings.has(attempt.model) != is_missing(attempt.model, result.missing)
    }
  }

  ids = Set.of(latest.map(attempt => attempt.model)).keys()
  bodies = tasks.map(ids, max_tasks: @max_calls, id => {
    if known.numberings.has(id) { none } else { @farm.model(id) }
  })

  prove every at, id in ids {
    known.numberings.has(id)
      or any Farm.model(_, asked) returned answer { asked == id and answer == bodies[at] }
  }

  read_models(ids, bodies, known)
}

// Adds the counts that the listing needs to the `arrivals`. If a call fails, those that came before
// it are still kept.
fn Collector.fetch_counts(self, listing: Listing, edit arrivals: Arrivals) {
  claim identical(arrivals.models, (old arrivals).models)
  claim if succeeds { Farm.counts never failed }

  // Nothing is downloaded that couldn't be accepted, or that has arrived already.
  claim before Farm.counts(_, run, number, checksum) {
    any source: Source {
      source.run == run
        and source.number == number
        and source.checksum == checksum
        and listing.needs(source, old arrivals)
    }
  }

  // All that's needed is asked for, and kept unless the server didn't have it.
  claim if succeeds {
    every source: Source {
      if listing.needs(source, old arrivals) {
        any Collector.download(_, asked, _, _) returned download {
          asked == source and (download is :absent or arrivals.downloads.has(source))
        }
      }
    }
  }

  saved = Cache.open(@cache_folder, listing.date)
  needed = listing.needed_counts(arrivals)
  fetches =
    tasks.map(needed, max_tasks: @max_calls, source => { @fetch(source, arrivals.models, saved) })

  prove every at, source in needed {
    if fetches[at] is :done(download) { is_from(download, source, arrivals.models) }
  }

  prove every at, source in needed {
    if fetches[at] is :done(download) {
      any Collector.download(_, asked, _, _) returned answer {
        asked == source and answer == download
      }
    }
  }

  prove if fetches.all(fetch => fetch is :done(_)) { Farm.counts never failed }

  for at, source in needed {
    invariant every done in 0..at {
      if fetches[done] is :done(download) {
        download is :absent or arrivals.downloads.has(needed[done])
      }
    }

    if fetches[at] is :done(download) and download is not :absent { arrivals.add(source, download) }
  }

  fail_unless_done(fetches)
}

// A download is `canceled` once another has failed.
type Fetch = done(Download) | failed(Unavailable) | canceled

// Returns a server's failure and doesn't fail with it, since `tasks.map` would then drop the
// downloads that had arrived.
fn Collector.fetch(self, source: Source, models: Models, saved: Cache) -> Fetch {
  claim if succeeds and result is :done(download) {
    Farm.counts never failed and is_from(download, source, models)
  }

  claim if succeeds and result is :done(download) {
    any Collector.download(_, asked, _, _) returned answer {
      asked == source and answer == download
    }
  }

  :done(@download(source, models, saved) catch failure {
    if tasks.is_canceled() { return :canceled }
    Unavailable(outage) = failure else fail failure
    tasks.cancel_siblings()
    return :failed(outage)
  })
}

fn fail_unless_done(fetches: [Fetch]) {
  claim if succeeds { fetches.all(fetch => fetch is :done(_)) }

  for fetch in fetches {
    if fetch is :failed(outage) { fail outage }
  }

  if fetches.has(:canceled) { panic("a download is only canceled by one that failed") }
}

fn Collector.download(self, source: Source, models: Models, saved: Cache) -> Download {
  require models.numberings.has(source.model)

  claim if succeeds { Farm.counts never failed }

  // Counts are only taken if they match the checksum.
  claim if succeeds { is_from(result, source, models) }

  // They're fetched unless they're in the cache, and are read if they match.
  claim if succeeds and models.numberings.get(source.model) is some(numbering) {
    is_from_cache = any Cache.get(_, _) returned some(kept) {
      result == read_counts(kept, source.model, numbering)
    }

    is_from_cache
      or any Farm.counts(_, run, number, _) returned answer {
        run == source.run and number == source.number and match answer {
          none => result is :absent
          some(body) => not has_checksum(body, source.checksum)
            or result == read_counts(body, source.model, numbering)
        }
      }
  }

  Source { run, number, model, checksum } = source
  numbering = models.numberings[model]
  if saved.get(checksum) is some(kept) { return read_counts(kept, model, numbering) }

  body = @farm.counts(run, number, checksum) else return :absent
  if not matches(body, checksum) { return :damaged("it doesn't match its checksum") }
  as_cleanup(() => saved.put(checksum, body))  // It has arrived, so a cancel mustn't lose it.
  read_counts(body, model, numbering)
}
