// What the two servers list for one night, and what follows from that for each run's counts.
import time
import ./arrivals { Arrivals, Source }
import ./attempts { Attempt, Rows, are_last_attempts, are_rivals, has_each_run_once, last_attempts }
import ./catalog { Hit }
import ./counts { come_from }
import ./farm { Upload }
import ./models { Models }
import ./nights { Download, Run }
import ./uploads { Uploads }

pub type Listing {
  pub readonly date: time.Date,
  pub readonly latest: List<Attempt>,
  pub readonly rows: Rows,
  pub readonly uploads: Uploads,
}
  claim has_each_run_once(@latest) and are_last_attempts(@latest, @rows.listed)

pub fn Listing.of(date: time.Date, attempts: [Attempt], uploads: [Upload]) -> Listing {
  claim result.date == date and result.rows.listed == attempts and result.uploads.listed == uploads

  Listing {
    date,
    latest: last_attempts(attempts),
    rows: Rows.of(attempts),
    uploads: Uploads.of(uploads),
  }
}

// Whether any run is unfinished, or could be accepted once its upload is complete.
pub fn Listing.has_outstanding(self) -> Bool {
  @latest.any(attempt => match attempt.status {
    :queued | :running => true
    :passed =>
      @rows.rivals_of(attempt).is_empty() and @uploads.state_of(attempt) is :absent | :partial
    :failed => false
  })
}

// Whether these are counts that could be accepted for the attempt.
spec fn Listing.vouches_for(self, attempt: Attempt, source: Source, models: Models) -> Bool {
  attempt.status is :passed
    and @rows.rivals_of(attempt).is_empty()
    and @uploads.state_of(attempt) is :complete(checksum)
    and source
      == Source { run: attempt.run, number: attempt.number, model: attempt.model, checksum }
    and models.numberings.has(attempt.model)
}

// Whether they could be accepted for one of the runs, and have yet to arrive.
pub spec fn Listing.needs(self, source: Source, arrivals: Arrivals) -> Bool {
  not arrivals.downloads.has(source)
    and any attempt in @latest { @vouches_for(attempt, source, arrivals.models) }
}

// Whether the hits come from this attempt's complete upload, read by this attempt's model.
pub spec fn belong_to(hits: [Hit], attempt: Attempt, uploads: Uploads, models: Models) -> Bool {
  models.numberings.get(attempt.model) is some(numbering)
    and uploads.state_of(attempt) is :complete(checksum)
    and come_from(hits, checksum, attempt.model, numbering.model, models.catalog)
}

pub spec fn heeds_rivals(run: Run, listed: [Attempt]) -> Bool {
  are_rivals(run.rivals, run.attempt, listed)
    and (run.rivals.is_empty() or run.attempt.status is not :passed or run.outcome is :damaged)
}

// Counts are `needed` if only the results server can say what became of them.
type Lookup = known(Download) | needed(Source)

fn Listing.look_up(self, attempt: Attempt, arrivals: Arrivals) -> Lookup {
  claim if attempt.status is :passed and not @rows.rivals_of(attempt).is_empty() {
    result is :known(:damaged(_))
  }

  // Counts are only taken from this attempt's complete upload, and only if they match its checksum.
  claim if result is :known(:complete(hits)) { belong_to(hits, attempt, @uploads, arrivals.models) }

  // Counts that could be accepted are taken as they arrived, or else needed. No others are needed.
  claim every source: Source {
    if @vouches_for(attempt, source, arrivals.models) {
      match arrivals.downloads.get(source) {
        some(arrived) => result == :known(arrived)
        none => result == :needed(source)
      }
    } else {
      result != :needed(source)
    }
  }

  if attempt.status is not :passed { return :known(:absent) }
  if not @rows.rivals_of(attempt).is_empty() {
    return :known(:damaged("it's listed as passed with different tests, seeds or models"))
  }

  source = match @uploads.state_of(attempt) {
    :absent => return :known(:absent)
    :partial => return :known(:partial)
    :conflicting => return :known(:damaged("it's listed with different checksums"))
    :complete(checksum) => Source.of(attempt, checksum)
  }

  if not arrivals.models.numberings.has(attempt.model) { return :known(:no_model) }
  if arrivals.downloads.get(source) is some(arrived) { :known(arrived) } else { :needed(source) }
}

pub fn Listing.needed_counts(self, arrivals: Arrivals) -> List<Source> {
  claim every source: Source { result.has(source) == @needs(source, arrivals) }

  @latest.filter_map(attempt => {
    if @look_up(attempt, arrivals) is :needed(source) { source } else { none }
  })
}

// A run whose counts are still needed is late.
pub fn Listing.runs(self, arrivals: Arrivals) -> List<Run> {
  claim result.map(run => run.attempt) == @latest
  claim every run in result { heeds_rivals(run, @rows.listed) }
  claim every run in result {
    if run.outcome is :accepted { belong_to(run.hits, run.attempt, @uploads, arrivals.models) }
  }

  @latest.map(attempt => {
    download = match @look_up(attempt, arrivals) {
      :known(known) => known
      :needed(_) => Download.absent
    }

    Run.new(attempt, @rows.rivals_of(attempt), download)
  })
}
