// Remembers what has arrived of one night, so that asking again doesn't download it again.
import ./attempts { Attempt }
import ./catalog
import ./counts { come_from, renumbering_keeps_counts }
import ./farm { Checksum }
import ./models { Models }
import ./nights { Download }

// All that the reading of an upload depends on. If the lists change any of it, it's fetched anew.
pub data Source { run: Text, number: u32, model: Text, checksum: Checksum }

pub fn Source.of(attempt: Attempt, checksum: Checksum) -> Source {
  Source { run: attempt.run, number: attempt.number, model: attempt.model, checksum }
}

// Whether its counts are those of an upload with this checksum, read by this model.
pub spec fn is_from(download: Download, source: Source, models: Models) -> Bool {
  :complete(hits) = download else return true
  models.numberings.get(source.model) is some(numbering)
    and come_from(hits, source.checksum, source.model, numbering.model, models.catalog)
}

pub type Arrivals { pub readonly models: Models, pub readonly downloads: Map<Source, Download> }
  claim every source, download in @downloads { is_from(download, source, @models) }

pub fn Arrivals.new() -> Arrivals {
  claim result.models.numberings.is_empty()

  Arrivals { models: Models.new(), downloads: Map() }
}

pub fn Arrivals.add(edit self, take source: Source, take download: Download) {
  proved require is_from(download, source, @models)

  claim identical(@models, old @models)
  claim every other: Source {
    @downloads.get(other)
      == if other == old source { old download } else { (old @downloads).get(other) }
  }

  @downloads[source] = download
}

// A retry can bring a new model, or be the end of an old one, and that moves the points' numbers.
pub fn Arrivals.switch_to(edit self, take models: Models) {
  proved require models.agree_with(@models)

  claim identical(@models, old models)

  new_numbers = @models.catalog.numbers_in(models.catalog)
  var downloads = Map<Source, Download>()
  for source, download in @downloads {
    invariant every done, kept in downloads { is_from(kept, done, models) }

    if not models.numberings.has(source.model) { continue }
    downloads[source] = match download {
      :complete(hits) => {
        moved = catalog.renumber(hits, new_numbers)
        proof renumbering_keeps_counts(
          hits,
          @models.catalog,
          moved,
          models.catalog,
          @models.numberings[source.model],
        )
        :complete(Frozen.of(moved))
      }
      else => download
    }
  }

  self = Arrivals { models, downloads }
}
