// Keeps downloaded counts in a folder, so that tomorrow's comparison needn't fetch them again. A
// file is named by its checksum and checked when it's read, so it needs no lock and no sync.
import io
import time
import ./farm { Checksum, matches }

// With no folder, nothing is kept.
pub type Cache { folder: Path? }

// Each night has a folder of its own, which makes old nights easy to delete.
pub fn Cache.open(root: Path?, night: time.Date) -> Cache {
  parent = root else return Cache { folder: none }
  folder: Path = "{parent}/{night}"
  io.make_folders(folder, durable: false)
  Cache { folder }
}

pub fn Cache.get(self, checksum: Checksum) -> List<u8>? {
  claim if succeeds and result is some(body) { matches(body, checksum) }

  folder = try @folder
  body = io.read("{folder}/{checksum}.json") catch io.Error { reason: :missing, .. } { return none }
  if matches(body, checksum) { body } else { none }
}

pub fn Cache.put(self, checksum: Checksum, body: [u8]) {
  if @folder is some(folder) { io.save("{folder}/{checksum}.json", body, durable: false) }
}
