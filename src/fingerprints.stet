// Tells whether a file is still as it was, such as marks since they were saved.
import io
import system
import tasks
import unix
import xxh
import ./reasons { Broken }

// Which file it is, and when it was last written. An inode is soon used again, so the time of its
// creation is kept with it.
pub data Stamp { stat: system.Stat, created: Int? }

// A stamp misses a change that's quick or that puts the time back, and a checksum misses a copy.
// `stamp` is none if the file couldn't be looked at after its save, and then the checksum decides.
pub data Fingerprint { stamp: Stamp?, checksum: u64 }

pub fn Fingerprint.allows(self, stamp: Stamp) -> Bool { @stamp is none or @stamp == stamp }

fn stamp_of(file: io.File) -> Stamp {
  created = match FileInfo.id_of(file.handle) {
    :ok(identity) => identity.created
    :unsupported => none
    :failed(reason) => fail file.error(reason)
  }

  Stamp { stat: file.stat(), created }
}

// Returns none unless a file can be opened there, with no link on the way.
pub fn stamp_at(folder: io.Folder, path: Str) -> Stamp? {
  some(stamp_of(folder.open(path))) catch _ { none }
}

pub fn Fingerprint.matches(self, file: io.File) -> Bool {
  @allows(stamp_of(file)) and checksum_of(file) == @checksum
}

// Reads the whole file, and lets other requests be answered meanwhile.
pub fn checksum_of(file: io.File) -> u64 {
  var hash = xxh.Xxh64.new()
  file.read_with(max_bytes: file.stat().size, chunk => {
    if not tasks.yield_now() { fail Broken.stopped }
    hash.add(chunk)
  })

  hash.digest()
}
