// Tells whether a file of marks is still the one that was saved.
import io
import system
import tasks
import unix
import xxh
import ./wire { Broken }

// Which file it is, and when it was last written. An inode is soon used again, so the time of its
// creation is kept with it.
pub data Stamp { stat: system.Stat, created: Int? }

// A stamp misses a change that's quick or that puts the time back, and a checksum misses a copy.
// `stamp` is none if the file was gone as soon as it was saved.
pub data Fingerprint { stamp: Stamp?, checksum: u64 }

pub fn stamp_of(file: io.File) -> Stamp {
  created = if FileInfo.id_of(file.handle) is :ok(identity) { identity.created } else { none }
  Stamp { stat: file.stat(), created }
}

// Returns none unless a file can be opened there, with no link on the way.
pub fn stamp_at(folder: io.Folder, path: Str) -> Stamp? {
  some(stamp_of(folder.open(path))) catch _ { none }
}

// Reads the whole file, and lets other requests be answered meanwhile.
pub fn Fingerprint.matches(self, file: io.File) -> Bool {
  stamp = stamp_of(file)
  if stamp != @stamp { return false }
  var hash = xxh.Xxh64.new()
  file.read_with(max_bytes: stamp.stat.size, chunk => {
    if not tasks.yield_now() { fail Broken.stopped }
    hash.add(chunk)
  })

  hash.digest() == @checksum
}
