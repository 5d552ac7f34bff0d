// Saves the marks that one helper sends, and hands them over to another.
import io
import net
import tasks
import xxh
import ./fingerprints { Fingerprint }
import ./ledger
import ./progress { Pending }
import ./reasons { Refusal }
import ./rules { Helper }
import ./wire { Channel }

// The marks go to a temporary file, which takes the name only when the whole body has come.
pub fn receive(
  marks: io.Folder,
  edit channel: Channel,
  helper: Helper,
  name: Str,
  pending: Pending,
) {
  claim before io.Folder.save_with(durable: is_durable) { is_durable }

  path = "{helper.name}/{name}"
  connection = channel.connection.id()
  var hash = xxh.Xxh64.new(), turn: ledger.SaveTurn? = none
  marks.make_folders(helper.name)
  marks.save_with(path, add => {
    claim if succeeds { Channel.receive_body returned _ }

    _ = tasks.cancel_when(
      () => channel.receive_body(piece => {
        hash.add(piece)
        add(piece)
      }),
      () => pending.release_if_stalled(connection),
    )

    turn = ledger.wait_for_turn(path)
  })

  stamp = fingerprints.stamp_at(marks, path)
  saved = Fingerprint { stamp, checksum: hash.digest() }
  ledger.record(helper, name, saved, turn else panic("a save goes through only in its turn"))
}

// Refuses marks that aren't as they were saved.
pub fn open(marks: io.Folder, path: Str, saved: Fingerprint) -> io.File {
  file = marks.open(path) catch e {
    match e.reason {
      :link | :denied | :missing | :not_folder | :is_folder | :not_file => fail Refusal.touched
      else => fail e
    }
  }

  if not saved.matches(file) { fail Refusal.touched }
  file
}

// Sends the closing line only if the bytes that were sent are those that were saved, and the file
// is still in its place.
pub fn hand_over(marks: io.Folder, channel: Channel, file: io.File, path: Str, saved: Fingerprint) {
  claim before Channel.send_contents(_, sent, _) { identical(sent, file) }
  claim if succeeds { Channel.send_contents(checksum: saved.checksum) returned _ }

  channel.send_contents(file, saved.checksum)
  is_in_place = fingerprints.stamp_at(marks, path) is some(stamp) and saved.allows(stamp)
  if not is_in_place {
    Net.shutdown(channel.connection)
    fail marks.error(path, :changed)
  }

  channel.send_line("end")
}
