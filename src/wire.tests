import fake_net
import file_details
import sockets
import system { FakeDisk }

with Fs, Disk, FileInfo, FileControl = FakeDisk.new(),
  fake_net.Network = fake_net.new_fake_network(fake_net.Faults { short_io_per_1000: 500 }),
  Net = fake_net.FakeNet {},
  Sockets = fake_net.FakeSockets {}

fn channel_pair() -> (Channel, Channel) {
  :ok(near, far) = Sockets.pair() else panic("the fake has sockets")
  (Channel.new(near), Channel.new(far))
}

// All that comes on a connection until it ends or breaks, for any test.
pub fn read_to_end(connection: net.Conn) -> Text {
  var received = List<u8>()
  while (connection.next() catch _ { none }) is some(chunk) { received.append(chunk) }
  received.utf8_lossy()
}

fn body_from(edit channel: Channel) -> List<u8> {
  var body = List<u8>()
  _ = channel.receive_body(piece => body.extend(piece))
  body
}

// Returns the body that's received when the other end sends these bytes and hangs up.
fn body_in(bytes: [u8]) -> List<u8> {
  var (near, far) = channel_pair()
  tasks.all(
    () => body_from(edit near),
    () => {
      far.send(bytes)
      Net.shutdown(far.connection)
    },
  ).0
}

test "a file arrives as it is" (contents: List<u8>) {
  Fs.files["paper"] = contents
  var (near, far) = channel_pair()
  expect tasks.all(() => body_from(edit near), () => far.send_file(io.open("paper"))).0 == contents
}

test "a body that's cut short anywhere is refused" {
  whole = "8\nend\nend\nend\n"
  expect body_in(whole) == "end\nend\n"
  expect body_in(whole.bytes[..each(0..whole.size)]) fails Broken.hung_up
}

test "a body whose size is wrong is refused" {
  expect body_in(each("2\nabcend\n", "4\nabcend\n")) fails Broken.wrong_size
  expect body_in(
    each("-1\nend\n", "\nend\n", "99999999999999999999\nend\n")
  ) fails Broken.unexpected
}

test "a line can't fill the memory" { expect body_in("1".repeat(70_000)) fails Broken.long_line }

test "a reader may pause for as long as it likes" {
  Fs.files["paper"] = List.filled(300_000, u8(7))
  var (near, far) = channel_pair()
  (body, _) = tasks.all(
    () => {
      _ = tasks.sleep(1h)
      body_from(edit near)
    },
    () => far.send_file(io.open("paper")),
  )

  expect body == Fs.files["paper"]
}

test "a file that changes while it's sent has no closing line" {
  Fs.files["paper"] = List.filled(300_000, u8(7))
  var (near, far) = channel_pair()
  _ = tasks.all(
    () => {
      _ = tasks.sleep(1s)
      io.open_to_write("paper").add("more")
      expect body_from(edit near) fails Broken.hung_up
    },
    () => {
      expect far.send_file(io.open("paper")) fails io.Error { reason: :changed, .. }
    },
  )
}

test "whatever size a file reports, it arrives as it is or not at all" (
  contents: List<u8>,
  reported: u8,
) {
  Fs.files["paper"] = contents
  paper = io.open("paper")
  Disk.size.answer_next(:ok(reported))
  var (near, far) = channel_pair()
  (body, was_sent) = tasks.all(
    () => some(body_from(edit near)) catch _ { none },
    () => {
      far.send_file(paper) catch _ { return false }
      true
    },
  )

  expect was_sent == (contents.size == reported)
  expect body == if was_sent { contents } else { none }
}

// Positions in a file that's too long to be sent before its reader has begun.
const tenth = 60_000
type Tenth = Int where 0 <= it <= 9

// Sends the paper, and runs `meddle` once its reader has had so many tenths.
fn sent_while<E>(pause: Int, meddle: concurrent fn() fails E) -> List<u8>? {
  var (near, far) = channel_pair()
  var body = List<u8>(), has_meddled = false
  (is_whole, _) = tasks.all(
    () => {
      _ = near.receive_body(piece => {
        body.extend(piece)
        if body.size > pause * tenth and not replace(edit has_meddled, true) { meddle() }
      }) catch Broken(_) {
        return false
      }

      true
    },
    () => far.send_file(io.open("paper")) catch _ {},
  )

  if is_whole { body } else { none }
}

type Pause = Int where 0 <= it <= 3

test "whichever bytes change while a file is sent, and whatever its times say, it isn't accepted" (
  pause: Pause,
  changed: List<Tenth>,
) {
  before = List.filled(10 * tenth, u8(7))
  Fs.files["paper"] = before
  stat = io.stat("paper") else panic("the paper is there")
  body = sent_while(pause, () => {
    for at in changed { io.open_to_write("paper").write_at(at * tenth, [8]) }
    file_details.set_times("paper", stat.modified, stat.modified)
  })

  expect (body is some(bytes) and bytes == before) == changed.is_empty()
  expect (body is none) == not changed.is_empty()
}

test "a file still arrives if only its mode or its names change meanwhile" {
  before = List.filled(10 * tenth, u8(7))
  Fs.files["paper"] = before
  way = each(0..3)
  body = sent_while(0, () => match way {
    0 => file_details.chmod("paper", 0o400)
    1 => file_details.make_hard_link("paper", "other")
    else => io.save("paper", "a new version")
  })

  expect body is some(bytes) and bytes == before
}
