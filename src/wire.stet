// The conversation on the socket, which README.md describes. Both ends use this module.
import error
import io
import net
import streams
import system
import tasks
import xxh
import ./fingerprints { checksum_of }
import ./reasons { Broken }

// This is far longer than any path that Linux takes.
const max_line_bytes = 65_536

fn broken_by(e: error.Error) -> Broken {
  if e.cause is :timed_out { :too_slow } else if e.cause is :stopped { :stopped } else { :hung_up }
}

pub unique type Channel { pub readonly connection: net.Conn, input: streams.Buffer }

pub fn Channel.new(take connection: net.Conn) -> Channel {
  Channel { connection, input: streams.Buffer.new() }
}

// A helper may read a paper as slowly as it likes, so a write has no time limit.
fn Channel.send(self, bytes: [u8]) {
  tasks.idle_write_timeout(forever, () => @connection.add(bytes)) catch e { fail broken_by(e) }
}

// A file's name needn't be UTF-8, so lines are converted as names are.
pub fn Channel.send_line(self, line: Str) {
  require not line.has('\n')

  @send(concat([system.raw_name_bytes(line), "\n"]))
}

pub fn Channel.send_body(self, body: [u8]) { @send(concat(["{body.size}\n", body, "end\n"])) }

pub fn Channel.send_file(self, file: io.File) {
  claim before Channel.send_contents(_, sent, checksum) {
    identical(sent, file) and checksum_of returned checksum
  }

  claim before checksum_of(source) { identical(source, file) }
  claim never uses files except [checksum_of, Channel.send_contents]

  @send_contents(file, checksum_of(file))
  @send_line("end")
}

// Sends a body up to its closing line. It fails if the file changed, so a mix of two versions isn't
// accepted. A file's times can miss that, so the bytes that were sent have to match a checksum from
// before, and so does the file afterward.
pub fn Channel.send_contents(self, file: io.File, checksum: u64) {
  claim if succeeds {
    Channel.send_bytes returned some(checksum) and checksum_of returned checksum
  }

  claim before checksum_of(_) { Channel.send_bytes returned _ }

  // No other file is read.
  claim before io.File.read_with(source) { identical(source, file) }
  claim before io.File.read_at(source, _, _) { identical(source, file) }
  claim never uses files except [
    io.File.fail_if_changed,
    io.File.size,
    io.File.stat,
    io.File.read_with,
    io.File.read_at,
  ]

  {
    sent = file.fail_if_changed(() => @send_bytes(file)) else fail Broken.wrong_size
    if sent != checksum or checksum_of(file) != checksum { fail file.error(:changed) }
  } catch e {
    Net.shutdown(@connection)  // Anything that followed would be taken for the rest of the file.
    fail e
  }
}

// Sends a file's size and bytes, and returns their checksum. That's none if the size was wrong, as
// in /proc or on a mounted drive it may be.
fn Channel.send_bytes(self, file: io.File) -> u64? {
  claim if succeeds and result is some(checksum) { xxh.Xxh64.digest returned checksum }

  size = file.size()
  @send_line("{size}")
  var left: Int = size, beyond: [u8; 1] = [0], hash = xxh.Xxh64.new()
  file.read_with(max_bytes: size, chunk => {
    hash.add(chunk)
    @send(chunk)
    left -= chunk.size
  })

  if left == 0 and file.read_at(size, edit beyond) == 0 { hash.digest() } else { none }
}

fn Channel.wait_for_more(edit self) {
  chunk = @connection.next() catch e { fail broken_by(e) }
  @input.push(chunk else fail Broken.hung_up)
}

pub fn Channel.receive_line(edit self) -> Text {
  loop {
    (line, rest) = @input.buffered().cut('\n')
    if line.size > max_line_bytes { fail Broken.long_line }
    if rest is not none {
      text = system.decode_file_name(line)
      @input.skip(line.size + 1)
      return text
    }

    @wait_for_more()
  }
}

// Returns the next line if all of it has come. This doesn't wait, so it works in a canceled task.
pub fn Channel.line_so_far(edit self) -> Text? {
  _ = @input.push_with(bytes => Net.read_some(@connection, edit bytes, max_line_bytes))
  (line, rest) = @input.buffered().cut('\n')
  if rest is none or line.size > max_line_bytes { return none }
  system.decode_file_name(line)
}

// Passes a body to `add` in pieces, and returns its size. It fails unless all of it came, so the
// pieces mustn't be trusted until it returns.
pub fn Channel.receive_body<E>(edit self, add: fn([u8]) fails E) -> Size {
  claim if succeeds { last Channel.receive_line returned "end" }

  announced = @receive_line().parse_digits(10) else fail Broken.unexpected
  size = Size.of(announced) else fail Broken.unexpected
  var left = size
  while left > 0 {
    if @input.is_empty() { @wait_for_more() }
    count = min(left, @input.size())
    add(@input.read(count))
    left -= count
  }

  if @receive_line() != "end" { fail Broken.wrong_size }
  size
}
