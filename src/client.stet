// The commands that a helper runs to talk to the gatekeeper.
import error
import file_details
import io
import net
import settings
import ./reasons { Broken }
import ./wire { Channel }

// The gatekeeper said no, or tried and couldn't.
pub type Denial = refused(Text) | failed(Text)

pub fn get(path: Str) { print_body("get {path}") }

pub fn list() { print_body("list") }

pub fn get_marks(path: Str) { print_body("get-marks {path}") }

pub fn list_marks() { print_body("list-marks") }

// Writes it to standard output as it arrives.
fn print_body(request: Str) {
  var channel = send_request(request)
  _ = channel.receive_body(piece => io.write_stdout(piece))
}

// Returns once the marks are saved. They can't come from a pipe, whose end looks the same whether
// its writer finished or died.
pub fn send_marks(name: Str, path: Path) {
  file = file_details.open_regular_file(path) catch e {
    fail error.other("can't send marks from {e}")
  }

  var channel = send_request("marks {name}")

  // The gatekeeper hangs up early if it can't save them, and its reply then says why.
  channel.send_file(file) catch Broken.hung_up { Net.shutdown(channel.connection) }
  receive_ok(edit channel)
}

// Returns once the request has been granted.
fn send_request(request: Str) -> Channel {
  // Otherwise the part before the break would be taken for the whole name.
  if request.has('\n') { fail error.other("a name can't have a line break in it") }
  socket = settings.path("GATEKEEPER_SOCKET")
    else fail error.other("GATEKEEPER_SOCKET isn't set, so this wasn't started by a helper")

  // A busy gatekeeper may have no room for another caller for a long time.
  var channel = Channel.new(net.connect_within(net.socket_at(socket), 0, forever))
  channel.send_line(request)
  receive_ok(edit channel)
  channel
}

fn receive_ok(edit channel: Channel) {
  reply = channel.receive_line()
  match reply.cut(' ') {
    ("ok", none) => {}
    ("refused", some(reason)) => fail Denial.refused(reason)
    ("failed", some(reason)) => fail Denial.failed(reason)
    else => fail Broken.unexpected
  }
}
