// Keeps helpers away from the author's terminal, and passes on what they print.
//
// A helper has a process group of its own, so that terminal would stop it as a job in the
// background. Ignoring those signals isn't enough, since a password prompt catches them again and
// a pager still waits for a key. So a helper gets a pipe to print to, and a /dev/tty of its own.
import exec
import io
import net
import tasks
import unix
import ./kernel

// A helper's /dev/tty is sent Ctrl-D this often, so that a read from it ends.
const time_between_keys = 20ms
const ctrl_d = 4

// No pipe or terminal holds more than this.
const max_held_bytes = 1 << 20

// The helper's shell runs this first. Its terminal isn't for input, and hangs up when the shell
// ends, which mustn't cut short the time that the rest of the helper has to clean up.
pub const shell_setup = "exec </dev/null; trap '' HUP; "

// Whether a helper could reach a terminal, through the gatekeeper's output or through /dev/tty.
pub fn is_in_reach() -> Bool {
  Terminal.is_terminal(:output)
    or Terminal.is_terminal(:error)
    or kernel.has_terminal(Process.pid())
}

// A stream that doesn't go to a terminal is left as it is. Two that do share a pipe, which keeps
// them in order.
pub fn set_apart(take options: exec.Start) -> exec.Start {
  are_terminals = (Terminal.is_terminal(:output), Terminal.is_terminal(:error))
  (output, error): (exec.Stdio, exec.Stdio) = match are_terminals {
    (true, true) => (:pipe, :same_as_output)
    (true, false) => (:pipe, :inherit)
    (false, true) => (:inherit, :pipe)
    (false, false) => (:inherit, :inherit)
  }

  // The author's terminal does its own translating, and the keys aren't to be shown.
  var modes = exec.TerminalModes {}
  modes.set([:opost, :echo, :echoctl], false)
  exec.Start {
    ..options,
    input: :terminal,
    output,
    error,
    terminal_modes: modes,
    input_permit: exec.any_input(),
  }
}

// Runs `f`, and meanwhile passes on what a helper prints to its /dev/tty and its pipe.
pub fn attend<R>(tty: net.ConnId, pipe: net.ConnId?, f: fn() -> R) -> R {
  result = tasks.cancel_when(f, () => {
    _ = tasks.all(() => tend(tty), () => if pipe is some(printed) { pass_on(printed) })
  })

  pass_on_rest(tty)
  if pipe is some(printed) { pass_on_rest(printed) }
  result
}

// A terminal seems to have ended whenever the helper doesn't have it open, so it's polled.
fn tend(tty: net.ConnId) {
  while tasks.sleep(time_between_keys) is :woke {
    _ = Net.write_some(tty, [ctrl_d])
    pass_on_rest(tty)
  }
}

fn pass_on(source: net.ConnId) {
  var piece = List<u8>()
  while tasks.yield_now() and Net.read(source, edit piece, max_held_bytes) is :ok(_) {
    show(piece)
    piece.clear()
  }
}

// This doesn't wait for the end, since whatever holds the other side may still be printing.
fn pass_on_rest(source: net.ConnId) {
  var rest = List<u8>()
  while Net.read_some(source, edit rest, max_held_bytes - rest.size) is :ok(count) and count > 0 {}
  if not rest.is_empty() { show(rest) }
}

// If the terminal has closed, there's nobody to tell.
fn show(piece: [u8]) {
  if Terminal.is_terminal(:output) {
    tasks.uncanceled(forever, () => io.write_stdout(piece)) catch _ {}
  } else {
    _ = Stderr.write(piece)
  }
}
