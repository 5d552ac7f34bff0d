// Launches marking helpers, and serves each only the exam files that it's allowed.
import cli
import error
import io
import sockets
import system
import ./launch
import ./rules { Rules }

// Launches marking helpers, and serves each only the exam files that it's allowed.
type Command =
  | run(Run)  // launch the helpers, and serve them until they've all ended

data Run {
  rules: cli.File,  // the helpers, and what each may read
}

Command is cli.Cli
Run is cli.Cli { rules as "--rules FILE" }

fn load_rules(file: Path) -> Rules {
  Rules.parse(io.read_text(file).trim_prefix("\u{feff}")) catch rules.Mistake(mistake) {
    fail error.other("{file}, line {mistake.line_number}: {system.unquoted_line(mistake.message)}")
  }
}

// Returns whether every helper succeeded.
fn run_exam(options: Run) -> Bool {
  exam = load_rules(options.rules.path())
  (_, running) = launch.start_all(exam.helpers, [])
  launch.wait_for_all(running)
}

fn run(options: Run) -> u8 {
  // A signal cancels the work, which then needs long enough to stop the helpers.
  (exit_code, received) = sockets.until_signal([:int, :term, :hup], launch.grace * 2, () => {
    has_succeeded = run_exam(options) catch e { return io.report(2, "gatekeeper: {e}") }
    if has_succeeded { 0 } else { 1 }
  })

  if received is some(signal) { Signals.exit_with_signal(signal) }
  exit_code
}

fn main() -> u8 {
  command = cli.read<Command>("gatekeeper") catch e { return cli.report(e) }
  match command {
    :run(options) => run(options)
  }
}
