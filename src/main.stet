// Launches marking helpers, and serves each only the exam files that it's allowed.
import cli
import io
import sockets
import ./launch
import ./session

// Launches marking helpers, and serves each only the exam files that it's allowed.
type Command =
  | run(Run)  // launch the helpers, and serve them until they've all ended

data Run {
  rules: cli.File,    // the helpers, and what each may read
  papers: cli.File,   // the folder of exam files
  results: cli.File,  // the folder for the marks and the log
}

Command is cli.Cli

Run is cli.Cli {
  rules as "--rules FILE", papers as "--papers FOLDER", results as "--results FOLDER"
}

fn run(options: Run) -> u8 {
  // A signal cancels the work, which then needs long enough to stop the helpers.
  (exit_code, received) = sockets.until_signal([:int, :term, :hup], launch.grace * 2, () => {
    has_succeeded = session.run(
      options.rules.path(),
      options.papers.path(),
      options.results.path(),
    ) catch e {
      return io.report(2, "gatekeeper: {e}")
    }

    if has_succeeded { 0 } else { 1 }
  })

  if received is some(signal) { Signals.exit_with_signal(signal) }
  exit_code
}

fn main() -> u8 {
  command = cli.read<Command>("gatekeeper") catch e { return cli.report(e) }
  match command {
    :run(options) => run(options)
  }
}
