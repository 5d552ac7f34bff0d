// Launches marking helpers, and serves each only the exam files that it's allowed.
import cli
import error
import io
import settings
import sockets
import system
import ./client
import ./reasons
import ./session

// Launches marking helpers, and serves each only the exam files that it's allowed.
type Command =
  | run(Run)  // launch the helpers, and serve them until they've all ended
  | list  // in a helper: print the paths of the papers that it may read
  | get(path: Text)  // in a helper: print a paper
  | marks(name: Text, file: cli.File)  // in a helper: save a file of marks under that name
  | list_marks  // in a helper: print HELPER/NAME for the marks of those that it waited for
  | get_marks(path: Text)  // in a helper: print the marks at one of those paths

data Run {
  rules: cli.File,    // the helpers, and what each may read
  papers: cli.File,   // the folder of exam files
  results: cli.File,  // the folder for the marks and the log
  only: List<Text>,   // run this helper, and leave out those that no --only names
}

Command is cli.Cli

Run is cli.Cli {
  rules as "--rules FILE",
  papers as "--papers FOLDER",
  results as "--results FOLDER",
  only as "--only NAME"
}

// A signal cancels the work, which then has this long to stop the helpers and finish the log.
const time_to_stop = 1m

fn run(options: Run) -> u8 {
  (exit_code, received) = sockets.until_signal([:int, :term, :hup], time_to_stop, () => {
    has_succeeded = session.run(
      options.rules.path(),
      options.papers.path(),
      options.results.path(),
      options.only,
    ) catch e {
      match e {
        session.Problems(problems) => for message in problems.messages {
          Log.line("gatekeeper: {message}")
        }
        else => Log.line("gatekeeper: {e}")
      }

      return u8(2)
    }

    if has_succeeded { 0 } else { 1 }
  })

  if received is some(signal) { Signals.exit_with_signal(signal) }
  exit_code
}

fn report(exit_code: u8, message: Str) -> u8 {
  io.report(exit_code, "gatekeeper: {system.unquoted_line(message)}")
}

fn main() -> u8 {
  command = cli.read<Command>("gatekeeper") catch e { return cli.report(e) }
  {
    match command {
      :run(options) => return run(options)
      :list => client.list()
      :get(path) => client.get(path)
      :marks(name, file) => client.send_marks(name, file.path())
      :list_marks => client.list_marks()
      :get_marks(path) => client.get_marks(path)
    }
  } catch e {
    return match e {
      client.Denial(:refused(reason)) => report(1, "refused: {reason}")
      error.Error(problem) => report(2, "{problem}")
      settings.Invalid(problem) => report(2, "{problem}")
      client.Denial(:failed(reason)) => report(3, "failed: {reason}")
      reasons.Broken(broken) => report(3, "failed: {broken.message}")
      io.Error(problem) => report(3, "failed: {problem}")
    }
  }

  0
}
