// Launches marking helpers, and serves each only the exam files that it's allowed.
import cli
import error
import io
import system
import ./rules { Rules }

// Launches marking helpers, and serves each only the exam files that it's allowed.
type Command =
  | run(Run)  // launch the helpers, and serve them until they've all ended

data Run {
  rules: cli.File,  // the helpers, and what each may read
}

Command is cli.Cli
Run is cli.Cli { rules as "--rules FILE" }

fn load_rules(file: Path) -> Rules {
  Rules.parse(io.read_text(file).trim_prefix("\u{feff}")) catch rules.Mistake(mistake) {
    fail error.other("{file}, line {mistake.line_number}: {system.unquoted_line(mistake.message)}")
  }
}

fn main() -> u8 {
  command = cli.read<Command>("gatekeeper") catch e { return cli.report(e) }
  match command {
    :run(options) => {
      _ = load_rules(options.rules.path()) catch e { return io.report(2, "gatekeeper: {e}") }
      0
    }
  }
}
