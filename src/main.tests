// These tests run the real main on a simulated machine, whose helpers only play scripts. The
// scripts in test/ use real processes.
import exec { Script }
import file_details
import net
import sim
import tasks
import unix
import server/scenarios {
  CommandResult, HostProcess, main_host, read_file, run_command, start_command, wait, write_file,
}
import ./audit
import ./wire

with scenarios

pub const run_line = "run --rules rules --papers papers --results results"

pub fn with_rules(text: Str, scene: fn()) {
  scenarios.run(
    main,
    autostart: false,
    files: [("rules", text), ("papers/key.txt", "the key")],
    () => {
      Exec.register("/bin/sh", Script { steps: [:sleep(1m)] }, ["work"])
      Exec.register("/bin/sh", Script { code: 3 }, ["break"])
      Exec.register("/bin/sh", Script { steps: [:sleep(24h)], ignores_signals: true }, ["hang"])
      Exec.register("/bin/sh", Script { runnable: false }, ["unfit"])
      scene()
    },
  )
}

test "a mistake in the rules stops the run before any helper starts" {
  with_rules("helper a\nrun work\nread /key", () => {
    expect run_command(run_line) == CommandResult {
      exit_code: 2,
      stderr: "gatekeeper: \"rules\", line 3: write a path below the papers folder, with no empty, . or .. part\n",
    }

    expect Exec.calls.is_empty()
  })
}

// Expects a run to report just these problems, to start nothing, and to leave the disk as it was.
pub fn expect_stopped(problems: [Str], command: Str = run_line) {
  before = disk_contents()
  stderr = problems.map(problem => "gatekeeper: \"rules\", {problem}\n").join("")
  expect run_command(command) == CommandResult { exit_code: 2, stderr }
  expect Exec.calls.is_empty() and disk_contents() == before
}

// Each file's contents, and the names outside the papers folder.
pub fn disk_contents() -> (Map<Text, List<u8>>, List<Text>) {
  entries = main_host().run_function(() => io.walk(".", folder => folder != "papers"))
  (main_host().edit_disk(disk => disk.files), entries.map(entry => entry.name))
}

pub fn write_earlier_results() {
  write_file("results/marks/checker/words.txt", "ann 5")
  write_file("results/access.log", "earlier\n")
}

pub const by_candidate = "helper checker\nrun work\nread scripts/*/q1.txt"

pub fn make_link(target: Path, place: Path) {
  main_host().run_function(() => file_details.make_symlink(target, place))
}

pub fn shut_folder(folder: Path) {
  main_host().run_function(() => file_details.chmod(folder, 0o100))
}

test "a mistake in the rules' form is reported alone" {
  with_rules("helper a\nrun work\nread nothing\nraed key.txt", () => {
    expect_stopped(["line 4: expected `helper`, `run`, `read` or `after`"])
  })
}

test "a circle is reported by its own first line, ahead of the check" {
  text = """
    helper report
      run work
      after total
    helper total
      run work
      after essays
      after moderator
    helper moderator
      run work
      after total
    helper essays
      run work
      read essays
    """

  with_rules(text, () => expect_stopped(["line 7: total would wait for itself"]))
}

test "an `after` line that names no helper is reported ahead of a circle" {
  with_rules("helper essays\nrun work\nafter essays\n\nhelper total\nrun work\nafter esays", () => {
    expect_stopped(["line 7: there's no helper named esays"])
  })
}

test "the rules may begin with a byte-order mark" {
  with_rules("\u{feff}helper a\nrun work", () => { expect run_command(run_line).exit_code == 0 })
}

// The commands of the helpers that have started, in order.
pub fn started() -> List<Text> { Exec.calls.map(words => words[2]) }

pub fn log_text() -> Text { read_file("results/access.log") else "" }

// Each entry's outcome, request and reason.
pub fn logged_reasons() -> List<Text> {
  audit.entries_in(log_text())
    .map(entry => { "{entry.outcome} {entry.request}: {entry.reason else ""}" })
}

// Runs `f` on the program's machine, with a connection to the gatekeeper.
fn as_caller(f: fn(net.Conn)) {
  main_host().run_function(() => f(net.connect_at("results/socket")))
}

test "a caller that's still waiting is logged, when the last helper ends or a signal comes" {
  with_rules("helper a\nrun work", () => {
    process = start_command(run_line)
    wait(30s)
    is_signaled = each(false, true)
    as_caller(_ => {
      _ = tasks.sleep(1s)
      if is_signaled { process.signal(:term) }
      expect process.wait_for_exit(40s) == if is_signaled { 143 } else { 0 }
    })

    expect logged_reasons() == ["refused : the gatekeeper was stopping"]
  })
}

test "a request that comes just after the last helper ends is still heard" {
  with_rules("helper a\nrun work", () => {
    process = start_command(run_line)
    wait(30s)
    as_caller(connection => {
      _ = tasks.sleep(30s + 100ms)
      connection.add("list\n")
      expect process.wait_for_exit(1s) == 0
    })

    expect logged_reasons() == ["refused list: the caller wasn't traced to a helper"]
  })
}

test "after a signal, the run waits for a log that's slow to take its last entries" {
  with_rules("helper a\nrun work", () => {
    process = start_command(run_line)
    wait(1s)
    as_caller(_ => {
      _lock = io.lock("results/access.log")
      process.signal(:term)
      _ = tasks.sleep(30s)
    })

    expect process.wait_for_exit(5s) == 143
    expect logged_reasons() == ["refused : the gatekeeper was stopping"]
  })
}

test "a run waits for as long as another program locks its log" {
  with_rules("helper a\nrun work", () => {
    process = start_command(run_line)
    wait(1s)
    as_caller(connection => {
      _lock = io.lock("results/access.log")
      connection.add("list\n")
      expect process.wait_for_exit(10m) is none
    })

    expect process.wait_for_exit(5s) == 0
    expect logged_reasons() == ["refused list: the caller wasn't traced to a helper"]
  })
}

test "a run whose log is missing an entry fails, though its helpers succeeded" {
  with_rules("helper a\nrun work", () => {
    process = start_command(run_line)
    wait(1s)
    main_host().edit_disk(disk => disk.free_bytes = 0)
    expect run_command("GATEKEEPER_SOCKET=results/socket list").exit_code == 1
    expect process.wait_for_exit(70s) == 1
    expect process.stderr().contains(`"request":"list"`)
    expect process.stderr().ends_with("gatekeeper: the log is missing 1 of its entries\n")
  })
}

test "however early a run ends, its caller is logged and its helpers are warned" {
  (last_command, is_signaled) = each(("work", true), ("unfit", true), ("unfit", false))
  with_rules("helper a\nrun work\nhelper b\nrun work\nhelper c\nrun {last_command}", () => {
    operation = each(1..=90)
    began = Clock.monotonic()
    process = start_command(run_line)
    (exit_code, caller) = sim.pause_at_file_operation(
      operation,
      1m,
      () => process.wait_for_exit(2m),
      _ => {
        connection = main_host().run_function(() => try_to_connect())
        if is_signaled { process.signal(:term) }
        connection
      },
    )

    if operation == 90 { expect caller is none }  // So no operation was left out.
    if caller is some(connection) {
      expect exit_code == if is_signaled { 143 } else { 2 }
      expect logged_reasons().size == if connection is none { 0 } else { 1 }

      // Helpers that had their minute have ended by themselves.
      working = Exec.calls.count(words => words.has("work"))
      expect Exec.signals.count(signal => signal is :term) == working
        or Clock.monotonic() - began >= 1m
    }
  })
}

fn try_to_connect() -> net.Conn? {
  net.connect_at("results/socket") catch _ { none }
}

// These are the simulator's own numbers.
const scene_pid = 2
const gatekeeper_pid = unix.first_child_pid
const first_helper_pid = unix.first_child_pid + 1

// Starts a run, and runs `f` on its machine as a child of the first helper.
pub fn as_first_helper(rules: Str, max_files: Int = 8192, f: fn(HostProcess)) {
  with_rules(rules, () => {
    Process.resource_limit.answer_next(:ok(max_files, max_files))
    for (pid, parent) in [(scene_pid, first_helper_pid), (first_helper_pid, gatekeeper_pid)] {
      stat = "{pid} (sh) S {parent}{" 1".repeat(18)}"
      main_host().edit_disk(disk => disk.write_file("/proc/{pid}/stat", stat))
    }

    process = start_command(run_line)
    wait(1s)
    main_host().run_function(() => f(process))
  })
}

pub fn send(bytes: [u8]) -> net.Conn {
  connection = net.connect_at("results/socket")
  connection.add(bytes)
  connection
}

// Sends these bytes and no more, and returns all that comes back.
pub fn finish(connection: net.Conn, bytes: [u8] = []) -> Text {
  connection.add(bytes)
  Net.shutdown(connection)
  wire.read_to_end(connection)
}

// What the author may do to the log during a run.
type Clearing = empty | shorten | remove | replace | move

fn Clearing.make(self) {
  log: Path = "results/access.log"
  match self {
    :empty => io.open_to_write(log).resize(0)
    :shorten => io.open_to_write(log).resize("earlier\n".size)
    :remove => io.remove(log)
    :replace => io.save(log, "")
    :move => io.rename(log, "results/old.log")
  }
}

test "however and whenever the log is cleared, no request fails and no later entry is lost" {
  clearing = each(Clearing.all)
  (request, expected) = each(
    ("get key.txt\n", "ok\n7\nthe keyend\n"),
    ("get other\n", "refused the rules don't give this helper that paper\n"),
    ("marks m\n1\n7end\n", "ok\nok\n"),
  )

  operation = each(1..=120)
  as_first_helper("helper a\nrun work\nread key.txt", process => {
    io.save("results/access.log", "earlier\nand later\n")
    (reply, was_cleared) = sim.pause_at_file_operation(
      operation,
      1s,
      () => finish(send(request)) catch e { "{e}" },
      _ => clearing.make() catch e { panic("the disk works: {e}") },
    )

    if operation == 120 { expect was_cleared is none }  // So no operation was left out.
    expect reply == expected
    expect finish(send("list\n")) == "ok\n8\nkey.txt\nend\n"
    added = log_text().trim_prefix("earlier\n").trim_prefix("and later\n")
    expect audit.entries_in(added).last()?.request == "list"
    expect process.wait_for_exit(2m) == 0
  })
}
