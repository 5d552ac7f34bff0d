// What the tests of whole runs share. They run the real main on a simulated machine, whose helpers
// only play scripts, and each subject has a .tests file of its own. The scripts in test/ use real
// processes.
import exec { Script }
import file_details
import net
import unix
import server/scenarios {
  CommandResult, HostProcess, main_host, read_file, run_command, start_command, wait, write_file,
}
import ./audit
import ./wire

with scenarios

pub const run_line = "run --rules rules --papers papers --results results"

// Runs `scene` on a machine that has these rules and one paper. A helper may `run` any of the four
// commands below.
pub fn with_rules(text: Str, scene: fn()) {
  scenarios.run(
    main,
    autostart: false,
    files: [("rules", text), ("papers/key.txt", "the key")],
    () => {
      Exec.register("/bin/sh", Script { steps: [:sleep(1m)] }, ["work"])
      Exec.register("/bin/sh", Script { code: 3 }, ["break"])
      Exec.register("/bin/sh", Script { steps: [:sleep(24h)], ignores_signals: true }, ["hang"])
      Exec.register("/bin/sh", Script { runnable: false }, ["unfit"])
      scene()
    },
  )
}

// Expects a run to report just these problems, to start nothing, and to leave the disk as it was.
pub fn expect_stopped(problems: [Str], command: Str = run_line) {
  before = disk_contents()
  stderr = problems.map(problem => "gatekeeper: \"rules\", {problem}\n").join("")
  expect run_command(command) == CommandResult { exit_code: 2, stderr }
  expect Exec.calls.is_empty() and disk_contents() == before
}

// Each file's contents, and the names outside the papers folder.
pub fn disk_contents() -> (Map<Text, List<u8>>, List<Text>) {
  entries = main_host().run_function(() => io.walk(".", folder => folder != "papers"))
  (main_host().edit_disk(disk => disk.files), entries.map(entry => entry.name))
}

pub fn write_earlier_results() {
  write_file("results/marks/checker/words.txt", "ann 5")
  write_file("results/access.log", "earlier\n")
}

// Rules that reach into each candidate's folder, where a link or a shut folder can hide a paper.
pub const by_candidate = "helper checker\nrun work\nread scripts/*/q1.txt"

pub fn make_link(target: Path, place: Path) {
  main_host().run_function(() => file_details.make_symlink(target, place))
}

pub fn shut_folder(folder: Path) {
  main_host().run_function(() => file_details.chmod(folder, 0o100))
}

// The commands of the helpers that have started, in order.
pub fn started() -> List<Text> { Exec.calls.map(words => words[2]) }

pub fn log_text() -> Text { read_file("results/access.log") else "" }

// Each entry's outcome, request and reason.
pub fn logged_reasons() -> List<Text> {
  audit.entries_in(log_text())
    .map(entry => "{entry.outcome} {entry.request}: {entry.reason else ""}")
}

// These are the simulator's own numbers.
const scene_pid = 2
const gatekeeper_pid = unix.first_child_pid
const first_helper_pid = unix.first_child_pid + 1

// Starts a run, and runs `f` on its machine as a child of the first helper.
pub fn as_first_helper(rules: Str, max_files: Int = 8192, f: fn(HostProcess)) {
  with_rules(rules, () => {
    Process.resource_limit.answer_next(:ok(max_files, max_files))
    for (pid, parent) in [(scene_pid, first_helper_pid), (first_helper_pid, gatekeeper_pid)] {
      stat = "{pid} (sh) S {parent}{" 1".repeat(18)}"
      main_host().edit_disk(disk => disk.write_file("/proc/{pid}/stat", stat))
    }

    process = start_command(run_line)
    wait(1s)
    main_host().run_function(() => f(process))
  })
}

// Connects to the gatekeeper and sends these bytes.
pub fn send(bytes: [u8]) -> net.Conn {
  connection = net.connect_at("results/socket")
  connection.add(bytes)
  connection
}

// Sends these bytes and no more, and returns all that comes back.
pub fn finish(connection: net.Conn, bytes: [u8] = []) -> Text {
  connection.add(bytes)
  Net.shutdown(connection)
  wire.read_to_end(connection)
}
