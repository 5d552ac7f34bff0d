// One marking session: launches the helpers, and serves them until they've all ended.
import error
import exec
import io
import net
import sockets
import system
import tasks
import unix
import ./audit
import ./gate { Gate }
import ./kernel { Kernel }
import ./launch
import ./rules { Rules }

// After the last helper ends, this is the time to take and log the requests that it left behind.
const last_call = 200ms

// Returns whether every helper succeeded.
pub fn run(rules_file: Path, papers_folder: Path, results: Path) -> Bool {
  exam = load_rules(rules_file)
  check_kernel()
  papers = io.Folder.open_to_read(papers_folder)
  if io.is_within(results, papers_folder) or io.is_within(papers_folder, results) {
    fail error.other("the papers and the results need separate folders, neither inside the other")
  }

  io.make_private_folders(results)
  _lock = io.lock("{results}/", 0s) catch io.Error { reason: :busy, .. } {
    fail error.other("another gatekeeper is using {results}")
  }

  marks = io.Folder.open_or_create("{results}/marks")
  socket: Path = "{results}/socket"
  listener = net.listen_at(socket)

  // Nothing is accepted until the roster is complete, so an early caller just waits.
  (roster, running) = launch.start_all(exam.helpers, helper_settings(socket))
  gate = Gate { roster, papers, marks, log: "{results}/access.log" }
  has_succeeded = tasks.cancel_when(
    () => {
      all_succeeded = launch.wait_for_all(running)
      _ = tasks.sleep(last_call)
      all_succeeded
    },
    () => serve(gate, listener),
  )

  as_cleanup(() => io.remove(socket))
  has_succeeded
}

// Answers callers until it's canceled.
fn serve(gate: Gate, listener: net.Conn) {
  with audit.Turn = audit.one_at_a_time() {
    tasks.workers(() => listener.next_client(), connection => gate.answer(connection))
  }
}

fn load_rules(file: Path) -> Rules {
  Rules.parse(io.read_text(file).trim_prefix("\u{feff}")) catch rules.Mistake(mistake) {
    fail error.other("{file}, line {mistake.line_number}: {system.unquoted_line(mistake.message)}")
  }
}

// A kernel that can't confirm a caller would have every helper refused, so this says why instead.
fn check_kernel() {
  match Sockets.pair() {
    :ok(near, _far) => if not Kernel.is_caller_alive(near) {
      fail error.other("this needs Linux 6.5 or later and /proc, to tell when a pid is recycled")
    }
    :failed(reason) => fail error.other("can't make a socket: {reason}")
  }
}

// Both paths are absolute, since a helper may change its working folder.
fn helper_settings(socket: Path) -> List<exec.EnvVar> {
  :ok(program) = Process.program_path() else fail error.other("can't find this program's file")
  [exec.any_env("GATEKEEPER", program), exec.any_env("GATEKEEPER_SOCKET", io.real_path(socket))]
}
