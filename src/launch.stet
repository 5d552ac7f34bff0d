// Starts the helpers, and waits for them.
import error
import exec
import tasks
import unix
import ./callers { Enrolled, Launched }
import ./rules { Helper, HelperName }

// How long a helper has to clean up, between SIGTERM and SIGKILL.
const grace = 3s

// Dropping it kills the helper, along with all that it started.
pub type Running { name: HelperName, child: exec.Child }

// The helpers that have started, and why the next one couldn't, if the launch was cut short.
pub data Launch { running: List<Running>, failure: error.Error? }

pub fn start_all(helpers: [Helper], settings: [exec.EnvVar]) -> Launch {
  claim before Enrolled.add(entry) { helpers.has(entry.helper) }

  var running = List<Running>()
  for helper in helpers {
    running.push(start(helper, settings) catch e { return Launch { running, failure: e } })
  }

  Launch { running, failure: none }
}

// Starts a helper, and puts it on the roster.
fn start(helper: Helper, settings: [exec.EnvVar]) -> Running {
  child = spawn(helper, settings)

  // A helper that has already ended has no root, and can't call.
  if callers.find_root(Exec.pid(child), Process.pid()) is some(root) {
    Enrolled.add(Launched { root, helper })
  }

  Running { name: helper.name, child }
}

// A tree puts a small process between the gatekeeper and the helper. That's the helper's root. It
// adopts the helper's orphans, so they can still be traced, and kills them when the helper ends.
fn spawn(helper: Helper, settings: [exec.EnvVar]) -> exec.Child {
  options = exec.Start { output: :inherit, error: :inherit, group: :tree(0s), settings }
  match exec.start(exec.any_program("/bin/sh", ["-c", helper.command]), options) {
    :started(child) => child
    :not_runnable => fail error.other("can't start {helper.name}: /bin/sh isn't a program")
    :failed(reason) => fail error.other("can't start {helper.name}: {reason}")
  }
}

// Returns whether they all succeeded. If the task is canceled, it stops those that are left.
pub fn wait_for_all(running: [Running]) -> Bool {
  tasks.map(running, helper => helper.wait()).all(has_succeeded => has_succeeded)
}

fn Running.wait(self) -> Bool {
  match exec.wait_for_end(@child) {
    :exited(0) => return true
    :exited(code) => Log.line("gatekeeper: {@name} failed with exit code {code}")
    :killed(signal) => Log.line("gatekeeper: {@name} was killed by signal {signal}")
    :timed_out => @stop()
    :gone => panic("each helper is waited for only once")
  }

  false
}

pub fn stop_all(running: [Running]) { _ = tasks.map(running, helper => helper.stop()) }

fn Running.stop(self) {
  _ = exec.stop(@child, :term, grace)
  Log.line("gatekeeper: {@name} was stopped")
}
