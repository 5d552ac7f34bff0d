// Starts each helper when its time comes, and waits for them all.
import error
import exec
import semaphore
import tasks
import unix
import ./callers { Enrolled, Launched }
import ./ledger
import ./progress { HelperOutcome }
import ./rules { Helper, HelperName }
import ./shortfalls
import ./terminal

// How long a helper has to clean up, between SIGTERM and SIGKILL.
const grace = 3s

// A signal takes a moment to cancel the work, so one that comes just before a helper ends may be
// noticed just after.
const time_to_notice_signal = 10ms

// Dropping it kills the helper, along with all that it started.
pub type Running { pub readonly name: HelperName, child: exec.Child }

pub spec fn is_ready(helper: Helper) -> Bool {
  every line in helper.afters { progress.wait_for_outcome(line.name) returned :succeeded }
}

pub spec fn has_lost_nothing(helper: Str) -> Bool {
  any shortfalls.lost_marks(asked) returned names { asked == helper and names.is_empty() }
}

// A helper that's left out hasn't succeeded in this run, so any that waits for it is skipped.
pub fn leave_out(helper: Helper) {
  Log.line("gatekeeper: {helper.name} was left out")
  progress.settle(helper.name, :left_out)
}

// Starts the helpers that wait for no other, as far as the first that can't start.
pub fn start_all(helpers: [Helper], settings: [exec.EnvVar]) -> List<Running> {
  claim before start(helper, _) { helpers.has(helper) and helper.afters.is_empty() }

  var running = List<Running>()
  for helper in helpers {
    if helper.afters.is_empty() { running.push(start_or_give_up(helper, settings) else break) }
  }

  running
}

// A helper that can't start ends the whole run, so no other is tried after it.
fn start_or_give_up(helper: Helper, settings: [exec.EnvVar]) -> Running? {
  if progress.has_given_up() { return none }
  some(start(helper, settings)) catch e {
    progress.give_up(e)
    none
  }
}

// Starts a helper, and puts it on the roster.
fn start(helper: Helper, settings: [exec.EnvVar]) -> Running {
  claim if succeeds { result.name == helper.name }
  claim before Enrolled.add(entry) { entry.helper == helper }

  // What it's offered is fixed before it can ask.
  claim before spawn(_, _) { ledger.make_offer(helper) called }

  ledger.make_offer(helper)
  child = spawn(helper, settings)

  // A helper that has already ended has no root, and can't call.
  if callers.find_root(Exec.pid(child), Process.pid()) is some(root) {
    Enrolled.add(Launched { root, helper })
  }

  Running { name: helper.name, child }
}

// A tree puts a small process between the gatekeeper and the helper. That's the helper's root. It
// adopts the helper's orphans, so they can still be traced, and kills them when the helper ends.
fn spawn(helper: Helper, settings: [exec.EnvVar]) -> exec.Child {
  plain = exec.Start { output: :inherit, error: :inherit, group: :tree(0s), settings }
  (setup, options) = if terminal.is_in_reach() {
    (terminal.shell_setup, terminal.set_apart(plain))
  } else {
    ("", plain)
  }

  match exec.start(exec.any_program("/bin/sh", ["-c", "{setup}{helper.command}"]), options) {
    :started(child) => child
    :not_runnable => fail error.other("can't start {helper.name}: /bin/sh isn't a program")
    :failed(reason) => fail error.other("can't start {helper.name}: {reason}")
  }
}

// Waits for those that are running, and starts or skips the rest. Returns whether they all
// succeeded. If the task is canceled, it stops those that are running, and starts no more.
pub fn finish_all(helpers: [Helper], running: [Running], settings: [exec.EnvVar]) -> Bool {
  // Those that start_all has started aren't started again.
  claim before start(helper, _) {
    helpers.has(helper) and not helper.afters.is_empty() and is_ready(helper)
  }

  claim if result {
    every helper in helpers { progress.wait_for_outcome(helper.name) returned :succeeded }
  }

  waiting = helpers.filter(helper => not helper.afters.is_empty())
  _ = tasks.all(
    () => tasks.map(running, helper => progress.settle(helper.name, helper.finish())),
    () => tasks.map(waiting, helper => progress.settle(helper.name, run_or_skip(helper, settings))),
  )

  for at, helper in helpers {
    invariant every earlier in helpers[..at] {
      progress.wait_for_outcome(earlier.name) returned :succeeded
    }

    if progress.wait_for_outcome(helper.name) is not :succeeded { return false }
  }

  true
}

fn run_or_skip(helper: Helper, settings: [exec.EnvVar]) -> HelperOutcome {
  claim start.calls.size <= 1
  claim before start(started, _) { started == helper and is_ready(helper) }

  if first_that_failed(helper) is some(name) {
    Log.line("gatekeeper: {helper.name} was skipped, since {name} didn't succeed")
    return :skipped
  }

  running = start_in_turn(helper, settings) else return :not_started
  running.finish()
}

// Waits for all those that it names, and returns the first that didn't succeed.
fn first_that_failed(helper: Helper) -> Text? {
  claim if result is none { is_ready(helper) }
  claim if result is none {
    every line in helper.afters { has_lost_nothing(line.name) }
  }

  for line in helper.afters { _ = progress.wait_for_outcome(line.name) }

  // A save that was handed to another process may have failed since the outcome was settled.
  for line in helper.afters {
    if progress.wait_for_outcome(line.name) is not :succeeded { return line.name }
    if not shortfalls.lost_marks(line.name).is_empty() { return line.name }
  }

  none
}

// Starts a helper while callers are being answered. Returns none if the run is ending.
fn start_in_turn(helper: Helper, settings: [exec.EnvVar]) -> Running? {
  _ = tasks.sleep(time_to_notice_signal)
  semaphore.with_permit(callers.RosterLock, () => {
    if tasks.is_canceled() { none } else { start_or_give_up(helper, settings) }
  }) catch _ {
    none
  }
}

fn Running.finish(self) -> HelperOutcome {
  claim if result is :succeeded {
    any exec.wait_for_end(child) returned :exited(0) { identical(child, @child) }
      and shortfalls.had_papers_hidden(@name) returned false
      and has_lost_nothing(@name)
  }

  claim before shortfalls.had_papers_hidden(_) { progress.finish_requests(@name) returned _ }
  claim before shortfalls.lost_marks(_) { progress.finish_requests(@name) returned _ }

  has_exited_well = @wait()
  progress.finish_requests(@name)
  is_complete = not shortfalls.had_papers_hidden(@name) and shortfalls.lost_marks(@name).is_empty()
  if has_exited_well and is_complete { :succeeded } else { :failed }
}

// Returns whether it exited with 0.
fn Running.wait(self) -> Bool {
  match @attend(() => exec.wait_for_end(@child)) {
    :exited(0) => return true
    :exited(code) => Log.line("gatekeeper: {@name} failed with exit code {code}")
    :killed(signal) => Log.line("gatekeeper: {@name} was killed by signal {signal}")
    :timed_out => @stop()
    :gone => panic("each helper is waited for only once")
  }

  false
}

pub fn stop_all(running: [Running]) { _ = tasks.map(running, helper => helper.stop()) }

fn Running.stop(self) {
  _ = tasks.uncanceled(forever, () => @attend(() => exec.stop(@child, :term, grace)))
  Log.line("gatekeeper: {@name} was stopped")
}

// Runs `f`, and meanwhile passes on what the helper prints, if it was set apart from a terminal.
fn Running.attend(self, f: fn() -> exec.StopResult) -> exec.StopResult {
  tty = Exec.stream(@child, :input) else return f()
  terminal.attend(tty, Exec.stream(@child, :output) else Exec.stream(@child, :error), f)
}
