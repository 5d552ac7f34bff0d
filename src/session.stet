// One marking session: launches the helpers, and serves them until they've all ended.
import error
import exec
import io
import net
import semaphore
import sockets
import system
import tasks
import unix
import ./audit
import ./callers { Enrolled, Enrollment, Roster }
import ./check
import ./gate { Gate }
import ./kernel { Kernel }
import ./launch { Running }
import ./listing
import ./progress
import ./reception { Reception }
import ./results { Results }
import ./room
import ./rules { Helper, Mistake, Rules }
import ./selection { Selection, is_wanted }
import ./shortfalls
import ./terminal

// After the last helper ends, this is the time to finish the requests that aren't waited for.
const last_call = 200ms

// The check of the `read` lines has stopped the run.
pub data Problems { messages: List<LogLine> }

// Runs the helpers that `only` names, or all of them if it's empty. Returns whether each of those
// ran and succeeded, every entry was logged, no list had papers hidden from it and no marks were
// lost. Fails if the run or one of its helpers can't start.
pub fn run(rules_file: Path, papers_folder: Path, results_folder: Path, only: [Text]) -> Bool {
  // The gate serves the author's papers folder, to the helpers in the author's rules.
  claim before Reception.serve(reception) {
    any io.Folder.open_to_read(path) returned papers {
      identical(path, papers_folder) and identical(papers, reception.gate.papers)
    }
  }

  claim before launch.start(helper, _) {
    any load_rules(file) returned exam { identical(file, rules_file) and exam.helpers.has(helper) }
  }

  // A helper that's left out never starts. Only its start puts a helper on the roster, so no caller
  // can be traced to it and save marks under its name.
  claim before launch.start(helper, _) { is_wanted(helper.name, only) }

  // No helper starts before all those it names have succeeded.
  claim before launch.start(helper, _) { launch.is_ready(helper) }
  claim never uses exec.start except [launch.start]
  claim never uses Enrolled.add except [launch.start]

  // Without `--only`, it succeeds only if every helper in the rules did.
  claim if succeeds and result and only.is_empty() {
    any load_rules(_) returned exam {
      every helper in exam.helpers { progress.wait_for_outcome(helper.name) returned :succeeded }
    }
  }

  // With it, only if every helper that it names did.
  claim if succeeds and result {
    every name in only { progress.wait_for_outcome(name) returned :succeeded }
  }

  // A helper counts as having succeeded only if it was started, and then seen to succeed.
  claim before progress.settle(name, outcome) {
    if outcome is :succeeded {
      any launch.Running.finish(running) returned :succeeded { running.name == name }
    }
  }

  // Nothing is started or written unless these helpers passed the check, in these papers.
  claim before launch_and_serve(launched, papers, _, _) {
    any check.find_problems(helpers, folder) returned problems {
      problems.is_empty() and helpers == launched and identical(folder, papers)
    }
  }

  // Those are all the helpers that the author asked for, and each `--only` names one of them.
  claim before launch_and_serve(launched, _, _, _) {
    any load_rules(_) returned exam {
      every helper in exam.helpers { launched.has(helper) == is_wanted(helper.name, only) }
    }
  }

  claim before launch_and_serve(launched, _, _, _) {
    every name in only {
      any helper in launched { helper.name == name }
    }
  }

  claim never uses files except [files.read, launch_and_serve]
  claim never uses programs except [launch_and_serve]

  // It succeeds only if no list had papers hidden from it, and no list comes after that's asked.
  claim if succeeds and result {
    any shortfalls.paths_that_hid_papers() returned paths { paths.is_empty() }
  }

  claim before listing.papers_matching(_, _, _) { shortfalls.paths_that_hid_papers never called }

  // No helper starts on a kernel that can't confirm a caller.
  claim before launch_and_serve(_, _, _, _) { Kernel.is_caller_alive returned true }

  // There's room for two requests at once from each helper that could be running.
  claim before Reception.serve(reception) {
    any launch.start_all(launched, _) returned _ {
      reception.places >= 2 * room.most_at_once(launched)
    }
  }

  // Once it's listening, every way out looks for callers.
  claim after net.listen_at(_) returned _ { Net.accept called }

  exam = load_rules(rules_file)
  Selection { chosen, left_out } = Selection.of(exam.helpers, only)
  check_kernel()
  places = room.for_requests(chosen, room.file_limit(), terminal.is_in_reach())
  papers = io.Folder.open_to_read(papers_folder)
  if io.is_within(results_folder, papers_folder) or io.is_within(papers_folder, results_folder) {
    fail error.other("the papers and the results need separate folders, neither inside the other")
  }

  problems = check.find_problems(chosen, papers)
  if not problems.is_empty() {
    fail Problems { messages: problems.map(problem => describe(rules_file, problem)) }
  }

  for helper in left_out { launch.leave_out(helper) }

  has_succeeded = with Enrolled = Enrollment(Roster { gatekeeper_pid: Process.pid() }),
      callers.RosterLock = semaphore.Semaphore.new(1),
      audit.LogLock = audit.one_at_a_time() {
    launch_and_serve(chosen, papers, results_folder, places)
  }

  has_losses = report_losses(chosen)
  has_succeeded and not has_losses
}

fn launch_and_serve(
  helpers: [Helper],
  take papers: io.Folder,
  results_folder: Path,
  places: Int,
) -> Bool {
  claim before launch.start_all(launched, _) { launched == helpers }
  claim before launch.start(helper, _) { helpers.has(helper) and launch.is_ready(helper) }
  claim if succeeds and result {
    every helper in helpers { progress.wait_for_outcome(helper.name) returned :succeeded }
  }

  results = Results.open(results_folder)
  gate = Gate { papers, marks: results.open_marks(), log: results.log() }
  settings = helper_settings(results)
  socket = results.socket()
  reception = Reception { gate, listener: net.listen_at(socket), socket, places }

  // Nothing is accepted until the first helpers are on the roster, so an early caller just waits.
  running = launch.start_all(helpers, settings)
  has_succeeded = if progress.has_given_up() {
    stop_before_serving(reception, running)
    false
  } else {
    serve_during(reception, () => launch.finish_all(helpers, running, settings))
  }

  if progress.failure_to_start() is some(e) { fail e }
  has_succeeded
}

// The callers are refused first, while they can still be traced to their helpers.
fn stop_before_serving(reception: Reception, running: [Running]) {
  reception.turn_away_waiting()
  launch.stop_all(running)
}

// Answers callers until just after `work` has ended. Both are canceled if a helper can't start.
fn serve_during(reception: Reception, work: fn() -> Bool) -> Bool {
  progress.until_given_up(
    () => tasks.cancel_when(
      () => {
        has_succeeded = work()
        _ = tasks.sleep(last_call)
        has_succeeded
      },
      () => reception.serve(),
    )
  )
}

// Reports each thing that fails a run whatever its helpers' exit codes, and returns whether there
// was any.
fn report_losses(helpers: [Helper]) -> Bool {
  unlogged = audit.lost_entries()
  if unlogged > 0 {
    Log.line("gatekeeper: the log is missing {unlogged} of its entries")
  }

  hiding = shortfalls.paths_that_hid_papers()
  for path in hiding {
    Log.line("gatekeeper: the run failed, since {path} hid papers from a list")
  }

  unsaved = helpers.flat_map(helper => {
    shortfalls.lost_marks(helper.name).map(name => "{helper.name}/{name}")
  })

  for path in unsaved {
    Log.line("gatekeeper: the run failed, since the marks {path} couldn't be saved")
  }

  unlogged > 0 or not hiding.is_empty() or not unsaved.is_empty()
}

fn load_rules(file: Path) -> Rules {
  Rules.parse(io.read_text(file)) catch rules.Mistake(mistake) {
    fail error.other(describe(file, mistake))
  }
}

fn describe(file: Path, mistake: Mistake) -> LogLine {
  "{file}, line {mistake.line_number}: {system.unquoted_line(mistake.message)}"
}

// A kernel that can't confirm a caller would have every helper refused, so this says why instead.
fn check_kernel() {
  match Sockets.pair() {
    :ok(near, _far) => if not Kernel.is_caller_alive(near) {
      fail error.other("this needs Linux 6.5 or later and /proc, to tell when a pid is recycled")
    }
    :failed(reason) => fail error.other("can't make a socket: {reason}")
  }
}

// Both paths are absolute, since a helper may change its working folder.
fn helper_settings(results: Results) -> List<exec.EnvVar> {
  :ok(program) = Process.program_path() else fail error.other("can't find this program's file")
  socket = results.absolute_socket()
  [exec.any_env("GATEKEEPER", program), exec.any_env("GATEKEEPER_SOCKET", socket)]
}
