// How far each helper has got, for those that wait for it.
import error
import net
import tasks
import ./shortfalls { Shortfalls }

// How often the saves of a helper that has ended are looked at, to see whether they've stalled.
const time_to_stall = 200ms

const changed = tasks.Notify.new()
const gave_up = tasks.Notify.new()

pub type HelperOutcome =
  | succeeded
  | failed
  | skipped      // One that it names didn't succeed.
  | left_out     // No `--only` names it.
  | not_started  // Its time came, but it couldn't start, or the run was already ending.

shared port Progress = Board {
  begin_request,
  end_request,
  has_requests,
  end,
  has_ended,
  settle,
  outcome_of,
  give_up,
  failure_to_start,
}

default Progress = Board {}

type Board {
  requests: Map<Text, Set<Int>> = Map(),
  last_request: Int = 0,
  ended: Set<Text> = Set(),
  outcomes: Map<Text, HelperOutcome> = Map(),
  first_failure: error.Error? = none,
}

fn Board.begin_request(edit self, helper: Str) -> Int {
  @last_request += 1
  @requests.get_or_insert(helper, Set()).add(@last_request)
  @last_request
}

fn Board.end_request(edit self, helper: Str, id: Int) {
  @requests.get_or_insert(helper, Set()).swap_remove(id)
  if not @has_requests(helper) { changed.derive_from_text(helper).wake_all() }
}

fn Board.has_requests(self, helper: Str) -> Bool {
  @requests.get(helper) is some(ids) and not ids.is_empty()
}

fn Board.end(edit self, helper: Str) {
  @ended.add(helper)
  changed.derive_from_text(helper).wake_all()
}

fn Board.has_ended(self, helper: Str) -> Bool { @ended.has(helper) }

fn Board.settle(edit self, helper: Str, outcome: HelperOutcome) {
  claim @outcomes.get(helper) == outcome
  claim every other: Text {
    other == helper or @outcomes.get(other) == (old @outcomes).get(other)
  }

  @outcomes[helper] = outcome
  changed.derive_from_text(helper).wake_all()
}

fn Board.outcome_of(self, helper: Str) -> HelperOutcome? { @outcomes.get(helper) }

fn Board.give_up(edit self, take failure: error.Error) {
  if @first_failure is none { @first_failure = failure }
  gave_up.wake_all()
}

fn Board.failure_to_start(self) -> error.Error? { @first_failure }

// A list or a save that's under way. Its helper's outcome isn't settled until this is dropped.
pub unique type Pending { helper: Text, id: Int } cleanup Progress.end_request(helper, id)

// A helper can't have ended while its caller is alive. So call this with no wait since the caller
// was confirmed.
pub fn Pending.new(helper: Str) -> Pending {
  Pending { helper, id: Progress.begin_request(helper) }
}

// Records that this request's marks couldn't be saved.
pub fn Pending.lose_marks(self, name: Str) { Shortfalls.lose_marks(@helper, name, @id) }

// Records that they've been saved.
pub fn Pending.keep_marks(self, name: Str) { Shortfalls.keep_marks(@helper, name, @id) }

// Runs until it's canceled. Once a helper has ended, all that it sent is there to be read, and then
// the connection's end. So if there's nothing to read, it has handed the connection to another
// process, which mustn't hold up those that wait for the helper.
pub fn Pending.release_if_stalled(self, connection: net.ConnId) {
  _ = changed.derive_from_text(@helper).wait_until(forever, () => Progress.has_ended(@helper))
  while tasks.sleep(time_to_stall) is :woke {
    if net.read_would_block(connection) { Progress.end_request(@helper, @id) }
  }
}

// Records that a helper has ended, and waits for the lists and saves that it left under way.
pub fn finish_requests(helper: Str) {
  Progress.end(helper)
  wait_for(helper, () => not Progress.has_requests(helper))
}

pub fn settle(helper: Str, outcome: HelperOutcome) { Progress.settle(helper, outcome) }

// Waits until that helper has ended, or been skipped or left out.
pub fn wait_for_outcome(helper: Str) -> HelperOutcome {
  claim Progress.outcome_of(helper) returned some(result)

  wait_for(helper, () => Progress.outcome_of(helper) is not none)
  Progress.outcome_of(helper) else panic("a wait that can't be canceled ends with an outcome")
}

// A cancel ends every helper and request, so it needn't end this wait.
fn wait_for(helper: Str, test: nonblocking fn() -> Bool) {
  _ = tasks.uncanceled(forever, () => changed.derive_from_text(helper).wait_until(forever, test))
}

// Records why a helper couldn't start, which ends the run.
pub fn give_up(take failure: error.Error) { Progress.give_up(failure) }

pub fn failure_to_start() -> error.Error? { Progress.failure_to_start() }

pub fn has_given_up() -> Bool { failure_to_start() is not none }

// Runs `f`, and cancels it as a signal would if a helper can't start.
pub fn until_given_up(f: fn() -> Bool) -> Bool {
  tasks.cancel_when(f, () => { _ = gave_up.wait_until(forever, has_given_up) })
}
