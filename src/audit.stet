// The log of every grant and refusal, which has a line of JSON for each.
import io
import json { Json }
import semaphore
import system
import tasks
import ./callers { Caller }

// A request is granted or refused, or fails. One that was granted may still fail afterward, and
// marks get a second entry once they're saved.
pub type RequestOutcome = granted | refused | failed | saved

// `helper` is left out for a stranger. JSON's escapes keep a request from forging a line.
pub data Entry is Json {
  time: Moment,
  outcome: RequestOutcome,
  helper: Text?,
  pid: Int?,
  request: Text,
  reason: Text?,
}

// Who asked for what.
pub data Visit { caller: Caller, request: Text }

// Tasks line up here to write. Thousands that polled for the file's lock would starve its holder.
pub shared port LogLock = semaphore.Semaphore

pub fn one_at_a_time() -> semaphore.Semaphore { semaphore.Semaphore.new(1) }

// The lines that are waiting for a turn. Whoever has the next one writes them all, so a crowd of
// refusals costs a few syncs, and fits in the time that a shutdown has.
shared port Backlog = Lines { add, take_all, lose, lost_count }

default Backlog = Lines {}

type Lines { waiting: List<Text> = [], lost: Int = 0 }

fn Lines.add(edit self, line: Str) {
  claim @waiting == old @waiting + [line]

  @waiting.push(line)
}

fn Lines.take_all(edit self) -> List<Text> {
  claim result == old @waiting and @waiting.is_empty()

  replace(edit @waiting, [])
}

fn Lines.lose(edit self, count: Size) { @lost += count }

fn Lines.lost_count(self) -> Int { @lost }

// How many entries went to standard error, since the log couldn't be written.
pub fn lost_entries() -> Int { Backlog.lost_count() }

// Whether `line` is one entry, which says that this caller's request had this outcome and reason.
spec fn says(line: [u8], visit: Visit, outcome: RequestOutcome, reason: Str?) -> Bool {
  any json.encode<Entry>(entry) returned encoded {
    line == encoded.bytes + ['\n']
      and entry.helper == visit.caller.helper?.name
      and entry.pid == visit.caller.pid
      and entry.request == visit.request
      and entry.outcome == outcome
      and entry.reason == reason
  }
}

fn line_for(visit: Visit, outcome: RequestOutcome, reason: Str?) -> Text {
  entry = Entry {
    time: Clock.now(),
    outcome,
    helper: visit.caller.helper?.name,
    pid: visit.caller.pid,
    request: visit.request,
    reason,
  }

  "{json.encode(entry)}\n"
}

// If the author empties, removes or replaces the log just as the lines are added, they may have
// gone with it, so they're added again.
fn append(log: Path, lines: Str) {
  claim if succeeds {
    any io.append_lines(file, written) returned _ {
      identical(file, log) and written == lines.bytes
    }
  }

  loop {
    io.append_lines(log, lines) catch io.Error { reason: :changed, .. } { continue }
    return
  }
}

// The grant is on the disk when this returns. It fails at a shutdown, and then there's no grant.
pub fn record_grant(log: Path, visit: Visit) {
  claim if succeeds { io.append_lines returned _ }
  claim before io.append_lines(file, line) {
    identical(file, log) and says(line, visit, :granted, none)
  }

  semaphore.with_permit(LogLock, () => append(log, line_for(visit, :granted, none)))
}

// Records what has already happened, so a shutdown waits for it. When this returns, the entry is on
// the disk, or else on standard error.
pub fn record(log: Path, visit: Visit, outcome: RequestOutcome, reason: Str? = none) {
  claim Backlog.add.calls.size == 1
  claim before Backlog.add(line) { says(line, visit, outcome, reason) }
  claim after Backlog.add(_) returned _ { write_backlog(log) called }

  Backlog.add(line_for(visit, outcome, reason))
  tasks.uncanceled(
    forever,
    () => semaphore.with_permit(LogLock, () => write_backlog(log)),
  ) catch _ {
    panic("a wait that can't be canceled ends with a turn")
  }
}

fn write_backlog(log: Path) {
  // Each line that's taken is written to the log, or else counted as lost.
  claim Backlog.take_all.calls.size == 1
  claim after Backlog.take_all() returned taken {
    taken.is_empty()
      or Backlog.lose(taken.size) called
      or any io.append_lines(file, written) returned _ {
        identical(file, log) and written == taken.join("").bytes
      }
  }

  lines = Backlog.take_all()
  if lines.is_empty() { return }  // An earlier turn wrote this task's line.
  append(log, lines.join("")) catch e {
    Backlog.lose(lines.size)
    Log.line("gatekeeper: what follows wasn't logged: {e}")
    for line in lines { io.print_error(line.trim()) }
  }
}

// Records what went wrong, and prints it too, since it's probably a mistake for the author to mend.
pub fn report(log: Path, visit: Visit, outcome: RequestOutcome, reason: Str) {
  claim record(log, visit, outcome, reason) called

  who: Text = visit.caller.helper?.name else "a stranger"
  message = "{who}: {json.quote(visit.request)} {outcome.name}: {reason}"
  Log.line("gatekeeper: {system.unquoted_line(message)}")
  record(log, visit, outcome, reason)
}
