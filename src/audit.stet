// The log of every grant and refusal, which has a line of JSON for each.
import io
import json { Json }
import system
import ./callers { Caller }

// A request is granted or refused, or fails. One that was granted may still fail afterward, and
// marks get a second entry once they're saved.
pub type Outcome = granted | refused | failed | saved

// `helper` is left out for a stranger. JSON's escapes keep a request from forging a line.
pub data Entry is Json {
  time: Moment,
  outcome: Outcome,
  helper: Text?,
  pid: Int?,
  request: Text,
  reason: Text?,
}

// Who asked for what.
pub data Visit { caller: Caller, request: Text }

// The entry is on the disk when this returns, even during a shutdown.
pub fn record(log: Path, visit: Visit, outcome: Outcome, reason: Str? = none) {
  claim if succeeds { io.append_lines returned _ }

  entry = Entry {
    time: Clock.now(),
    outcome,
    helper: visit.caller.helper?.name,
    pid: visit.caller.pid,
    request: visit.request,
    reason,
  }

  as_cleanup(() => io.append_lines(log, "{json.encode(entry)}\n"))
}

// Records what went wrong, and prints it too, since it's probably a mistake for the author to mend.
pub fn report(log: Path, visit: Visit, outcome: Outcome, reason: Str) {
  who: Text = visit.caller.helper?.name else "a stranger"
  message = "{who}: {json.quote(visit.request)} {outcome.name}: {reason}"
  Log.line("gatekeeper: {system.unquoted_line(message)}")
  record(log, visit, outcome, reason) catch e { Log.line("gatekeeper: that wasn't logged: {e}") }
}
