// Traces the caller on a socket to the helper that it belongs to.
import net
import semaphore
import tasks
import ./kernel { Kernel, ProcessId, status_of }
import ./rules { Helper }

// A helper, and the gatekeeper's own child that all of the helper's processes descend from.
pub data Launched { root: ProcessId, helper: Helper }

pub data Roster { gatekeeper_pid: Int, launched: List<Launched> = [] }

// The roster so far, which grows while callers are being answered.
pub shared port Enrolled = Enrollment { add, roster }

pub type Enrollment { current: Frozen<Roster> }

pub fn Enrollment.new(take roster: Roster) -> Enrollment {
  Enrollment { current: Frozen.of(roster) }
}

fn Enrollment.add(edit self, take entry: Launched) {
  claim @current.launched == old @current.launched + [entry]

  @current.edit_value(roster => roster.launched.push(entry))
}

fn Enrollment.roster(self) -> Frozen<Roster> { @current }

// A helper may call before it's on the roster. So a launch holds this until it is, and callers wait
// for their turn.
pub shared port RosterLock = semaphore.Semaphore

// The roster, with every helper that had started when this was called. This works in a canceled
// task too.
pub fn latest_roster() -> Frozen<Roster> {
  claim Enrolled.roster returned result

  tasks.uncanceled(
    forever,
    () => semaphore.with_permit(RosterLock, () => Enrolled.roster()),
  ) catch _ {
    panic("a wait that can't be canceled ends with a turn")
  }
}

// `helper` is none for a stranger. `pid` is only for the log.
pub type Caller { pub readonly pid: Int?, pub readonly helper: Helper? }

pub fn Roster.identify(self, connection: net.Conn) -> Caller {
  // A helper is named only for a caller that was traced to its root, by both pid and start time.
  claim if result.helper is some(helper) {
    any Kernel.caller_pid(_) returned some(pid) {
      any find_root(traced, top) returned some(root) {
        traced == pid
          and top == @gatekeeper_pid
          and @launched.any(entry => entry.root == root and entry.helper == helper)
      }
    }
  }

  // And only if the caller outlived the tracing, so that its pid can't have been someone else's.
  claim if result.helper is not none { Kernel.is_caller_alive returned true }
  claim before find_root(_, _) { Kernel.is_caller_alive never called }

  pid = Kernel.caller_pid(connection) else return Caller { pid: none, helper: none }
  stranger = Caller { pid, helper: none }
  root = find_root(pid, @gatekeeper_pid) else return stranger
  entry = @launched.first_where(entry => entry.root == root) else return stranger
  if Kernel.is_caller_alive(connection) { Caller { pid, helper: entry.helper } } else { stranger }
}

// Climbs from `pid` through its parents, and returns the one that's a child of `top`, if any is.
pub fn find_root(pid: Int, top: Int) -> ProcessId? {
  var process = try status_of(pid)
  while process.parent != top {
    if process.parent == 0 { return none }
    parent = status_of(process.parent)

    // The parent may have ended, and lost its pid, before it was read. Its child would then have
    // been adopted, so an unchanged child shows that the right process was read. Otherwise the
    // climb starts again, which can't go on forever, as the caller has one ancestor fewer.
    is_unchanged = status_of(process.id.pid) == process
    process = try (if is_unchanged { parent } else { status_of(pid) })
  }

  process.id
}
