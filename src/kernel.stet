// What Linux says about processes, and about who is at the other end of a socket.
import io
import net
import sockets

// One process. A pid is used again after its process ends, so the start time is kept with it.
pub data ProcessId { pid: Int, started: Int }

// `parent` is a pid, or 0 at the top of the tree.
pub data Status { id: ProcessId, parent: Int }

pub port Kernel {
  // It's :unknown if there's no such process, or if /proc won't show it.
  status(pid: Int) readonly within forever -> found(Status) | unknown

  // The pid of the process that made this connection. It may belong to another process by now.
  caller_pid(connection: net.Conn) -> Int?

  // Whether the very process that made this connection still has that pid.
  is_caller_alive(connection: net.Conn) -> Bool
}

// This works in a canceled task too, so that a shutdown doesn't make a helper look like a stranger.
pub fn status_of(pid: Int) -> Status? {
  if as_cleanup(() => Kernel.status(pid)) is :found(status) { status } else { none }
}

// Whether that process has a controlling terminal, which is what /dev/tty opens.
pub fn has_terminal(pid: Int) -> Bool {
  stat = io.read("/proc/{pid}/stat") catch _ { return false }
  stat.cut_last(')').1?.words().get(4)?.to_int() is some(device) and device != 0
}

pub data Linux {}

default Kernel = Linux {}

pub Linux is Kernel {
  fn status(self, pid: Int) -> Kernel.status {
    stat = io.read("/proc/{pid}/stat") catch e {
      if e.reason is not :missing { Log.line("gatekeeper: can't trace a process: {e}") }
      return :unknown
    }

    if parse_stat(stat) is some(status) { :found(status) } else { :unknown }
  }

  fn caller_pid(self, connection: net.Conn) -> Int? {
    claim if result is some(pid) {
      any Sockets.peer_credentials(_) returned :known(peer) { peer.process == pid }
    }

    :known(peer) = Sockets.peer_credentials(connection) else return none
    if peer.process == 0 { none } else { peer.process }  // 0 is in another PID namespace.
  }

  // A pidfd refers to the process itself, so unlike a pid it can't be recycled.
  fn is_caller_alive(self, connection: net.Conn) -> Bool {
    claim result
      == any Sockets.peer_namespaces(asked) returned :same(evidence) {
        identical(asked, connection) and evidence.confirmed_by_pidfd
      }

    answer = Sockets.peer_namespaces(connection)
    if answer is :failed(:denied) {
      Log.line("gatekeeper: Linux won't confirm a caller, which may be non-dumpable or setuid")
    }

    answer is :same(evidence) and evidence.confirmed_by_pidfd
  }
}

// Reads "PID (NAME) STATE PARENT …", as proc(5) gives it. A process chooses its own name, which may
// look like more fields, so the real ones begin after the last parenthesis.
fn parse_stat(stat: [u8]) -> Status? {
  (head, tail) = stat.cut_last(')')
  fields = (try tail).words().list()
  pid = try head.cut(' ').0.to_int()
  parent = try (try fields.get(1)).to_int()
  started = try (try fields.get(19)).to_int()
  Status { id: ProcessId { pid, started }, parent }
}
