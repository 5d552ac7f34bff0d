import fake_net
import ./kernel { Status }
import ./rules { Rules }

const gatekeeper = 10

// The pids that come and go. There are few, so they're often recycled.
type Pid = Int where 30 <= it <= 34

// The processes that a new one may be started by: the shell, the two roots, or one of the above.
type Starter = shell | essay_root | scorer_root | process(Pid)

type Event = nothing | exit(Pid) | start(Pid, Starter) | recycle(Pid, Starter)

// A process table that changes between one question and the next. `roots` has the truth about
// whose each process is, which is also who adopts it.
shared type FakeKernel {
  processes: Map<Int, Status> = Map(),
  roots: Map<Int, Int> = Map(),
  clock: Int = 0,
  caller: ProcessId = ProcessId { pid: 0, started: 0 },
  events: List<Event> = [],
}

fn FakeKernel.start(edit self, pid: Int, parent: Int) {
  if @processes.has(pid) or not (parent == 0 or @processes.has(parent)) { return }
  @clock += 1
  @processes[pid] = Status { id: ProcessId { pid, started: @clock }, parent }
  @roots[pid] = if parent == gatekeeper { pid } else { @roots.get(parent) else 1 }
}

fn FakeKernel.exit(edit self, pid: Int) {
  _ = @processes.swap_remove(pid) else return
  adopter = @roots.swap_remove(pid) else panic("every process has a root")
  for _, edit status in @processes {
    if status.parent == pid { status.parent = adopter }
  }
}

fn FakeKernel.connect(edit self, pid: Int) {
  @caller = (@processes.get(pid) else panic("the caller is running")).id
}

fn FakeKernel.play(edit self, event: Event) {
  if event is :exit(pid) | :recycle(pid, _) { @exit(pid) }
  if event is :start(pid, starter) | :recycle(pid, starter) {
    @start(pid, match starter {
      :shell => 2
      :essay_root => 11
      :scorer_root => 12
      :process(n) => n
    })
  }
}

fn FakeKernel.plan(edit self, events: [Event]) { @events = events.reversed() }

FakeKernel is Kernel {
  fn status(edit self, pid: Int) -> Kernel.status {
    if @events.pop() is some(event) { @play(event) }
    :found(@processes.get(pid) else return :unknown)
  }

  fn caller_pid(self, _connection: net.Conn) -> Int? { @caller.pid }

  fn is_caller_alive(self, _connection: net.Conn) -> Bool {
    @processes.get(@caller.pid)?.id == @caller
  }
}

// A shell (2) has started the gatekeeper, which has started two roots (11 and 12). The essay
// checker has three generations (30 to 32), and the shell has two (33 and 34).
fn machine() -> FakeKernel {
  var fake = FakeKernel {}
  for (pid, parent) in [(1, 0), (2, 1), (10, 2), (11, 10), (12, 10)] { fake.start(pid, parent) }
  for (pid, parent) in [(30, 11), (31, 30), (32, 31), (33, 2), (34, 33)] { fake.start(pid, parent) }
  fake
}

with Kernel = machine(),
  fake_net.Network = fake_net.new_fake_network(fake_net.no_faults),
  Net = fake_net.FakeNet {},
  Sockets = fake_net.FakeSockets {}

fn name_of_caller() -> Text {
  helpers = Rules.parse("helper essays\nrun x\nhelper scorer\nrun y").helpers
  roster = Roster {
    gatekeeper_pid: gatekeeper,
    launched: [
      Launched { root: ProcessId { pid: 11, started: 4 }, helper: helpers[0] },
      Launched { root: ProcessId { pid: 12, started: 5 }, helper: helpers[1] },
    ],
  }

  :ok(connection, _) = Sockets.pair() else panic("the fake has sockets")
  roster.identify(connection).helper?.name else "stranger"
}

test "a helper's descendants are that helper, and everyone else is a stranger" {
  (pid, name) =
    each((30, "essays"), (32, "essays"), (12, "scorer"), (34, "stranger"), (1, "stranger"))
  Kernel.connect(pid)
  expect name_of_caller() == name
}

test "a process that has the pid of a root that ended isn't its helper" {
  Kernel.exit(12)
  Kernel.start(12, each(2, gatekeeper))
  Kernel.connect(12)
  expect name_of_caller() == "stranger"
}

test "a stranger's connection is no use once a helper has its pid" {
  Kernel.connect(34)
  Kernel.play(:recycle(34, :scorer_root))
  expect name_of_caller() == "stranger"
}

test "a parent's pid may pass to another helper at any point in the climb" {
  (pid, name) = each((32, "essays"), (34, "stranger"))
  Kernel.connect(pid)
  Kernel.plan(List.filled(each(0..10), Event.nothing) + [:recycle(pid - 1, :scorer_root)])
  expect name_of_caller() == name
}

test "whatever starts and ends meanwhile, a caller is taken for who it is" (
  pid: Pid,
  events: List<Event>,
) {
  Kernel.connect(pid)
  Kernel.plan(events)
  name = name_of_caller()
  is_alive = Kernel.processes.get(pid)?.id == Kernel.caller
  expect name == if is_alive and pid <= 32 { "essays" } else { "stranger" }
}
