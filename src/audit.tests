import fake_net
import sockets
import system { FakeDisk, FakeLog }
import ./callers { Roster }

with Fs, Disk, FileInfo, FileControl = FakeDisk.new(),
  LogLock = one_at_a_time(),
  Log = FakeLog.new(),
  fake_net.Network = fake_net.new_fake_network(fake_net.no_faults),
  Net = fake_net.FakeNet {},
  Sockets = fake_net.FakeSockets {}

fn stranger() -> Caller {
  :ok(connection, _) = Sockets.pair() else panic("the fake has sockets")
  Roster { gatekeeper_pid: 10 }.identify(connection)
}

// Reads the text of a log, for any test.
pub fn entries_in(log: Str) -> List<Entry> { log.lines().map(line => json.decode<Entry>(line)) }

fn logged_requests() -> List<Text> { entries_in(io.read_text("log")).map(entry => entry.request) }

fn hold_log_for(time: Duration) {
  _lock = io.lock("log")
  _ = tasks.sleep(time)
}

// Runs `work`, and cancels it a second later. The log is busy for much longer than that.
fn stop_while_log_is_busy(work: concurrent fn()) {
  _ = tasks.all(
    () => hold_log_for(1m),
    () => {
      _ = tasks.sleep(1s)
      tasks.cancel_when(() => { _ = tasks.sleep(1s) }, work)
    },
  )
}

test "a shutdown waits for a crowd of refusals, which are each logged once and in two writes" {
  caller = stranger()
  requests = List.filled_by(100, n => "get {n}")
  stop_while_log_is_busy(() => {
    _ = tasks.map(requests, request => record("log", Visit { caller, request }, :refused, "no"))
  })

  expect logged_requests().sorted() == requests.sorted()
  expect Disk.sync.calls.size <= 2
}

test "a shutdown drops the grants that are still waiting for the log" {
  visit = Visit { caller: stranger(), request: "list" }
  stop_while_log_is_busy(() => tasks.each_index(3, _ => {
    expect record_grant("log", visit) fails _
  }))

  expect logged_requests().is_empty()
}

test "entries that can't be written go to standard error, and are counted" {
  caller = stranger()
  Fs.free_bytes = 0
  _ = tasks.map(["a", "b", "c"], request => record("log", Visit { caller, request }, :saved))
  printed = Stderr.write.calls.map(call => json.decode<Entry>(call.args.bytes.utf8_lossy()).request)
  expect printed.sorted() == ["a", "b", "c"]
  expect lost_entries() == 3
}
