// Whole runs in which callers have to wait for room.
import server/scenarios { HostProcess }
import ./main { as_first_helper, finish, logged_reasons, send }

with scenarios

// The lowest limit on open files for one helper, as README.md gives it: the gatekeeper's own 32, 3
// for the helper and 8 for its two requests.
const fewest_files = 32 + 3 + 8

// Runs `f` as a helper that has room for just two requests.
fn with_two_places(f: fn(HostProcess)) { as_first_helper("helper a\nrun hang", fewest_files, f) }

const crowded = "gatekeeper: callers have waited ten seconds. Only 2 requests fit at once"

fn times_crowded(process: HostProcess) -> Int {
  process.stderr().lines().count(line => line == crowded)
}

test "a caller that's kept waiting for ten seconds is reported once, and then served" {
  with_two_places(process => {
    for times in [0, 1] {
      held = [send("marks m\n"), send("marks n\n")]
      _ = tasks.sleep(1m)
      third = send("list\n")
      _ = tasks.sleep(9s)
      expect times_crowded(process) == times
      _ = tasks.sleep(2s)
      expect times_crowded(process) == 1
      for connection in held { expect finish(connection, "1\n7end\n") == "ok\nok\n" }
      expect finish(third) == "ok\n0\nend\n"
    }
  })
}

test "waits add up in one long queue, and not across queues that have emptied" {
  is_one_queue = each(false, true)
  with_two_places(process => {
    _held = send("marks m\n")
    var queue = List.filled_by(if is_one_queue { 6 } else { 1 }, _ => send("marks n\n"))
    for _ in 0..4 {
      if not is_one_queue { queue.push(send("marks n\n")) }
      _ = tasks.sleep(4s)
      expect finish(queue.remove(0), "1\n7end\n") == "ok\nok\n"
      if not is_one_queue { _ = tasks.sleep(1s) }
    }

    expect times_crowded(process) == if is_one_queue { 1 } else { 0 }
  })
}

test "callers that are waiting for a place when a signal comes are refused and logged" {
  with_two_places(process => {
    callers = List.filled_by(4, n => send("marks {n}\n"))
    _ = tasks.sleep(1s)
    process.signal(:term)
    expect process.wait_for_exit(5s) == 143 and times_crowded(process) == 0
    for n in [2, 3] {
      expect callers[n].next()?.utf8_lossy() == "refused the gatekeeper was stopping\n"
      expect logged_reasons().has("refused marks {n}: the gatekeeper was stopping")
    }
  })
}
