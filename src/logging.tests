// Whole runs log every caller, however they end and whatever is done to the log.
import io
import net
import sim
import tasks
import server/scenarios { main_host, run_command, start_command, wait }
import ./audit
import ./main { as_first_helper, finish, log_text, logged_reasons, run_line, send, with_rules }

with scenarios

// Runs `f` on the program's machine, with a connection to the gatekeeper.
fn as_caller(f: fn(net.Conn)) {
  main_host().run_function(() => f(net.connect_at("results/socket")))
}

test "a caller that's still waiting is logged, when the last helper ends or a signal comes" {
  with_rules("helper a\nrun work", () => {
    process = start_command(run_line)
    wait(30s)
    is_signaled = each(false, true)
    as_caller(_ => {
      _ = tasks.sleep(1s)
      if is_signaled { process.signal(:term) }
      expect process.wait_for_exit(40s) == if is_signaled { 143 } else { 0 }
    })

    expect logged_reasons() == ["refused : the gatekeeper was stopping"]
  })
}

test "a request that comes just after the last helper ends is still heard" {
  with_rules("helper a\nrun work", () => {
    process = start_command(run_line)
    wait(30s)
    as_caller(connection => {
      _ = tasks.sleep(30s + 100ms)
      connection.add("list\n")
      expect process.wait_for_exit(1s) == 0
    })

    expect logged_reasons() == ["refused list: the caller wasn't traced to a helper"]
  })
}

test "after a signal, the run waits for a log that's slow to take its last entries" {
  with_rules("helper a\nrun work", () => {
    process = start_command(run_line)
    wait(1s)
    as_caller(_ => {
      _lock = io.lock("results/access.log")
      process.signal(:term)
      _ = tasks.sleep(30s)
    })

    expect process.wait_for_exit(5s) == 143
    expect logged_reasons() == ["refused : the gatekeeper was stopping"]
  })
}

test "a run waits for as long as another program locks its log" {
  with_rules("helper a\nrun work", () => {
    process = start_command(run_line)
    wait(1s)
    as_caller(connection => {
      _lock = io.lock("results/access.log")
      connection.add("list\n")
      expect process.wait_for_exit(10m) is none
    })

    expect process.wait_for_exit(5s) == 0
    expect logged_reasons() == ["refused list: the caller wasn't traced to a helper"]
  })
}

test "a run whose log is missing an entry fails, though its helpers succeeded" {
  with_rules("helper a\nrun work", () => {
    process = start_command(run_line)
    wait(1s)
    main_host().edit_disk(disk => disk.free_bytes = 0)
    expect run_command("GATEKEEPER_SOCKET=results/socket list").exit_code == 1
    expect process.wait_for_exit(70s) == 1
    expect process.stderr().contains(`"request":"list"`)
    expect process.stderr().ends_with("gatekeeper: the log is missing 1 of its entries\n")
  })
}

test "however early a run ends, its caller is logged and its helpers are warned" {
  (last_command, is_signaled) = each(("work", true), ("unfit", true), ("unfit", false))
  with_rules("helper a\nrun work\nhelper b\nrun work\nhelper c\nrun {last_command}", () => {
    operation = each(1..=90)
    began = Clock.monotonic()
    process = start_command(run_line)
    (exit_code, caller) = sim.pause_at_file_operation(
      operation,
      1m,
      () => process.wait_for_exit(2m),
      _ => {
        connection = main_host().run_function(() => try_to_connect())
        if is_signaled { process.signal(:term) }
        connection
      },
    )

    if operation == 90 { expect caller is none }  // So no operation was left out.
    if caller is some(connection) {
      expect exit_code == if is_signaled { 143 } else { 2 }
      expect logged_reasons().size == if connection is none { 0 } else { 1 }

      // Helpers that had their minute have ended by themselves.
      working = Exec.calls.count(words => words.has("work"))
      expect Exec.signals.count(signal => signal is :term) == working
        or Clock.monotonic() - began >= 1m
    }
  })
}

fn try_to_connect() -> net.Conn? {
  net.connect_at("results/socket") catch _ { none }
}

// What the author may do to the log during a run.
type Clearing = empty | shorten | remove | replace | move

fn Clearing.make(self) {
  log: Path = "results/access.log"
  match self {
    :empty => io.open_to_write(log).resize(0)
    :shorten => io.open_to_write(log).resize("earlier\n".size)
    :remove => io.remove(log)
    :replace => io.save(log, "")
    :move => io.rename(log, "results/old.log")
  }
}

test "however and whenever the log is cleared, no request fails and no later entry is lost" {
  clearing = each(Clearing.all)
  (request, expected) = each(
    ("get key.txt\n", "ok\n7\nthe keyend\n"),
    ("get other\n", "refused the rules don't give this helper that paper\n"),
    ("marks m\n1\n7end\n", "ok\nok\n"),
  )

  operation = each(1..=120)
  as_first_helper("helper a\nrun work\nread key.txt", process => {
    io.save("results/access.log", "earlier\nand later\n")
    (reply, was_cleared) = sim.pause_at_file_operation(
      operation,
      1s,
      () => finish(send(request)) catch e { "{e}" },
      _ => clearing.make() catch e { panic("the disk works: {e}") },
    )

    if operation == 120 { expect was_cleared is none }  // So no operation was left out.
    expect reply == expected
    expect finish(send("list\n")) == "ok\n8\nkey.txt\nend\n"
    added = log_text().trim_prefix("earlier\n").trim_prefix("and later\n")
    expect audit.entries_in(added).last()?.request == "list"
    expect process.wait_for_exit(2m) == 0
  })
}
