// Whole runs in which helpers start, wait for others, are skipped and are stopped.
import exec { Script }
import io
import server/scenarios {
  CommandResult, main_host, read_file, run_command, start_command, wait, write_file,
}
import ./main { run_line, started, with_rules }
import ./model { HelperNumber, Waits }

with scenarios

test "the helpers run side by side" {
  with_rules("helper a\nrun work\nhelper b\nrun work", () => {
    expect start_command(run_line).wait_for_exit(70s) == 0
    expect Exec.calls.size == 2
  })
}

test "a helper that fails is reported, and the others go on" {
  with_rules("helper a\nrun break\nhelper b\nrun work", () => {
    expect run_command(run_line)
      == CommandResult { exit_code: 1, stderr: "gatekeeper: a failed with exit code 3\n" }
  })
}

test "a signal stops the helpers, and one that ignores it is killed after 3 seconds" {
  with_rules("helper a\nrun work\nhelper b\nrun hang", () => {
    process = start_command(run_line)
    wait(1s)
    (signal, exit_code) = each((unix.SignalKind.term, 143), (:int, 130), (:hup, 129))
    process.signal(signal)
    expect process.wait_for_exit(2900ms) is none
    expect process.wait_for_exit(2s) == exit_code
    expect process.stderr() == "gatekeeper: a was stopped\ngatekeeper: b was stopped\n"
  })
}

test "a helper starts as soon as those it names have succeeded, whatever else is running" {
  with_rules("helper b\nrun work\nafter a\nafter a\nhelper a\nrun work\nhelper c\nrun hang", () => {
    process = start_command(run_line)
    wait(59s)
    expect started() == ["work", "hang"]
    wait(2s)
    expect started() == ["work", "hang", "work"]
    expect process.wait_for_exit(25h) == 0 and Exec.calls.size == 3
  })
}

test "a helper is skipped once all those it names have ended, for the first that didn't succeed" {
  text = """
    helper report
      run work
      after total
    helper total
      run work
      after quiz
      after late
      after early
    helper early
      run break
    helper late
      run break
      after quiz
    helper quiz
      run work
    """

  with_rules(text, () => {
    write_file("results/marks/total/total.txt", "ann 12")
    stderr = """
      gatekeeper: early failed with exit code 3
      gatekeeper: late failed with exit code 3
      gatekeeper: total was skipped, since late didn't succeed
      gatekeeper: report was skipped, since total didn't succeed

      """

    expect run_command(run_line) == CommandResult { exit_code: 1, stderr }
    expect started() == ["break", "work", "break"]
    expect read_file("results/marks/total/total.txt") == "ann 12"
  })
}

type Minutes = Int where 0 <= it <= 2

// How long each helper takes, which one fails, and which ones `--only` names.
data Plan { minutes: [Minutes; 5], broken: HelperNumber?, only: List<HelperNumber> }

fn Plan.leaves_out(self, at: Int) -> Bool {
  not @only.is_empty() and @only.all(named => named != at)
}

// When a helper should end, in minutes, and whether it should have succeeded. It's skipped unless
// all those it names have.
fn Plan.expected_end(self, waits: Waits, at: Int) -> (Int, Bool) {
  if @leaves_out(at) { return (0, false) }
  ends = waits[at].map(named => @expected_end(waits, named))
  ready = ends.map(end => end.0).max() else 0
  if ends.all(end => end.1) { (ready + @minutes[at], @broken != at) } else { (ready, false) }
}

test "whatever waits for what, each helper starts once and on time, or else is skipped" (
  drawn: Waits,
  minutes: [Minutes; 5],
  broken: HelperNumber?,
) {
  expect_on_time(drawn, Plan { minutes, broken, only: [] })
}

test "whichever helpers are named, no other starts, and the run succeeds just if they all do" (
  drawn: Waits,
  plan: Plan,
) {
  expect_on_time(drawn, plan)
}

fn expect_on_time(drawn: Waits, plan: Plan) {
  waits = model.without_circles(drawn)
  with_rules(model.rules_for(waits), () => {
    for at, length in plan.minutes {
      script = Script { steps: [:sleep(1m * length)], code: if plan.broken == at { 3 } else { 0 } }
      Exec.register("/bin/sh", script, ["h{at}"])
    }

    process = start_command(run_line + plan.only.map(at => " --only h{at}").join(""))
    for minute in 0..=10 {
      wait(if minute == 0 { 30s } else { 1m })
      for at, afters in waits {
        ends = afters.map(named => plan.expected_end(waits, named))
        is_ready = ends.all(((end, has_succeeded)) => has_succeeded and end <= minute)
        has_started = is_ready and not plan.leaves_out(at)
        expect started().count(command => command == "h{at}") == if has_started { 1 } else { 0 }
      }
    }

    has_succeeded = if plan.only.is_empty() {
      plan.broken is none
    } else {
      plan.only.all(at => plan.broken != at and started().has("h{at}"))
    }

    expect process.wait_for_exit(1s) == if has_succeeded { 0 } else { 1 }
    for at, afters in waits {
      cause = afters.filter(named => not plan.expected_end(waits, named).1).first()
      expect process.stderr().lines().filter(line => line.contains("h{at} was "))
        == if plan.leaves_out(at) {
          ["gatekeeper: h{at} was left out"]
        } else if cause is some(named) {
          ["gatekeeper: h{at} was skipped, since h{named} didn't succeed"]
        } else {
          []
        }
    }
  })
}

test "no helper starts after a signal, even if the one that it names then exits with 0" {
  with_rules("helper a\nrun stubborn\nhelper b\nrun work\nafter a", () => {
    Exec.register("/bin/sh", Script { steps: [:sleep(2s)], ignores_signals: true }, ["stubborn"])
    process = start_command(run_line)
    wait(1s)
    process.signal(:term)
    expect process.wait_for_exit(5s) == 143 and started() == ["stubborn"]
  })
}

test "a helper that can't start doesn't get the earlier ones killed without warning" {
  with_rules("helper a\nrun work\nhelper b\nrun unfit", () => {
    result = run_command(run_line)
    expect result.exit_code == 2 and result.stderr.contains("can't start b")
    expect Exec.signals.first() == :term
    expect not main_host().run_function(() => io.exists("results/socket"))
  })
}

test "a helper that has waited and can't start ends the run, as any other would" {
  text = "helper a\nrun work\nhelper b\nrun hang\nhelper c\nrun unfit\nafter a\nhelper d\nrun unfit\nafter a"
  with_rules(text, () => {
    process = start_command(run_line)
    wait(61s)
    expect not main_host().run_function(() => io.exists("results/socket"))
    expect process.wait_for_exit(5s) == 2 and started() == ["work", "hang", "unfit"]
    expect process.stderr()
      == "gatekeeper: b was stopped\ngatekeeper: can't start c: /bin/sh isn't a program\n"
  })
}
