// Whole runs with `--only`. launch.tests also tries it on generated rules.
import io
import server/scenarios {
  CommandResult, main_host, read_file, run_command, start_command, wait, write_file,
}
import ./main {
  by_candidate, disk_contents, expect_stopped, make_link, run_line, shut_folder, started,
  with_rules, write_earlier_results,
}

with scenarios

fn run_only(names: [Str]) -> Text { run_line + names.map(name => " --only {name}").join("") }

const three_parts = """
  helper quiz
    run break
  helper oral
    run hang
    read orals/
  helper essays
    run work
    read key.txt
  """

test "only the named helper starts, once those that are left out have been reported in order" {
  with_rules(three_parts, () => {
    write_file("results/marks/quiz/score.txt", "ann 7")
    process = start_command(each(run_only(["essays"]), run_only(["essays", "essays"])))
    wait(1s)
    expect process.stderr() == "gatekeeper: quiz was left out\ngatekeeper: oral was left out\n"
    expect process.wait_for_exit(70s) == 0 and started() == ["work"]
    expect read_file("results/marks/quiz/score.txt") == "ann 7"
  })
}

test "a named helper that fails still fails the run, whatever the order of the names" {
  with_rules(three_parts, () => {
    stderr = "gatekeeper: oral was left out\ngatekeeper: quiz failed with exit code 3\n"
    expect run_command(run_only(each(["essays", "quiz"], ["quiz", "essays"])))
      == CommandResult { exit_code: 1, stderr }
    expect started() == ["break", "work"]
  })
}

test "the first --only that names no helper stops the run, ahead of the check" {
  with_rules(three_parts, () => {
    if each(false, true) { write_earlier_results() }
    if each(false, true) { main_host().run_function(() => io.remove_tree("papers")) }
    before = disk_contents()
    name = each("esays", "essay", "Essays", "essays,quiz", "../essays", "")
    stderr = "gatekeeper: --only: there's no helper named {name}\n"
    expect run_command("{run_line} --only oral --only={name} --only aural")
      == CommandResult { exit_code: 2, stderr }
    expect Exec.calls.is_empty() and disk_contents() == before
  })
}

test "a mistake in the form of a helper that's left out is reported ahead of a wrong --only" {
  (line, message) = each(
    ("raed key.txt", "expected `helper`, `run`, `read` or `after`"),
    ("after c", "there's no helper named c"),
    ("after b", "b would wait for itself"),
  )

  with_rules("helper a\nrun work\nhelper b\nrun work\n{line}", () => {
    expect_stopped(["line 5: {message}"], run_only(["a", each("a", "nobody")]))
  })
}

test "a named helper's `read` lines are checked before any helper is reported as left out" {
  with_rules(three_parts, () => {
    expect_stopped(["line 5: orals/ gives oral no papers."], run_only(["essays", "oral"]))
  })
}

test "what hides papers only from a helper that's left out doesn't matter" {
  with_rules("{by_candidate}\nhelper scorer\nrun work\nread key.txt", () => {
    write_file("papers/scripts/ann/q1.txt", "")
    shut_folder("papers/scripts/ann")
    make_link("ann", "papers/scripts/bob")
    expect run_command(run_only(["scorer"]))
      == CommandResult { exit_code: 0, stderr: "gatekeeper: checker was left out\n" }
  })
}

test "a named helper that waits for one that's left out is skipped, and the others carry on" {
  with_rules("{three_parts}\nhelper total\nrun hang\nafter essays\nafter quiz", () => {
    write_file("results/marks/quiz/score.txt", "ann 7")
    stderr = """
      gatekeeper: quiz was left out
      gatekeeper: oral was left out
      gatekeeper: total was skipped, since quiz didn't succeed

      """

    expect run_command(run_only(["essays", "total"])) == CommandResult { exit_code: 1, stderr }
    expect started() == ["work"]
  })
}
