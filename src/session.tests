// How a whole run takes its rules file, and the mistakes in it.
import server/scenarios { CommandResult, run_command }
import ./main { expect_stopped, run_line, with_rules }

with scenarios

test "a mistake in the rules stops the run before any helper starts" {
  with_rules("helper a\nrun work\nread /key", () => {
    expect run_command(run_line) == CommandResult {
      exit_code: 2,
      stderr: "gatekeeper: \"rules\", line 3: write a path below the papers folder, with no empty, . or .. part\n",
    }

    expect Exec.calls.is_empty()
  })
}

test "a mistake in the rules' form is reported alone" {
  with_rules("helper a\nrun work\nread nothing\nraed key.txt", () => {
    expect_stopped(["line 4: expected `helper`, `run`, `read` or `after`"])
  })
}

test "a circle is reported by its own first line, ahead of the check" {
  text = """
    helper report
      run work
      after total
    helper total
      run work
      after essays
      after moderator
    helper moderator
      run work
      after total
    helper essays
      run work
      read essays
    """

  with_rules(text, () => expect_stopped(["line 7: total would wait for itself"]))
}

test "an `after` line that names no helper is reported ahead of a circle" {
  with_rules("helper essays\nrun work\nafter essays\n\nhelper total\nrun work\nafter esays", () => {
    expect_stopped(["line 7: there's no helper named esays"])
  })
}

test "the rules may begin with a byte-order mark" {
  with_rules("\u{feff}helper a\nrun work", () => { expect run_command(run_line).exit_code == 0 })
}
