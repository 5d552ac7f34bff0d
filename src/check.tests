// Whole runs that the check of the `read` lines stops, or lets through.
import server/scenarios { CommandResult, main_host, run_command, write_file }
import ./main {
  by_candidate, expect_stopped, make_link, run_line, shut_folder, with_rules, write_earlier_results,
}
import ./model { Items, Read, Tree }

with scenarios

const essays_and_key: [Str] = ["papers/essays/ann.txt", "papers/answers/key.txt"]

test "a `read` line that gives no papers stops the run, and the results stay as they were" {
  (pattern, question) = each(
    ("essays", " Did you mean essays/?"),
    ("ess*", " Did you mean ess*/?"),
    ("esays/", ""),
    ("resits/", ""),
    ("resits", ""),
    ("essays/*.TXT", ""),
    ("essays/ # note", ""),
    ("essays/ann.txt/", ""),
  )

  with_rules("helper checker\n  run work\n  read {pattern}", () => {
    for paper in essays_and_key { write_file(paper, "") }
    main_host().run_function(() => io.make_folders("papers/resits/empty"))
    if each(false, true) { write_earlier_results() }
    expect_stopped(["line 3: {pattern} gives checker no papers.{question}"])
  })
}

test "every line that gives no papers is reported in order, and a good one excuses none" {
  text = """
    helper checker
      run work
      read essays/ # note
      read essays/ann.txt
      read essays/*.TXT

    helper scorer
      read essays/
      read anwsers/key.txt
      run work
    """

  with_rules(text, () => {
    for paper in essays_and_key { write_file(paper, "") }
    expect_stopped([
      "line 3: essays/ # note gives checker no papers.",
      "line 5: essays/*.TXT gives checker no papers.",
      "line 9: anwsers/key.txt gives scorer no papers.",
    ])
  })
}

test "lines may overlap or be commented out, and a helper needs none" {
  text =
    "helper idle\nrun work\nhelper a\nrun work\nread essays/\nread essays/ann.txt\n# read resits/"
  with_rules(text, () => {
    for paper in essays_and_key { write_file(paper, "") }
    expect run_command(run_line) == CommandResult { exit_code: 0 }
    expect Exec.calls.size == 2
  })
}

test "a link in place of a candidate's folder stops the run, wherever it leads" {
  with_rules(by_candidate, () => {
    for paper in ["papers/scripts/ann/q1.txt", "late/bob/q1.txt"] { write_file(paper, "") }
    make_link(each("../../late/bob", "ann", "../key.txt", "nowhere"), "papers/scripts/bob")
    write_earlier_results()
    expect_stopped(["line 3: scripts/bob is a symbolic link, so checker gets no papers below it."])
  })
}

test "a line break in the name of a paper or of its folder stops the run" {
  (paper, shown) = each(
    ("scripts/bob/q\n1.txt", `scripts/bob/q\x0a1.txt`),
    ("scripts/b\nob/q1.txt", `scripts/b\x0aob`),
  )

  with_rules("helper checker\nrun work\nread scripts/*/q*.txt", () => {
    for path in ["scripts/ann/q1.txt", paper] { write_file("papers/{path}", "") }
    expect_stopped(["line 3: {shown} has a line break in its name, so it's hidden from checker."])
  })
}

test "a folder that can't be listed stops the run" {
  with_rules(by_candidate, () => {
    for name in ["ann", "bob"] { write_file("papers/scripts/{name}/q1.txt", "") }
    shut_folder("papers/scripts/bob")
    expect_stopped(["line 3: scripts/bob can't be listed for checker: access is denied."])
  })
}

test "what no line reaches doesn't matter, and nor does a link that the line itself gives" {
  with_rules("{by_candidate}\nread scripts/ann/\nread latest", () => {
    for path in ["scripts/ann/q1.txt", "scripts/to\ndo", "scripts/bob/old/q1.txt", "a\nb/q1.txt"] {
      write_file("papers/{path}", "")
    }

    make_link("../bob", "papers/scripts/ann/partner")
    make_link("../ann", "papers/scripts/bob/partner")
    make_link("scripts", "papers/latest")
    shut_folder("papers/scripts/bob/old")
    expect run_command(run_line) == CommandResult { exit_code: 0 }
  })
}

type Reads = List<Read> where it.size <= 2

test "whatever the papers and the rules, helpers start only if every line is sound" (
  items: Items,
  first: Reads,
  second: Reads,
) {
  tree = Tree.of(items)
  var lines = List<Text>(), problems = List<Text>()
  for (helper, reads) in [("first", first), ("second", second)] {
    lines += ["helper {helper}", "run work"]
    for line in reads {
      lines.push("read {line.text()}")
      problems += tree.problems(helper, line.text()).map(words => "line {lines.size}: {words}")
    }
  }

  with_rules(lines.join("\n"), () => {
    main_host().run_function(() => {
      io.remove("papers/key.txt")
      tree.make()
    })

    write_earlier_results()
    if problems.is_empty() {
      expect run_command(run_line) == CommandResult { exit_code: 0 } and Exec.calls.size == 2
      expect (first + second).all(line => tree.can_list_all(line.text()))
    } else {
      expect_stopped(problems.map(problem => problem[..]))
    }
  })
}

test "a waiting helper's `read` lines are checked before anything starts" {
  with_rules("helper a\nrun work\nhelper b\nrun work\nafter a\nread late.txt", () => {
    expect_stopped(["line 6: late.txt gives b no papers."])
  })
}
