import ./model { Names, Read, Waits, fits, joined, leads_to }

const exam = """
  # Summer exam
  helper essay-checker
    run ./check --strict # the shell sees this
    read essays/

  helper scorer
    read answers/*.txt
    read answer key.txt
    run ./score
  helper clock
    run date
  """

fn readers_of(text: Str) -> List<Text> {
  path = PaperPath.parse(text) else panic("the path is plain")
  Rules.parse(exam).helpers.filter(helper => helper.may_read(path)).map(helper => "{helper.name}")
}

test "each helper has its own command and papers" {
  expect Rules.parse(exam).helpers.map(helper => helper.command)
    == ["./check --strict # the shell sees this", "./score", "date"]
  expect readers_of("essays/ann.txt") == ["essay-checker"]
  expect readers_of(each("answers/ann.txt", "answer key.txt")) == ["scorer"]
  expect readers_of(each("answer", "key.txt", "notes.txt")).is_empty()
}

test "tabs and Windows line endings are accepted" {
  expect Rules.parse("helper\ta\r\n\trun\tdate\r\n").helpers[0].command == "date"
}

test "a mistake is reported with its line" {
  (text, line, words) = each(
    ("# nothing", 1, "no helpers"),
    ("read essays/", 1, "`helper NAME` first"),
    ("helper a\nread essays/", 1, "no `run` line"),
    ("helper ../a\nrun x", 1, "name can have only"),
    ("helper A\nrun x", 1, "name can have only"),  // Some disks would give A and a one folder.
    ("helper a\nrun x\0y", 2, "NUL"),
    ("helper a\nrun x\nrun y", 3, "already has"),
    ("helper a\nrun x\n\nhelper a\nrun y", 4, "already a helper"),
    ("helper a\nrun x\nread", 3, "something after `read`"),
    ("helper a\nrun x\nread ../key", 3, "below the papers folder"),
    ("helper a\nrun x\nhelpr b\nread key.txt", 3, "expected `helper`, `run`, `read` or `after`"),
    ("helper a\nrun x\nafter", 3, "something after `after`"),
    ("helper a\nrun x\nhelper b\nrun x\nafter a a", 5, "no helper named a a"),
    ("helper a\nrun x\nafter b\nafter c", 3, "no helper named b"),
    ("helper a\nrun x\nafter a", 3, "a would wait for itself"),
    ("helper a\nrun x\nafter a\nafter b\nhelper c", 5, "no `run` line"),
  )

  _ = Rules.parse(text) catch mistake {
    expect mistake.line_number == line and mistake.message.contains(words)
    return
  }

  panic("the mistake was accepted")
}

test "each helper may read just what the lines below its own name give" (
  sections: List<List<Read>>,
  names: Names,
) {
  lines = sections.map(reads => reads.map(line => line.text()))

  var text = ""
  for at, patterns in lines {
    text.add("helper h{at}\nrun x\n# read *\n")
    for pattern in patterns { text.add("  read {pattern}\n") }
  }

  path = PaperPath.parse(joined(names)) else panic("the path is plain")
  expect Rules.parse(text + "helper last\nrun x").helpers.map(helper => helper.may_read(path))
    == lines.map(patterns => patterns.any(pattern => fits(pattern, path.text))) + [false]
}

test "the first `after` line that's part of a circle is reported" (waits: Waits) {
  var line_number = 0, mistakes = List<Mistake>()
  for at, afters in waits {
    line_number += 2  // Its `helper` and `run` lines come first.
    for named in afters {
      line_number += 1
      if leads_to(waits, named, at) {
        mistakes.push(Mistake { line_number, message: "h{at} would wait for itself" })
      }
    }
  }

  rules = Rules.parse(model.rules_for(waits)) catch mistake {
    expect mistakes.first() == mistake
    return
  }

  expect mistakes.is_empty()
  expect rules.helpers.map(helper => helper.afters.map(line => line.name))
    == waits.map(afters => afters.map(named => "h{named}"))
}
