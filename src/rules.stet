// The exam author's rules: which helpers to launch and when, and which papers each may read.
import graph
import ./paths { PaperPath, Pattern }

// It also names the helper's folder of marks.
pub type HelperName = Text where is_helper_name(it)

const name_characters = ascii_set_where(c => c is 'a'..='z' | '0'..='9' | '-' | '_')

fn is_helper_name(text: Str) -> Bool {
  text != "" and text.bytes.all(byte => name_characters.has(byte))
}

// Linux can't pass a NUL byte to a program.
pub type Command = Text where not it.has('\0')

pub data ReadLine { number: Int, pattern: Pattern }
pub data AfterLine { number: Int, name: Text }

pub type Helper {
  pub readonly name: HelperName,
  pub readonly command: Command,
  pub readonly reads: List<ReadLine>,
  pub readonly afters: List<AfterLine>,
}

pub fn Helper.patterns(self) -> List<Pattern> {
  claim result.size == @reads.size and every at, line in @reads { result[at] == line.pattern }

  @reads.map(line => line.pattern)
}

pub fn Helper.may_read(self, path: PaperPath) -> Bool {
  // Nothing is allowed unless one of this helper's own `read` lines gives it.
  claim result == any line in @reads { line.pattern.matches(path) }

  @reads.any(line => line.pattern.matches(path))
}

pub type Rules { pub readonly helpers: List<Helper> = [] }
  // No two helpers share a name, and so a folder of marks.
  claim every i in 0..@helpers.size {
    every j in 0..i { @helpers[i].name != @helpers[j].name }
  }

pub data Mistake { line_number: Int, message: Text }

// A line that isn't blank or a comment, split after its first word.
data Line { number: Int, keyword: Text, value: Text }

fn Line.mistake(self, message: Str) -> Mistake { Mistake { line_number: @number, message } }

// Fails at the first mistake, so that a slip never runs as some other rule.
pub fn Rules.parse(text: Str) -> Rules {
  var rules = Rules {}
  for (heading, body) in sections(text) {
    helper = parse_helper(heading, body)
    if rules.helpers.any(other => other.name == helper.name) {
      fail heading.mistake("there's already a helper named {helper.name}")
    }

    rules.helpers.push(helper)
  }

  if rules.helpers.is_empty() {
    fail Mistake { line_number: 1, message: "there are no helpers" }
  }

  check_names(rules.helpers)
  check_circles(rules.helpers)
  rules
}

// Fails at the first `after` line that names no helper.
fn check_names(helpers: [Helper]) {
  names = Set.of(helpers.map(helper => "{helper.name}"))
  for helper in helpers {
    if helper.afters.first_where(line => not names.has(line.name)) is some(line) {
      fail Mistake { line_number: line.number, message: "there's no helper named {line.name}" }
    }
  }
}

// Fails at the first `after` line that's part of a circle. One that only leads to a circle isn't.
fn check_circles(helpers: [Helper]) {
  names = helpers.map(helper => "{helper.name}")
  waits = helpers.flat_map(helper => helper.afters.map(line => ("{helper.name}", line.name)))

  // Two helpers are in the same group if each would wait for the other.
  var groups = Map<Text, Int>()
  for at, group in graph.strongly_connected_components(names, waits) {
    for name in group { groups[name] = at }
  }

  for helper in helpers {
    if helper.afters.first_where(line => groups[line.name] == groups[helper.name]) is some(line) {
      fail Mistake { line_number: line.number, message: "{helper.name} would wait for itself" }
    }
  }
}

// Returns each `helper` line with the lines that follow it.
fn sections(text: Str) -> List<(Line, List<Line>)> {
  var found = List<(Line, List<Line>)>()
  for index, raw in text.lines() {
    line = parse_line(index + 1, raw) else continue
    if line.value == "" {
      fail line.mistake("expected something after `{line.keyword}`")
    }

    if line.keyword == "helper" {
      found.push((line, []))
    } else {
      edit section = found.last() else fail line.mistake("expected `helper NAME` first")
      section.1.push(line)
    }
  }

  found
}

fn parse_line(number: Int, raw: Str) -> Line? {
  text = raw.trim()
  keyword = try text.words().first()
  if keyword.starts_with("#") { return none }
  Line { number, keyword, value: text.trim_prefix(keyword).trim() }
}

fn parse_helper(heading: Line, body: [Line]) -> Helper {
  name = HelperName.of(heading.value)
    else fail heading.mistake("a helper's name can have only a to z, 0 to 9, - and _")

  var command: Command? = none, reads = List<ReadLine>(), afters = List<AfterLine>()
  for line in body {
    match line.keyword {
      "run" if command is none => {
        command = Command.of(line.value) else fail line.mistake("a command can't have a NUL byte")
      }
      "run" => fail line.mistake("{name} already has a `run` line")
      "read" => {
        pattern = Pattern.parse(line.value) catch e { fail line.mistake(e.message) }
        reads.push(ReadLine { number: line.number, pattern })
      }
      "after" => afters.push(AfterLine { number: line.number, name: line.value })
      else => fail line.mistake("expected `helper`, `run`, `read` or `after`")
    }
  }

  Helper {
    name,
    command: command else fail heading.mistake("{name} has no `run` line"),
    reads,
    afters,
  }
}
