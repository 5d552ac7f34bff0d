// Generated rules and papers folders, and a plain model of what the one gives of the other.
import file_details
import io

// The pieces of a rules file, which are few so that patterns and paths often meet.
pub table Name | text: Str {
  a            | "a"
  ab           | "ab"
  ba           | "ba"
  star         | "*"
  a_star       | "a*"
  star_a       | "*a"
  a_star_a     | "a*a"
}

pub type Names = List<Name> where 1 <= it.size <= 3
pub data Read { names: Names, is_folder: Bool }

pub fn joined(names: Names) -> Text { names.map(name => name.text).join("/") }

pub fn Read.text(self) -> Text {
  joined(@names) + if @is_folder { "/" } else { "" }
}

// A model of a `read` line that works on its text, and tries each length for a star.
pub fn fits(pattern: Str, path: Str) -> Bool {
  if pattern == "" { return path == "" }
  if pattern == "/" { return path.starts_with("/") }
  if path != "" and pattern[0] == '*' and path[0] != '/' and fits(pattern, path[1..]) {
    return true
  }

  if pattern[0] == '*' { return fits(pattern[1..], path) }
  path != "" and pattern[0] == path[0] and fits(pattern[1..], path[1..])
}

pub table Kind | is_listed: Bool {
  file         | true
  link         | true
  folder       | false
  shut_folder  | false
}

table FileName | text: Str {
  a            | "a"
  ab           | "ab"
  ba           | "ba"
  broken       | "a\na"
}

type FileNames = List<FileName> where 1 <= it.size <= 3
pub data Item { names: FileNames, kind: Kind }
pub type Items = List<Item> where it.size <= 8

// All that's in a papers folder, by its path. A folder comes before what it holds.
pub data Tree { kinds: Map<Text, Kind> }

// Adds the folders on the way to each item, and leaves out an item whose place is taken.
pub fn Tree.of(items: [Item]) -> Tree {
  var kinds = Map<Text, Kind>()
  for item in items {
    for depth in 1..=item.names.size {
      path = item.names[..depth].map(name => name.text).join("/")
      kind = if depth == item.names.size { item.kind } else { Kind.folder }
      if kinds.get_or_insert(path, kind).is_listed { break }
    }
  }

  Tree { kinds }
}

pub fn Tree.make(self) {
  for path, kind in @kinds {
    place = place_of(path)
    match kind {
      :file => io.save(place, "")
      :link => file_details.make_symlink("/here/rules", place)
      :folder | :shut_folder => io.make_folders(place)
    }
  }

  for path in @kinds.keys().reversed() {
    if @kinds[path] is :shut_folder { file_details.chmod(place_of(path), 0o100) }
  }
}

fn place_of(path: Str) -> Path {
  papers: Path = "papers"
  papers.inside(path) else panic("the path is plain")
}

// Whether no folder above it is shut, or has a line break in its name.
fn Tree.is_in_view(self, path: Str) -> Bool {
  @kinds.all((above, kind) => {
    not path.starts_with("{above}/") or (kind is :folder and not above.has('\n'))
  })
}

fn Tree.can_list(self, path: Str) -> Bool { @is_in_view(path) and not path.has('\n') }

// All the papers that fit the line, even those that a list couldn't show.
fn Tree.papers_for(self, pattern: Str) -> List<Text> {
  @kinds.keys().filter(path => @kinds[path].is_listed and fits(pattern, path))
}

pub fn Tree.can_list_all(self, pattern: Str) -> Bool {
  @papers_for(pattern).all(path => @can_list(path))
}

fn Tree.gives_papers(self, pattern: Str) -> Bool {
  @papers_for(pattern).any(path => @can_list(path))
}

fn could_hold_papers(pattern: Str, folder: Str) -> Bool {
  for at, byte in pattern.bytes {
    if byte == '/' and fits(pattern[..at], folder) { return true }
  }

  pattern.ends_with("/") and fits(pattern, folder)
}

// What the author should be told about one `read` line.
pub fn Tree.problems(self, helper: Str, pattern: Str) -> List<Text> {
  var problems = List<Text>()
  for path in @kinds.keys().sorted().filter(path => @is_in_view(path)) {
    kind = @kinds[path]
    is_paper = kind.is_listed and fits(pattern, path)
    is_on_the_way = kind is not :file and could_hold_papers(pattern, path)
    if path.has('\n') {
      if is_paper or is_on_the_way {
        shown = path.replace("\n", `\x0a`)
        problems.push("{shown} has a line break in its name, so it's hidden from {helper}.")
      }
    } else if is_on_the_way and kind is :link and not is_paper {
      problems.push("{path} is a symbolic link, so {helper} gets no papers below it.")
    } else if is_on_the_way and kind is :shut_folder {
      problems.push("{path} can't be listed for {helper}: access is denied.")
    }
  }

  if not @gives_papers(pattern) {
    has_question = not pattern.ends_with("/") and @gives_papers("{pattern}/")
    question = if has_question { " Did you mean {pattern}/?" } else { "" }
    problems.push("{pattern} gives {helper} no papers.{question}")
  }

  problems
}

// Five helpers, h0 to h4, each with the numbers of those that its `after` lines name.
pub type HelperNumber = Int where 0 <= it <= 4
pub type Afters = List<HelperNumber> where it.size <= 3
pub type Waits = [Afters; 5]

// The text of those helpers' rules. Each one's command is its own name.
pub fn rules_for(waits: Waits) -> Text {
  var text = ""
  for at, afters in waits {
    text.add("helper h{at}\nrun h{at}\n")
    for named in afters { text.add("after h{named}\n") }
  }

  text
}

// Whether one helper is the other, or would wait for it within so many steps.
pub fn leads_to(waits: Waits, from: Int, to: Int, steps: Int = 5) -> Bool {
  from == to or (steps > 0 and waits[from].any(next => leads_to(waits, next, to, steps - 1)))
}

// Leaves out each line that would close a circle.
pub fn without_circles(drawn: Waits) -> Waits {
  var waits: Waits = [[], [], [], [], []]
  for at, afters in drawn {
    waits[at] = afters.filter(named => not leads_to(waits, named, at))
  }

  waits
}
