// Generated rules and papers folders, and a plain model of what the one gives of the other.
import file_details
import io

// The pieces of a rules file, which are few so that patterns and paths often meet.
pub table Name | text: Str {
  a            | "a"
  ab           | "ab"
  ba           | "ba"
  star         | "*"
  a_star       | "a*"
  star_a       | "*a"
  a_star_a     | "a*a"
}

pub type Names = List<Name> where 1 <= it.size <= 3
pub data Read { names: Names, is_folder: Bool }

pub fn joined(names: Names) -> Text { names.map(name => name.text).join("/") }

pub fn Read.text(self) -> Text {
  joined(@names) + if @is_folder { "/" } else { "" }
}

// A model of a `read` line that works on its text, and tries each length for a star.
pub fn fits(pattern: Str, path: Str) -> Bool {
  if pattern == "" { return path == "" }
  if pattern == "/" { return path.starts_with("/") }
  if path != "" and pattern[0] == '*' and path[0] != '/' and fits(pattern, path[1..]) {
    return true
  }

  if pattern[0] == '*' { return fits(pattern[1..], path) }
  path != "" and pattern[0] == path[0] and fits(pattern[1..], path[1..])
}

pub table Kind | is_listed: Bool {
  file         | true
  link         | true
  folder       | false
}

table FileName | text: Str {
  a            | "a"
  ab           | "ab"
  ba           | "ba"
}

type FileNames = List<FileName> where 1 <= it.size <= 3
pub data Item { names: FileNames, kind: Kind }
pub type Items = List<Item> where it.size <= 8

// All that's in a papers folder, by its path. A folder comes before what it holds.
pub data Tree { kinds: Map<Text, Kind> }

// Adds the folders on the way to each item, and leaves out an item whose place is taken.
pub fn Tree.of(items: [Item]) -> Tree {
  var kinds = Map<Text, Kind>()
  for item in items {
    for depth in 1..=item.names.size {
      path = item.names[..depth].map(name => name.text).join("/")
      kind = if depth == item.names.size { item.kind } else { Kind.folder }
      if kinds.get_or_insert(path, kind).is_listed { break }
    }
  }

  Tree { kinds }
}

pub fn Tree.make(self) {
  papers: Path = "papers"
  for path, kind in @kinds {
    place = papers.inside(path) else panic("the path is plain")
    match kind {
      :file => io.save(place, "")
      :link => file_details.make_symlink("/here/rules", place)
      :folder => io.make_folders(place)
    }
  }
}

fn Tree.gives_papers(self, pattern: Str) -> Bool {
  @kinds.any((path, kind) => kind.is_listed and fits(pattern, path))
}

// What the author should be told about one `read` line.
pub fn Tree.problems(self, helper: Str, pattern: Str) -> List<Text> {
  if @gives_papers(pattern) { return [] }
  has_question = not pattern.ends_with("/") and @gives_papers("{pattern}/")
  question = if has_question { " Did you mean {pattern}/?" } else { "" }
  ["{pattern} gives {helper} no papers.{question}"]
}
