// The paths that helpers ask for, and the patterns that rules give them.

// A path below the papers folder, such as essays/ann.txt. Each file has only one such spelling, so
// a rule can't be dodged with essays/../key.txt.
pub type PaperPath { pub readonly text: Text, pub readonly names: List<Text> }
  claim @names == names_in(@text)
  claim every name in @names { name != "" and name != "." and name != ".." }

pub fn names_in(text: Str) -> List<Text> { text.split('/').map(name => copy name) }

// Whether this can be the name of a file. A line break couldn't be sent in a request.
pub fn is_plain_name(name: Str) -> Bool {
  name != ""
    and name != "."
    and name != ".."
    and not name.has('/')
    and not name.has('\0')
    and not name.has('\n')
}

pub fn PaperPath.parse(text: Str) -> PaperPath? {
  claim (result is not none) == names_in(text).all(name => is_plain_name(name))
  claim if result is some(path) { path.text == text }

  names = names_in(text)
  if names.all(name => is_plain_name(name)) { PaperPath { text, names } } else { none }
}

pub fn texts_of(found: [PaperPath]) -> List<Text> { found.map(path => path.text) }

// One name in a pattern: key.txt is `exactly`, and ann-*.txt is `starred`.
type NamePattern = exactly(Text) | starred(start: Text, end: Text)

// The star stands for what's between the two ends, so they can't overlap.
spec fn NamePattern.gives(self, name: [u8]) -> Bool {
  match self {
    :exactly(text) => name == text.bytes
    :starred(start, end) => {
      name.size >= start.size + end.size
        and name == start.bytes + name[start.size..name.size - end.size] + end.bytes
    }
  }
}

fn NamePattern.matches(self, name: Str) -> Bool {
  claim result == @gives(name)

  match self {
    :exactly(text) => name == text
    :starred(start, end) => {
      name.size - end.size >= start.size and name.starts_with(start) and name.ends_with(end)
    }
  }
}

// What one `read` line gives. With `is_folder`, that's all the files below the folders it names.
pub type Pattern { pub readonly text: Text, names: List<NamePattern>, is_folder: Bool }

pub table PatternError | message: Str {
  not_plain            | "write a path below the papers folder, with no empty, . or .. part"
  two_stars            | "a name can have only one *. For all that's in a folder, end with /"
}

pub fn Pattern.parse(text: Str) -> Pattern {
  path = PaperPath.parse(text.trim_suffix("/")) else fail PatternError.not_plain
  Pattern { text, names: path.names.map(name => parse_name(name)), is_folder: text.ends_with("/") }
}

// The same pattern, with a slash at its end.
pub fn Pattern.as_folder(self) -> Pattern {
  Pattern { text: "{@text.trim_suffix("/")}/", names: @names, is_folder: true }
}

fn parse_name(name: Str) -> NamePattern {
  (start, some(end)) = name.cut('*') else return :exactly(name)
  if end.has('*') { fail PatternError.two_stars }
  :starred(start, end)
}

pub fn Pattern.matches(self, path: PaperPath) -> Bool {
  // It gives all the paths that are deep enough and fit it name by name, and no others. So essays/
  // never gives essays-key/ or answers/, and a star doesn't reach into a subfolder.
  claim result
    == ((if @is_folder { path.names.size > @names.size } else { path.names.size == @names.size })
      and every at in 0..@names.size { @names[at].gives(path.names[at]) })

  @fits(path.names)
}

// Whether it would match a path that has these names, which may have line breaks.
pub fn Pattern.fits(self, names: [Text]) -> Bool {
  has_depth = if @is_folder { names.size > @names.size } else { names.size == @names.size }
  has_depth and @agrees_with(names)
}

// Whether a path that matches could be somewhere below the folder that has these names.
pub fn Pattern.reaches_into(self, folder: [Text]) -> Bool {
  (@is_folder or folder.size < @names.size) and @agrees_with(folder)
}

// Compares the names that both the pattern and the path have.
fn Pattern.agrees_with(self, names: [Text]) -> Bool {
  for at in 0..min(@names.size, names.size) {
    if not @names[at].matches(names[at]) { return false }
  }

  true
}
