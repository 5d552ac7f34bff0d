import file_details
import system { FakeDisk, FakeLog }
import ./shortfalls { had_papers_hidden, paths_that_hid_papers }

const all_papers: [Str] = ["a/a/a", "a/a/b", "a/ab", "a/b/a", "ab/a", "b"]

fn disk() -> FakeDisk {
  var fake = FakeDisk.new()
  for path in all_papers { fake.write_file("papers/{path}", "") }
  fake
}

with Fs, Disk, FileInfo, FileControl = disk(), Log = FakeLog.new()

fn listed(pattern: Str) -> List<Text> {
  papers = io.Folder.open_to_read("papers")
  papers_matching(papers, [Pattern.parse(pattern)], "checker").map(path => path.text)
}

test "skipping folders never loses a paper that a pattern gives" {
  text = each("a", "b", "*", "a*") + each("", "/a", "/*", "/*b") + each("", "/", "/a", "/*")
  pattern = Pattern.parse(text)
  expected =
    all_papers.filter(name => PaperPath.parse(name) is some(path) and pattern.matches(path))
  expect listed(text) == expected.map(name => copy name)
}

test "a link is listed, but not what's behind it" {
  file_details.make_symlink("../a", "papers/ab/link")
  expect listed("ab/") == ["ab/a", "ab/link"]
  expect paths_that_hid_papers().is_empty()
}

test "a name with a line break is reported, and can't add a line to the list" {
  Fs.write_file("papers/ab/x\nb", "")
  expect listed("ab/") == ["ab/a"] and Log.lines.size == 1
  expect paths_that_hid_papers() == ["ab/x\nb"]
}

test "a name with a line break that no line reaches is reported, but hides nothing" {
  Fs.write_file("papers/x\nb", "")
  expect listed("ab/") == ["ab/a"] and Log.lines.size == 1
  expect paths_that_hid_papers().is_empty()
}

test "a link in place of a candidate's folder is reported, since it hides their papers" {
  file_details.make_symlink("../ab", "papers/a/cy")
  expect listed("a/*/a") == ["a/a/a", "a/b/a"]
  expect Log.lines.size == 1 and Log.lines[0].contains("a/cy")
}

test "a link that hid papers is remembered, even once it's gone" {
  file_details.make_symlink("../ab", "papers/a/cy")
  _ = listed("a/*/a")
  io.remove("papers/a/cy")
  _ = listed("a/*/a")
  expect paths_that_hid_papers() == ["a/cy"] and had_papers_hidden("checker")
}

test "a paper that's given is listed, or else the link that hides it is listed or reported" {
  link: Text = each("a", "a/a", "a/b", "a/a/b", "ab", "b")
  papers: Path = "papers"
  place = papers.inside(link) else panic("the link is among the papers")
  io.rename(place, "moved")
  file_details.make_symlink("/here/moved", place)
  text = each("a", "*", "a*") + each("", "/a", "/*") + each("", "/", "/a", "/*")
  pattern = Pattern.parse(text)
  found = listed(text)
  is_shown = found.has(link) or Log.lines.any(line => line.starts_with("gatekeeper: {link} "))
  for name in all_papers {
    if PaperPath.parse(name) is some(path) and pattern.matches(path) and not found.has(name) {
      expect name.starts_with("{link}/") and is_shown
      expect found.has(link) or paths_that_hid_papers() == [link]
    }
  }
}

test "a folder that can't be read fails the list, and doesn't shorten it" {
  file_details.chmod("papers/a/b", 0)
  expect listed("a/") fails io.Error { reason: :denied, .. }
  expect listed("ab/") == ["ab/a"] and paths_that_hid_papers() == ["a/b"]
}

test "a folder that can't be read hides nothing from a line that doesn't reach it" {
  file_details.chmod("papers/a/b", 0)
  expect listed("ab/") == ["ab/a"] and paths_that_hid_papers().is_empty()
}

test "the papers folder itself hides papers once it can't be read" {
  papers = io.Folder.open_to_read("papers")
  file_details.chmod("papers", 0o100)
  expect papers_matching(papers, [], "idle") fails io.Error { reason: :denied, .. }
  expect paths_that_hid_papers().is_empty()
  expect papers_matching(papers, [Pattern.parse("b")], "checker") fails io.Error {
    reason: :denied,
    ..,
  }

  expect paths_that_hid_papers() == ["papers"]
  expect had_papers_hidden("checker") and not had_papers_hidden("idle")
}

test "a link is remembered even by a list that fails" {
  file_details.chmod("papers/a/b", 0)
  file_details.make_symlink("../ab", "papers/a/cy")
  expect listed("a/*/a") fails io.Error { reason: :denied, .. }
  expect paths_that_hid_papers() == ["a/b", "a/cy"]
}
