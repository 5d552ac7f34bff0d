// Finds the papers that some patterns give.
import io
import ./paths { PaperPath, Pattern }

// Links and other odd files are listed too. A helper that asks for one is then refused, where
// leaving it out would let a candidate go unmarked with nobody noticing. So a link that's in
// place of a folder on the way to the papers is reported.
pub fn papers_matching(papers: io.Folder, patterns: [Pattern]) -> List<PaperPath> {
  claim if succeeds {
    every path in result { patterns.any(pattern => pattern.matches(path)) }
  }

  entries = papers.walk(enter: name => {
    PaperPath.parse(name) is some(folder) and could_hold_papers(folder, patterns)
  })

  var found = List<PaperPath>()
  for entry in entries {
    path = PaperPath.parse(entry.name) else {
      Log.line("gatekeeper: {entry.name} can't be listed, since its name has a line break")
      continue
    }

    is_given = patterns.any(pattern => pattern.matches(path))
    if is_given {
      if entry.stat.kind is not :folder { found.push(path) }
    } else if entry.stat.kind is :link and could_hold_papers(path, patterns) {
      Log.line("gatekeeper: {entry.name} is a symbolic link, so no papers below it are listed")
    }
  }

  found
}

fn could_hold_papers(folder: PaperPath, patterns: [Pattern]) -> Bool {
  patterns.any(pattern => pattern.reaches_into(folder))
}
