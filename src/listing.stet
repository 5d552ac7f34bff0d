// Finds the papers that some patterns give, and what's in the way of others.
import io
import system
import ./paths { PaperPath, Pattern, names_in }
import ./shortfalls { Shortfalls }

// Something in the papers folder that a list can't see into, or can't print.
pub data Obstacle { path: Text, names: List<Text>, cause: Cause }

pub type Cause = link | line_break(system.FileKind) | unreadable(io.Error)

fn Obstacle.new(path: Str, take cause: Cause) -> Obstacle {
  Obstacle { path, names: names_in(path), cause }
}

// Whether it could hide papers from this line, taken by itself. A link that the line gives is
// listed, so it hides none.
pub fn Obstacle.hides_papers_from(self, pattern: Pattern) -> Bool {
  is_given = pattern.fits(@names)
  is_on_the_way = pattern.reaches_into(@names)
  match @cause {
    :link => is_on_the_way and not is_given
    :unreadable(_) | :line_break(:folder) => is_on_the_way
    :line_break(:link) => is_on_the_way or is_given
    :line_break(_) => is_given
  }
}

fn Obstacle.fails_the_run(self, patterns: [Pattern]) -> Bool {
  patterns.any(pattern => @hides_papers_from(pattern))
}

// The folders that couldn't be read come first among the obstacles.
pub data Survey { papers: List<PaperPath> = [], obstacles: List<Obstacle> = [] }

// Links and other odd files count as papers too. A helper that asks for one is then refused, where
// leaving it out would let a candidate go unmarked with nobody noticing.
pub fn survey(papers: io.Folder, patterns: [Pattern]) -> Survey {
  claim if succeeds {
    every path in result.papers { patterns.any(pattern => pattern.matches(path)) }
  }

  var found = Survey {}
  entries = papers.walk(
    enter: name => PaperPath.parse(name) is some(folder) and could_hold_papers(folder, patterns),
    on_failure: (name, e) => found.obstacles.push(Obstacle(name, :unreadable(e))),
  )

  for entry in entries {
    path = PaperPath.parse(entry.name) else {
      found.obstacles.push(Obstacle(entry.name, :line_break(entry.stat.kind)))
      continue
    }

    if entry.stat.kind is :link and could_hold_papers(path, patterns) {
      found.obstacles.push(Obstacle(entry.name, :link))
    }

    if entry.stat.kind is not :folder and patterns.any(pattern => pattern.matches(path)) {
      found.papers.push(path)
    }
  }

  found
}

fn could_hold_papers(folder: PaperPath, patterns: [Pattern]) -> Bool {
  patterns.any(pattern => pattern.reaches_into(folder.names))
}

// The answer to `list`. What it has to leave out is reported, and remembered if that hides papers.
pub fn papers_matching(papers: io.Folder, patterns: [Pattern], helper: Str) -> List<PaperPath> {
  claim if succeeds {
    every path in result { patterns.any(pattern => pattern.matches(path)) }
  }

  // It gives all that the walk found.
  claim if succeeds {
    any survey(folder, walked) returned found {
      identical(folder, papers) and walked == patterns and result == found.papers
    }
  }

  // It remembers whatever hid papers from any one of the lines, even if the list then fails.
  claim after survey(_, _) returned found {
    every obstacle in found.obstacles {
      patterns.all(pattern => not obstacle.hides_papers_from(pattern))
        or Shortfalls.hide_papers(obstacle.path, helper) called
    }
  }

  // If the papers folder itself can't be listed, it hides every line's papers.
  found = survey(papers, patterns) catch e {
    if e.reason is not :canceled and not patterns.is_empty() {
      Shortfalls.hide_papers(papers.name, helper)
    }

    fail e
  }

  for at, obstacle in found.obstacles {
    invariant every earlier in found.obstacles[..at] {
      not earlier.fails_the_run(patterns) or Shortfalls.hide_papers(earlier.path, helper) called
    }

    if obstacle.fails_the_run(patterns) { Shortfalls.hide_papers(obstacle.path, helper) }
  }

  for obstacle in found.obstacles {
    match obstacle.cause {
      :unreadable(e) => fail e
      :line_break(_) => {
        Log.line("gatekeeper: {obstacle.path} can't be listed, since its name has a line break")
      }
      :link => if not patterns.any(pattern => pattern.fits(obstacle.names)) {
        Log.line("gatekeeper: {obstacle.path} is a symbolic link, so no papers below it are listed")
      }
    }
  }

  found.papers
}
