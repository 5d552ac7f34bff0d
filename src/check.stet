// Tries each `read` line on the papers folder, before any helper starts.
import io
import ./listing { Obstacle, Survey }
import ./paths { Pattern }
import ./rules { Helper, Mistake }

// Returns all the problems, in the order of their lines.
pub fn find_problems(helpers: [Helper], papers: io.Folder) -> List<Mistake> {
  // One walk serves all the lines, since many may read the same large folder.
  patterns = helpers.flat_map(helper => helper.patterns())
  found = listing.survey(papers, patterns)
  empty = patterns.filter(pattern => not has_paper(found, pattern))
  with_slashes = listing.survey(papers, empty.map(pattern => pattern.as_folder()))

  var problems = List<Mistake>()
  for helper in helpers {
    for line in helper.reads {
      in_the_way = found.obstacles.filter(obstacle => obstacle.hides_papers_from(line.pattern))
      for obstacle in in_the_way.sorted_by(obstacle => obstacle.path[..]) {
        problems.push(Mistake { line_number: line.number, message: hidden(helper, obstacle) })
      }

      if empty.has(line.pattern) {
        message = no_papers(helper, line.pattern, with_slashes)
        problems.push(Mistake { line_number: line.number, message })
      }
    }
  }

  problems
}

fn hidden(helper: Helper, obstacle: Obstacle) -> Text {
  path = obstacle.path
  match obstacle.cause {
    :link => "{path} is a symbolic link, so {helper.name} gets no papers below it."
    :line_break(_) => "{path} has a line break in its name, so it's hidden from {helper.name}."
    :unreadable(e) => "{path} can't be listed for {helper.name}: {e.reason}."
  }
}

fn has_paper(found: Survey, pattern: Pattern) -> Bool {
  found.papers.any(path => pattern.matches(path))
}

fn no_papers(helper: Helper, pattern: Pattern, with_slashes: Survey) -> Text {
  folder = pattern.as_folder()
  question = if folder != pattern and has_paper(with_slashes, folder) {
    " Did you mean {folder.text}?"
  } else {
    ""
  }

  "{pattern.text} gives {helper.name} no papers.{question}"
}
