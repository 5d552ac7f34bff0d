// Tries each `read` line on the papers folder, before any helper starts.
import io
import ./listing { Obstacle, Survey }
import ./paths { Pattern }
import ./rules { Helper, Mistake, ReadLine }

// Whether the walk was for this line too, and found it a paper and nothing in its way.
spec fn is_sound(pattern: Pattern, walked: [Pattern], found: Survey) -> Bool {
  walked.has(pattern)
    and any path in found.papers { pattern.matches(path) }
    and every obstacle in found.obstacles { not obstacle.hides_papers_from(pattern) }
}

// Returns all the problems, in the order of their lines.
pub fn find_problems(helpers: [Helper], papers: io.Folder) -> List<Mistake> {
  claim if succeeds and result.is_empty() {
    any listing.survey(folder, walked) returned found {
      identical(folder, papers) and every helper in helpers {
        every line in helper.reads { is_sound(line.pattern, walked, found) }
      }
    }
  }

  // One walk serves all the lines, since many may read the same large folder.
  patterns = helpers.flat_map(helper => helper.patterns())
  found = listing.survey(papers, patterns)
  empty = patterns.filter(pattern => not has_paper(found, pattern))
  with_slashes = listing.survey(papers, empty.map(pattern => pattern.as_folder()))

  var problems = List<Mistake>()
  for at, helper in helpers {
    invariant if problems.is_empty() {
      every earlier in helpers[..at] {
        every line in earlier.reads { is_sound(line.pattern, patterns, found) }
      }
    }

    for done, line in helper.reads {
      invariant if problems.is_empty() {
        every earlier in helper.reads[..done] { is_sound(earlier.pattern, patterns, found) }
      }

      problems += hidden_from(helper, line, found)
      if empty.has(line.pattern) {
        message = no_papers(helper, line.pattern, with_slashes)
        problems.push(Mistake { line_number: line.number, message })
      }
    }
  }

  problems
}

fn hidden_from(helper: Helper, line: ReadLine, found: Survey) -> List<Mistake> {
  claim result.is_empty()
    == every obstacle in found.obstacles { not obstacle.hides_papers_from(line.pattern) }

  in_the_way = found.obstacles.filter(obstacle => obstacle.hides_papers_from(line.pattern))
  in_the_way.sorted_by(obstacle => obstacle.path[..]).map(obstacle => {
    Mistake { line_number: line.number, message: describe(helper, obstacle) }
  })
}

fn describe(helper: Helper, obstacle: Obstacle) -> Text {
  path = obstacle.path
  match obstacle.cause {
    :link => "{path} is a symbolic link, so {helper.name} gets no papers below it."
    :line_break(_) => "{path} has a line break in its name, so it's hidden from {helper.name}."
    :unreadable(e) => "{path} can't be listed for {helper.name}: {e.reason}."
  }
}

fn has_paper(found: Survey, pattern: Pattern) -> Bool {
  found.papers.any(path => pattern.matches(path))
}

fn no_papers(helper: Helper, pattern: Pattern, with_slashes: Survey) -> Text {
  folder = pattern.as_folder()
  question = if folder != pattern and has_paper(with_slashes, folder) {
    " Did you mean {folder.text}?"
  } else {
    ""
  }

  "{pattern.text} gives {helper.name} no papers.{question}"
}
