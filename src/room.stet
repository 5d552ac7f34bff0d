// How many requests can be answered at once.
import error
import ./rules { Helper }

// A helper or a request keeps up to three files open, and a request may briefly need a fourth. The
// gatekeeper has some of its own, for the log, for /proc and for starting a helper.
const helper_files = 3
const request_files = 4
const own_files = 32

// A helper may ask for a paper while it reads a long reply, or while its marks are open.
const requests_each = 2

// Even where files are plentiful, each request takes memory.
const plenty = 8192

// How many requests can be answered at once. Any more could leave no file free for the log.
pub fn for_requests(helpers: [Helper], max_files: Int) -> Int {
  claim if succeeds {
    result >= 2 * most_at_once(helpers)
      and own_files + helpers.size * helper_files + result * request_files <= max_files
  }

  needed = requests_each * max(most_at_once(helpers), 1)
  reserved = own_files + helpers.size * helper_files
  enough = reserved + needed * request_files
  if max_files < enough {
    fail error.other("the limit on open files is too low. Raise ulimit -Hn to {enough} or more")
  }

  min((max_files - reserved) / request_files, max(needed, plenty))
}

// No more than this many helpers are ever running together. One that waits can take the place of
// one that it names, which has ended by then, so a chain of them counts once.
pub fn most_at_once(helpers: [Helper]) -> Size {
  var replaced = Set<Text>(), count: Size = 0
  for helper in helpers {
    if helper.afters.first_where(line => not replaced.has(line.name)) is some(line) {
      replaced.add(line.name)
    } else {
      count += 1
    }
  }

  count
}
