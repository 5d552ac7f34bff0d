// How many requests can be answered at once.
import ./rules { Helper }

// No more than this many helpers are ever running together. One that waits can take the place of
// one that it names, which has ended by then, so a chain of them counts once.
pub fn most_at_once(helpers: [Helper]) -> Size {
  var replaced = Set<Text>(), count: Size = 0
  for helper in helpers {
    if helper.afters.first_where(line => not replaced.has(line.name)) is some(line) {
      replaced.add(line.name)
    } else {
      count += 1
    }
  }

  count
}
