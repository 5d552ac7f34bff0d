// How many requests can be answered at once, and the wait for a place among them.
import error
import tasks
import unix
import ./rules { Helper }

// A helper or a request keeps up to three files open, and a request may briefly need a fourth. The
// gatekeeper has some of its own, for the log, for /proc and for starting a helper.
const helper_files = 3
const request_files = 4
const own_files = 32

// In a terminal, a helper also has a pipe and a terminal of its own.
const terminal_files = 2

// A helper may ask for a paper while it reads a long reply, or while its marks are open.
const requests_each = 2

// Even where files are plentiful, each request takes memory.
const plenty = 8192

// How many files the gatekeeper may have open.
pub fn file_limit() -> Int {
  :ok(limit, _) = Process.resource_limit(:files) else panic("Linux has a limit on open files")
  limit
}

// How many requests can be answered at once. Any more could leave no file free for the log.
pub fn for_requests(helpers: [Helper], max_files: Int, is_in_terminal: Bool) -> Int {
  claim if succeeds {
    result >= 2 * most_at_once(helpers)
      and own_files + helpers.size * helper_files + result * request_files <= max_files
  }

  needed = requests_each * max(most_at_once(helpers), 1)
  files_each = if is_in_terminal { helper_files + terminal_files } else { helper_files }
  reserved = own_files + helpers.size * files_each
  enough = reserved + needed * request_files
  if max_files < enough {
    fail error.other("the limit on open files is too low. Raise ulimit -Hn to {enough} or more")
  }

  min((max_files - reserved) / request_files, max(needed, plenty))
}

// No more than this many helpers are ever running together. One that waits can take the place of
// one that it names, which has ended by then, so a chain of them counts once.
pub fn most_at_once(helpers: [Helper]) -> Size {
  var replaced = Set<Text>(), count: Size = 0
  for helper in helpers {
    if helper.afters.first_where(line => not replaced.has(line.name)) is some(line) {
      replaced.add(line.name)
    } else {
      count += 1
    }
  }

  count
}

const long_wait = 10s

// A connection that's waiting is accepted at once, so after this long there are none.
pub const time_to_accept = 100ms

const freed = tasks.Notify.new()

shared port Door = Crowd { enter, leave, inside, begin_wait, is_first_complaint }

default Door = Crowd {}

// `waited` is how long callers have been kept out since the queue was last empty, and `last_step`
// is when one was last accepted or let in.
type Crowd {
  count: Int = 0,
  waited: Duration = 0s,
  last_step: MonotonicTime? = none,
  has_complained: Bool = false,
}

// Linux doesn't say when the queue empties. But a caller that was already in it is accepted just
// after the one before is let in, so a longer gap than that means that nobody was waiting.
fn Crowd.has_queue_emptied(self, now: MonotonicTime) -> Bool {
  @last_step is some(last) and now - last > time_to_accept
}

// Returns how long the caller that has just been accepted may have waited already.
fn Crowd.begin_wait(edit self, now: MonotonicTime) -> Duration {
  if @has_queue_emptied(now) { @waited = 0s }
  @last_step = now
  @waited
}

fn Crowd.enter(edit self, now: MonotonicTime) {
  if @last_step is some(last) { @waited += now - last }
  @last_step = now
  @count += 1
}

fn Crowd.leave(edit self) {
  @count -= 1
  freed.wake_all()
}

fn Crowd.inside(self) -> Int { @count }

fn Crowd.is_first_complaint(edit self) -> Bool { not replace(edit @has_complained, true) }

// A request has its place until this is dropped.
pub unique type Place {} cleanup Door.leave()

// Waits until one of so many places is free, or returns none if the task is canceled. Only the
// caller at the head of the queue waits here. Linux holds the rest, and doesn't say since when.
pub fn wait_for_place(places: Int) -> Place? {
  patience = long_wait - Door.begin_wait(Clock.monotonic())
  if not freed.wait_until(patience, () => Door.inside() < places) {
    if not tasks.is_canceled() and Door.is_first_complaint() {
      Log.line("gatekeeper: callers have waited ten seconds. Only {places} requests fit at once")
    }

    if not freed.wait_until(forever, () => Door.inside() < places) { return none }
  }

  Door.enter(Clock.monotonic())
  Place {}
}
