// What fails a helper even if it exits with 0: papers that were hidden from its lists, and marks
// of its that couldn't be saved.

pub shared port Shortfalls = Record {
  hide_papers,
  hiding_paths,
  had_papers_hidden,
  lose_marks,
  keep_marks,
  lost_marks,
}

default Shortfalls = Record {}

// `hiding` has the paths that have hidden papers, and `hidden_from` the helpers that missed them.
// `lost` goes by helper and name of marks, and has the latest request that failed to save them.
type Record {
  hiding: Set<Text> = Set(),
  hidden_from: Set<Text> = Set(),
  lost: Map<Text, Map<Text, Int>> = Map(),
}
  // Hidden papers are never forgotten.
  claim every method {
    @hiding.has_all(old @hiding) and @hidden_from.has_all(old @hidden_from)
  }

fn Record.hide_papers(edit self, path: Str, helper: Str) {
  claim @hiding.has(path)
  claim @hidden_from.has(helper)

  @hiding.add(path)
  @hidden_from.add(helper)
}

fn Record.hiding_paths(self) -> List<Text> {
  claim result.size == @hiding.size

  @hiding.keys()
}

fn Record.had_papers_hidden(self, helper: Str) -> Bool { @hidden_from.has(helper) }

fn Record.lose_marks(edit self, helper: Str, name: Str, request: Int) {
  edit latest = @lost.get_or_insert(helper, Map()).get_or_insert(name, request)
  latest = max(latest, request)
}

// A draft that's slow to be saved doesn't make up for the final marks that were lost meanwhile.
fn Record.keep_marks(edit self, helper: Str, name: Str, request: Int) {
  edit lost = @lost.get(helper) else return
  if lost.get(name) is some(latest) and latest < request { _ = lost.swap_remove(name) }
}

fn Record.lost_marks(self, helper: Str) -> List<Text> { @lost.get(helper)?.keys() else [] }

// The links, names and folders that have hidden papers from a list, at any time in this run.
pub fn paths_that_hid_papers() -> List<Text> {
  claim Shortfalls.hiding_paths returned result

  Shortfalls.hiding_paths()
}

pub fn had_papers_hidden(helper: Str) -> Bool {
  claim Shortfalls.had_papers_hidden(helper) returned result

  Shortfalls.had_papers_hidden(helper)
}

// The names under which a helper's last marks couldn't be saved.
pub fn lost_marks(helper: Str) -> List<Text> {
  claim Shortfalls.lost_marks(helper) returned result

  Shortfalls.lost_marks(helper)
}
