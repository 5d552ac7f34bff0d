import fake_net
import semaphore
import sim
import sockets
import system { FakeDisk, FakeLog }
import ./callers { Enrolled, Enrollment, Launched }
import ./kernel { Kernel, ProcessId, Status }
import ./rules { Rules }

// The gatekeeper's pid is 10, and these are its children, apart from the stranger.
table Who  | pid: Int {
  essays   | 11
  scorer   | 12
  second   | 13
  total    | 14
  report   | 15
  stranger | 20
}

shared type FakeKernel { callers: List<(net.ConnId, Int)> = [] }

fn FakeKernel.connect(edit self, connection: net.ConnId, pid: Int) {
  @callers.push((connection, pid))
}

FakeKernel is Kernel {
  fn status(self, pid: Int) -> Kernel.status {
    if sim.should_fail("proc") { return :unknown }
    :found(Status { id: ProcessId { pid, started: 1 }, parent: if pid < 20 { 10 } else { 0 } })
  }

  fn caller_pid(self, connection: net.Conn) -> Int? {
    @callers.last_where(caller => caller.0 == connection.id())?.1
  }

  fn is_caller_alive(self, _connection: net.Conn) -> Bool { true }
}

fn disk() -> FakeDisk {
  var fake = FakeDisk.new()
  fake.write_file("papers/essays/ann.txt", "an essay")
  fake.write_file("papers/essays/late/bo.txt", "a late essay")
  fake.write_file("papers/key.txt", "the key")
  fake.write_file("outside/ann.txt", "a secret")
  fake.write_file("marks/scorer/ann", "old")
  fake
}

with Fs, Disk, FileInfo, FileControl = disk(),
  Kernel = FakeKernel {},
  Enrolled = Enrollment(roster()),
  callers.RosterLock = semaphore.Semaphore.new(1),
  audit.LogLock = audit.one_at_a_time(),
  Log = FakeLog.new(),
  fake_net.Network = fake_net.new_fake_network(fake_net.no_faults),
  Net = fake_net.FakeNet {},
  Sockets = fake_net.FakeSockets {}

const exam = """
  helper essays
    run x
    read essays/
  helper scorer
    run y
    read key.txt
  helper scorer-2
    run y
  helper total
    run z
    after scorer
    after scorer-2
    after scorer
  helper report
    run z
    after total
  """

fn Who.launched(self) -> Launched {
  rules = Rules.parse(exam) catch _ { panic("the rules are sound") }
  Launched { root: ProcessId { pid: @pid, started: 1 }, helper: rules.helpers[Int(self)] }
}

fn roster() -> Roster {
  Roster {
    gatekeeper_pid: 10,
    launched: Who.all.filter(who => who != :stranger).map(who => who.launched()),
  }
}

fn new_gate() -> Gate {
  Gate {
    papers: io.Folder.open_to_read("papers"),
    marks: io.Folder.open_to_edit("marks"),
    log: "log",
  }
}

// Sends these bytes and no more, and returns all that comes back. A simulation may refuse or break
// the connection, and then either of those is cut short.
fn Gate.ask(self, who: Who, bytes: [u8]) -> Text {
  :ok(near, far) = Sockets.pair() else return ""
  Kernel.connect(far.id(), who.pid)
  near.add(bytes) catch _ {}
  Net.shutdown(near)
  @answer(far)
  wire.read_to_end(near)
}

fn ask(who: Who, bytes: [u8]) -> Text { new_gate().ask(who, bytes) }

fn refusal(reason: Refusal) -> Text { "refused {reason.message}\n" }

// Each entry's outcome, helper and request.
fn logged() -> List<Text> {
  audit.entries_in(io.read_text("log"))
    .map(entry => "{entry.outcome} {entry.helper else "-"} {entry.request}")
}

test "each helper gets its own papers and no others, and it's all logged" {
  expect ask(:essays, "get essays/ann.txt\n") == "ok\n8\nan essayend\n"
  expect ask(:essays, "get key.txt\n") == refusal(:not_allowed)
  expect ask(:scorer, "get key.txt\n") == "ok\n7\nthe keyend\n"
  expect ask(:stranger, "get key.txt\n") == refusal(:stranger)
  expect logged() == [
    "granted essays get essays/ann.txt",
    "refused essays get key.txt",
    "granted scorer get key.txt",
    "refused - get key.txt",
  ]
}

test "an entry says when, who asked for what, what came of it and why" {
  _ = ask(:essays, "get key.txt\n")
  _ = ask(:stranger, "list\n")
  _ = ask(:scorer, "marks ann\n")
  entries = io.read_text("log").lines()
  expect entries.all(entry => entry.starts_with(`{"time":"2027-03-01T09:00:`))
  expect entries.map(entry => entry.cut(',').1 else "") == [
    `"outcome":"refused","helper":"essays","pid":11,"request":"get key.txt","reason":"the rules don't give this helper that paper"}`,
    `"outcome":"refused","pid":20,"request":"list","reason":"the caller wasn't traced to a helper"}`,
    `"outcome":"granted","helper":"scorer","pid":12,"request":"marks ann"}`,
    `"outcome":"failed","helper":"scorer","pid":12,"request":"marks ann","reason":"the other end hung up"}`,
  ]
}

test "a caller that /proc won't show gets nothing" {
  Kernel.status.answer_next(:unknown)
  expect ask(:scorer, "get key.txt\n") == refusal(:stranger)
}

test "a helper that calls while it's being launched isn't taken for a stranger" {
  with Enrolled = Enrollment(Roster { gatekeeper_pid: 10 }) {
    (reply, _) = tasks.all(
      () => ask(:scorer, "get key.txt\n"),
      () => semaphore.with_permit(callers.RosterLock, () => {
        _ = tasks.sleep(1s)
        Enrolled.add(Who.scorer.launched())
      }),
    )

    expect reply == "ok\n7\nthe keyend\n"
  }
}

test "a caller that says nothing is refused after a minute" {
  :ok(near, far) = Sockets.pair() else panic("the fake has sockets")
  started = Clock.monotonic()
  new_gate().answer(far)
  expect 1m <= Clock.monotonic() - started < 61s
  expect near.next()?.utf8_lossy() == "refused {Broken.too_slow.message}\n"
}

test "a list has just the caller's papers" {
  expect ask(:essays, "list\n") == "ok\n34\nessays/ann.txt\nessays/late/bo.txt\nend\n"
  expect ask(:scorer, "list\n") == "ok\n8\nkey.txt\nend\n"
  expect ask(:stranger, "list\n") == refusal(:stranger)
  expect logged() == ["granted essays list", "granted scorer list", "refused - list"]
}

test "a refusal doesn't tell whether a forbidden paper exists" {
  expect ask(:scorer, each("get essays/ann.txt\n", "get essays/nobody.txt\n"))
    == refusal(:not_allowed)
}

test "a request that makes no sense is refused and logged" {
  (request, expected) = each(
    ("get essays/../key.txt\n", refusal(:not_plain)),
    ("get /outside/ann.txt\n", refusal(:not_plain)),
    ("get essays/nobody.txt\n", refusal(:missing)),
    ("get essays/late\n", refusal(:not_a_file)),
    ("as scorer get key.txt\n", refusal(:unknown_request)),
    ("get essays/ann.txt", "refused the other end hung up\n"),
  )

  expect ask(:essays, request) == expected
  expect logged().size == 1 and logged()[0].starts_with("refused essays")
}

test "no link is followed, wherever it leads" {
  file_details.make_symlink("../key.txt", "papers/essays/key")
  file_details.make_symlink("../../outside", "papers/essays/out")
  file_details.make_hard_link("outside/ann.txt", "papers/essays/hard")
  expect ask(:essays, each("get essays/key\n", "get essays/out/ann.txt\n")) == refusal(:link)
  expect ask(:essays, "get essays/hard\n") == refusal(:hard_link)
}

test "a name that's swapped at any step of a path leads nowhere" {
  gate = new_gate()
  turn = each(0..=48)
  Fs.simulate_swap_attack("papers", turn)
  reply = gate.ask(:essays, "get essays/late/bo.txt\n")
  if turn == 0 { expect Fs.was_swapped() }
  if turn == 48 { expect not Fs.was_swapped() }  // So no step was left out.
  if not Fs.was_swapped() { expect reply.contains("a late essay") }
}

test "a paper that the system won't open is refused" {
  Fs.denied = ["papers/key.txt"]
  expect ask(:scorer, "get key.txt\n") == refusal(:denied)
}

test "nothing is granted when the log can't be written" {
  Fs.free_bytes = 0
  expect ask(:scorer, "get key.txt\n").starts_with("failed log: ")
  expect Log.lines.any(line => line.contains("wasn't logged"))
}

table Piece | text: Str {
  essays    | "essays"
  key       | "key.txt"
  ann       | "ann.txt"
  outside   | "outside"
  up        | ".."
  here      | "."
  empty     | ""
  link      | "link"
}

test "however a path is spelled, the essay checker gets only essays" (pieces: List<Piece>) {
  file_details.make_symlink("..", "papers/essays/link")
  path = pieces.map(piece => piece.text).join("/")
  reply = ask(:essays, "get essays/{path}\n")
  expect if path == "ann.txt" { reply.contains("an essay") } else { reply.starts_with("refused ") }
}

test "whatever a stranger sends, it's refused in one line of the log" (bytes: List<u8>) {
  expect ask(:stranger, concat([bytes, "\n"])) == refusal(:stranger)
  expect logged().size == 1
}

const new_marks = "marks ann\n5\nnewerend\n"

test "marks are saved in the sender's own folder" {
  expect ask(:essays, new_marks) == "ok\nok\n"
  expect io.read_text("marks/essays/ann") == "newer" and io.read_text("marks/scorer/ann") == "old"
  expect logged() == ["granted essays marks ann", "saved essays marks ann"]
}

test "marks can't be sent to another folder, or by a stranger" {
  name = each(
    "../scorer/ann",
    "x/../../scorer/ann",
    "scorer/ann",
    "/marks/scorer/ann",
    "..",
    ".hidden",
    "",
  )

  expect ask(:essays, "marks {name}\n1\nxend\n") == refusal(:marks_name)
  expect ask(:stranger, new_marks) == refusal(:stranger)
  expect io.list_names("marks") == ["scorer"] and io.read_text("marks/scorer/ann") == "old"
}

test "whatever marks are named, only the sender's own folder changes" (pieces: List<Piece>) {
  var expected = copy Fs.files
  name = pieces.map(piece => piece.text).join("/")
  reply = ask(:essays, "marks {name}\n1\nxend\n")
  if pieces is [only] and only is not :up | :here | :empty {
    expect reply == "ok\nok\n"
    expected["marks/essays/{name}"] = ['x']
  } else {
    expect reply == refusal(:marks_name)
  }

  io.remove("log")
  expect Fs.files == expected
}

test "a link among the marks doesn't lead to another helper's" {
  if each(false, true) {
    file_details.make_symlink("scorer", "marks/essays")
  } else {
    io.make_folders("marks/essays")
    file_details.make_symlink("../scorer/ann", "marks/essays/ann")
  }

  _ = ask(:essays, new_marks)
  expect io.read_text("marks/scorer/ann") == "old"
}

test "a helper that dies at any byte leaves the earlier marks, and nothing else" {
  _ = ask(:scorer, new_marks.bytes[..each(0..new_marks.size)])
  expect io.list_names("marks/scorer") == ["ann"] and io.read_text("marks/scorer/ann") == "old"
  expect logged().last() is some(entry)
    and (entry.starts_with("failed") or entry.starts_with("refused"))
}

test "marks whose size was miscounted aren't saved" {
  expect ask(:scorer, "marks ann\n4\ncaféend\n") == "ok\nfailed {Broken.wrong_size.message}\n"
  expect io.read_text("marks/scorer/ann") == "old"
}

test "whenever the power fails, the marks are the old ones or the new, and a save was logged" {
  gate = new_gate()
  changes = each(0..=20)
  Disk.power_loss_after = changes
  reply = gate.ask(:scorer, new_marks)
  if changes == 20 { expect reply == "ok\nok\n" }  // So no change was left out.
  Disk.restart(each(0..10))
  marks = io.read_text("marks/scorer/ann")
  expect marks == "newer" or (marks == "old" and reply != "ok\nok\n")
  if marks == "newer" { expect io.read_text("log").contains(`"granted"`) }
}

test "helpers that call at once on a failing disk get their own answers, and no marks are mixed" {
  gate = new_gate()
  requests: List<(Who, Text)> = [
    (:scorer, new_marks),
    (:scorer, "marks ann\n7\nnewest!end\n"),
    (:scorer, "marks ann\n9\ncut"),
    (:essays, "get key.txt\n"),
  ]

  replies = simulate(() => tasks.map(requests, ((who, request)) => gate.ask(who, request)))
  marks = io.read_text("marks/scorer/ann")
  expect marks is "old" | "newer" | "newest!"
  if replies.has("ok\nok\n") { expect marks != "old" }
  expect replies[2] != "ok\nok\n" and not replies[3].contains("the key")
}

// Returns the caller's end and the gatekeeper's, of a connection that these bytes were sent on.
fn connect(who: Who, bytes: [u8]) -> (net.Conn, net.Conn) {
  :ok(near, far) = Sockets.pair() else panic("the fake has sockets")
  Kernel.connect(far.id(), who.pid)
  near.add(bytes)
  (near, far)
}

test "a caller that's turned away gets nothing, and the log says what it had asked" {
  (sent, request) = each(("get key.txt\n", "get key.txt"), ("get key", ""), ("", ""))
  (near, far) = connect(:scorer, sent)
  new_gate().turn_away(far)
  expect near.next()?.utf8_lossy() == "refused {Broken.stopped.message}\n"
  expect logged() == ["refused scorer {request}"]
}

test "whenever the gatekeeper stops, the log says what became of the marks" {
  gate = new_gate()
  delay = 1ms * each(0..=60)
  tasks.limit_waits(delay, () => {
    (_near, far) = as_cleanup(() => connect(:scorer, new_marks))
    gate.answer(far)
  })

  outcomes = logged().map(entry => copy entry.trim_suffix(" scorer marks ann"))
  if delay == 60ms { expect outcomes == ["granted", "saved"] }  // So no moment was left out.
  if io.read_text("marks/scorer/ann") == "old" {
    expect outcomes is ["refused"] | ["failed"] | ["granted", "failed"]
  } else {
    expect outcomes == ["granted", "saved"]
  }
}

test "marks that are still on their way when the gatekeeper stops aren't saved" {
  gate = new_gate()
  sent = new_marks.bytes[..each(0..new_marks.size)]
  tasks.cancel_when(
    () => { _ = tasks.sleep(1s) },
    () => {
      (_near, far) = connect(:scorer, sent)
      gate.answer(far)
    },
  )

  expect io.list_names("marks/scorer") == ["ann"] and io.read_text("marks/scorer/ann") == "old"
  expect logged() is ["refused scorer "] | ["granted scorer marks ann", "failed scorer marks ann"]
}

// Sends these bytes, and a second later runs `f` with the caller's end, beside the gate's answer.
fn Gate.answer_while<E>(self, who: Who, bytes: [u8], f: concurrent fn(net.Conn) fails E) {
  (near, far) = connect(who, bytes)
  var unanswered = some(far)
  _ = tasks.all(
    () => @answer(unanswered.take() else panic("it's answered once")),
    () => {
      _ = tasks.sleep(1s)
      f(near)
    },
  )
}

test "a helper that has ended is waited for until the marks that it sent whole are saved" {
  gate = new_gate()
  _ = tasks.all(
    () => gate.answer_while(:scorer, new_marks, near => {
      Net.close(near)
      progress.finish_requests("scorer")
      expect io.read_text("marks/scorer/ann") == "newer"
    }),
    () => semaphore.with_permit(audit.LogLock, () => tasks.sleep(1h)),  // The log is slow.
  )

  expect logged() == ["granted scorer marks ann", "saved scorer marks ann"]
}

test "a save that has been handed to another process isn't waited for, and may still be finished" {
  new_gate().answer_while(:scorer, "marks ann\n5\nne", near => {
    ended = Clock.monotonic()
    progress.finish_requests("scorer")
    expect Clock.monotonic() - ended < 1s and io.read_text("marks/scorer/ann") == "old"
    near.add("werend\n")
  })

  expect io.read_text("marks/scorer/ann") == "newer"
}

// What another program does to the name essays/ann.txt, between two of the gatekeeper's looks.
type Change = nothing | remove | replace | link_key | link_outside

type Changes = List<Change> where it.size <= 8

// Makes the last of its changes first.
shared type Meddler { changes: List<Change>, has_removed: Bool = false }

fn Meddler.meddle(edit self) {
  if @changes.pop() is some(change) and change is not :nothing {
    make_change(change) catch e { panic("the disk works: {e}") }
    @has_removed = true
  }
}

fn make_change(change: Change) {
  essays = io.Folder.open_to_edit("papers/essays")
  _ = FileControl.remove_in(essays.handle, "ann.txt")
  match change {
    :nothing | :remove => {}
    :replace => essays.create_new("ann.txt", none).add("an essay")
    :link_key => file_details.make_hard_link("papers/key.txt", "papers/essays/ann.txt")
    :link_outside => file_details.make_hard_link("outside/ann.txt", "papers/essays/ann.txt")
  }
}

Meddler is FileInfo {
  forward id_of, open_parent, read_folder, read_names, read_link_in, disk_space, get_attribute
  forward read_attributes, check_access, has_writer_in, take_cause, forget_causes
  forward are_new_files_private

  fn stat(edit self, at: system.At, follow: Bool) -> FileInfo.stat {
    @meddle()
    FileInfo.stat(at, follow)
  }

  fn stat_of(edit self, f: system.OpenFile) -> FileInfo.stat_of {
    @meddle()
    FileInfo.stat_of(f)
  }

  // Linux says that a removed name is missing, where FakeDisk would give another of the file's.
  fn real_path_of(edit self, f: system.OpenFile) -> FileInfo.real_path_of {
    @meddle()
    if replace(edit @has_removed, false) { :failed(:missing) } else { FileInfo.real_path_of(f) }
  }
}

test "whatever is done to a paper's name meanwhile, the essay checker gets only essays" (
  first: Change,
  changes: Changes,
) {
  gate = new_gate()
  if first is not :nothing { make_change(first) }
  reply = with FileInfo = Meddler { changes } { gate.ask(:essays, "get essays/ann.txt\n") }
  if (changes + [first]).all(change => change is :nothing | :replace) {
    expect reply == "ok\n8\nan essayend\n"
  } else {
    expect ["ok\n8\nan essayend\n", refusal(:missing), refusal(:hard_link)].has(reply)
  }
}

test "a paper that's replaced each time that it's opened isn't sent" {
  gate = new_gate()
  reply = with FileInfo = Meddler {
    changes: List.filled(10 * paper_files.max_opens, Change.replace),
  } {
    gate.ask(:essays, "get essays/ann.txt\n")
  }

  expect reply.starts_with("failed papers/essays/ann.txt: ")
  expect logged() == ["failed essays get essays/ann.txt"]
}

test "a paper is served from a folder that can't be listed" {
  file_details.chmod("papers/essays", 0o100)
  expect ask(:essays, "get essays/ann.txt\n") == "ok\n8\nan essayend\n"
}

fn body(text: Str) -> Text { "ok\n{text.size}\n{text}end\n" }

fn save(who: Who, name: Str, marks: Str) {
  expect ask(who, "marks {name}\n{marks.size}\n{marks}end\n") == "ok\nok\n"
}

fn start(who: Who) { ledger.make_offer(who.launched().helper) }

test "a helper is offered what those it names saved in this run, once each and in byte order" {
  for name in ["score", "Notes", "score"] { save(:scorer, name, "") }
  for who in [Who.essays, :second, :total] { save(who, "m", "") }
  _ = ask(:scorer, "marks cut\n9\nann")
  for who in [Who.scorer, :total, :report] { start(who) }
  expect ask(:total, "list-marks\n") == body("scorer-2/m\nscorer/Notes\nscorer/score\n")
  expect ask(:report, "list-marks\n") == body("total/m\n")
  expect ask(:scorer, "list-marks\n") == body("")
  expect ask(:stranger, "list-marks\n") == refusal(:stranger)
  expect logged().last_items(2) == ["granted scorer list-marks", "refused - list-marks"]
}

test "names that aren't UTF-8 are in byte order too" {
  names: List<List<u8>> = [[0xc3, 0xa9], [0x80], [0xff]]
  for name in names { _ = ask(:scorer, concat(["marks ", name, "\n0\nend\n"])) }
  start(:total)
  expect ledger.paths_on_offer(Who.total.launched().helper).map(path => system.raw_name_bytes(path))
    == names.sorted().map(name => concat(["scorer/", name]))
}

test "what a helper is offered is fixed when it starts" {
  save(:scorer, "early", "")
  start(:total)
  save(:scorer, "late", "")
  expect ask(:total, "list-marks\n") == body("scorer/early\n")
}

test "`after` gives no papers, and `list` and `get` give no marks" {
  save(:scorer, "m", "")
  start(:total)
  expect ask(:total, "list\n") == body("")
  expect ask(:total, each("get key.txt\n", "get scorer/m\n")) == refusal(:not_allowed)
}

test "a helper gets marks as they were last saved, and a save that's cut off changes nothing" {
  save(:scorer, "ann", "first")
  save(:scorer, "ann", "second")
  _ = ask(:scorer, new_marks.bytes[..each(0..new_marks.size)])
  start(:total)
  expect ask(:total, "get-marks scorer/ann\n") == body("second")
  expect logged().last() == "granted total get-marks scorer/ann"
}

test "any other marks are refused in the same words, whether or not they exist" {
  for who in [Who.essays, :scorer, :total, :report] {
    start(who)
    save(who, "m", "7")
  }

  (who, path) = each(
    (Who.total, "scorer/ann"),  // An earlier run's.
    (:total, "scorer/none"),
    (:total, "total/m"),
    (:total, "essays/m"),
    (:total, "report/m"),
    (:report, "scorer/m"),  // It waits for the scorer only through another.
    (:essays, "scorer/m"),
    (:total, "scorer"),
    (:total, "scorer//m"),
    (:total, "scorer/./m"),
    (:total, "scorer/../essays/m"),
    (:total, "scorer/../../log"),
    (:total, "key.txt"),
    (:total, ""),
  )

  expect ask(who, "get-marks {path}\n") == refusal(:not_offered)
  expect logged().last() == "refused {who} get-marks {path}"
  expect ask(:stranger, "get-marks scorer/m\n") == refusal(:stranger)
}

// What a helper may do to the file marks/scorer/m by mistake.
type Slip =
  | edit_quietly
  | append
  | delete
  | copy_over
  | link_file
  | link_folder
  | make_folder
  | remove_folder

fn Slip.make(self) {
  file: Path = "marks/scorer/m"
  match self {
    :edit_quietly => {
      before = io.stat(file) else panic("the marks are there")
      io.open_to_write(file).write_at(before.size - 1, "9")
      file_details.set_times(file, before.modified, before.modified)
      expect io.stat(file) == before
    }
    :append => io.open_to_write(file).add("0")
    :delete => io.remove(file)
    :copy_over => io.save(file, io.read(file))
    :link_file => {
      io.rename(file, "marks/moved")
      file_details.make_symlink("../moved", file)
    }
    :link_folder => {
      io.rename("marks/scorer", "marks/moved")
      file_details.make_symlink("moved", "marks/scorer")
    }
    :make_folder => {
      io.remove(file)
      io.make_folders(file)
    }
    :remove_folder => io.remove_tree("marks/scorer")
  }
}

test "marks that have been touched are still listed, but refused" {
  save(:scorer, "m", "ann 7")
  slip = each(Slip.all)
  is_early = each(false, true)
  if is_early { slip.make() }
  start(:total)
  if not is_early { slip.make() }
  expect ask(:total, "list-marks\n") == body("scorer/m\n")
  expect ask(:total, "get-marks scorer/m\n") == refusal(:touched)
}

test "marks that are touched after they're checked, and before they're all sent, have no end" {
  save(:scorer, "m", "ann 7")
  start(:total)
  slip = each(Slip.all)
  (reply, _) = tasks.all(
    () => ask(:total, "get-marks scorer/m\n"),
    () => semaphore.with_permit(audit.LogLock, () => {
      _ = tasks.sleep(1s)
      slip.make()
    }),
  )

  expect reply.starts_with("ok\n") and not reply.contains("end\n")
  expect logged().last_items(2)
    == ["granted total get-marks scorer/m", "failed total get-marks scorer/m"]
}

test "marks have no end if the part that has been sent already is changed" {
  gate = new_gate()
  size = 600_000
  gate.answer_while(:scorer, "marks m\n{size}\n", near => near.add("{"7".repeat(size)}end\n"))
  start(:total)
  gate.answer_while(:total, "get-marks scorer/m\n", near => {
    before = io.stat("marks/scorer/m") else panic("the marks are there")
    io.open_to_write("marks/scorer/m").write_at(0, "9")
    file_details.set_times("marks/scorer/m", before.modified, before.modified)
    while near.next() is not none {}
  })

  expect logged().last() == "failed total get-marks scorer/m"
}

test "of marks that come at once under one name, those that stay on the disk are on offer" {
  gate = new_gate()
  replies = simulate(() => tasks.map_index(3, n => gate.ask(:scorer, "marks m\n1\n{n}end\n")))
  start(:total)
  reply = gate.ask(:total, "get-marks scorer/m\n")
  if replies.all(each_reply => each_reply == "ok\nok\n") {
    expect reply == body(io.read_text("marks/scorer/m"))
  }
}

test "marks that couldn't be looked at after their save are judged by their bytes" {
  FileInfo.id_of.answer_next(:failed(:other))
  save(:scorer, "m", "ann 7")
  start(:total)
  expect ask(:total, "get-marks scorer/m\n") == body("ann 7")
  Slip.edit_quietly.make()
  expect ask(:total, "get-marks scorer/m\n") == refusal(:touched)
}
