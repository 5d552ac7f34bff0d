// Answers one request: finds out who is calling, asks the rules, logs the decision and acts on it.
import file_details
import io
import net
import system
import tasks
import unix
import ./audit { RequestOutcome, Visit }
import ./callers { Roster }
import ./fingerprints { Fingerprint }
import ./ledger
import ./listing
import ./marks_files
import ./paper_files
import ./paths { PaperPath }
import ./progress { Pending }
import ./reasons { Broken, Refusal }
import ./rules { Helper }
import ./wire { Channel }

// This keeps a silent stranger from holding a connection forever.
const time_to_ask = 1m

// `papers` is held open, and follows no link at any step of a path. So there's no moment between a
// check and the open at which one could be swapped in.
pub data Gate { papers: io.Folder, marks: io.Folder, log: Path }

// Whether `visit` has the caller that was traced, and the request that was read.
spec fn is_this_visit(visit: Visit) -> Bool {
  any Roster.identify(_, _) returned caller { caller == visit.caller }
    and (read_request returned visit.request or read_request failed)
}

spec fn is_logged_as(outcome: RequestOutcome, reason: Str) -> Bool {
  audit.record(outcome: outcome, reason: reason) called
}

// Whether `path` is the file `name` in `folder` itself, and not a way to somewhere else.
spec fn is_file_of(path: [u8], folder: [u8], name: [u8]) -> Bool {
  path == folder + ['/'] + name and is_one_step_down(folder) and is_one_step_down(name)
}

spec fn is_one_step_down(name: [u8]) -> Bool {
  name.size > 0 and name[0] != '.' and not name.has('/')
}

// Whether this is a plain path, which the rules give to the helper that the caller was traced to.
spec fn is_callers_paper(opened: Str) -> Bool {
  any Roster.identify(_, _) returned caller {
    caller.helper is some(helper)
      and any PaperPath.parse(_) returned some(path) {
        path.text == opened and helper.may_read(path)
      }
  }
}

spec fn is_list_of_callers_papers(body: [u8], papers: io.Folder) -> Bool {
  any Roster.identify(_, _) returned caller {
    caller.helper is some(helper)
      and any listing.papers_matching(folder, patterns, name) returned found {
        identical(folder, papers)
          and name == helper.name
          and patterns == helper.patterns()
          and body == list_body(paths.texts_of(found))
      }
  }
}

spec fn is_callers_own_marks(path: Str, name: Str) -> Bool {
  any Roster.identify(_, _) returned caller {
    caller.helper is some(helper) and is_file_of(path, helper.name, name)
  }
}

// Whether these marks are on offer to the caller, from a helper that its own `after` line names.
spec fn is_offered_to_caller(opened: Str) -> Bool {
  any Roster.identify(_, _) returned caller {
    caller.helper is some(helper)
      and ledger.find_on_offer(helper, opened) returned some(_)
      and any line in helper.afters { opened.cut('/').0 == line.name }
  }
}

spec fn is_list_of_callers_offer(body: [u8]) -> Bool {
  any Roster.identify(_, _) returned caller {
    caller.helper is some(helper) and any ledger.paths_on_offer(reader) returned offered {
      reader == helper and body == list_body(offered)
    }
  }
}

// No file is one of two helpers' marks.
pub proof fn marks_are_apart(path: [u8], mine: [u8], name: [u8], yours: [u8], other_name: [u8]) {
  require is_file_of(path, mine, name), is_file_of(path, yours, other_name)
  claim mine == yours
}

// Answers the one request on this connection. The claims are grouped by the rule that they guard,
// under the names that README.md uses.
pub fn Gate.answer(self, take connection: net.Conn) {
  // --- Callers ---

  // The caller on this connection is traced once, by the latest roster.
  claim Roster.identify.calls.size == 1
  claim before Roster.identify(roster, caller) {
    any callers.latest_roster() returned latest { roster == latest.value }
      and identical(caller, connection)
  }

  // --- Papers ---

  // Only the paper that was asked for is opened, and only if the rules give it to the caller.
  claim before io.Folder.open(folder, opened) {
    every read_request(_) returned request {
      if request.cut(' ') is ("get", some(asked)) {
        identical(folder, @papers) and opened == asked and is_callers_paper(opened)
      }
    }
  }

  // The file that's sent is the one that was opened, and has no second name.
  claim before Channel.send_file(_, sent) {
    any io.Folder.open(_, _) returned paper { identical(paper, sent) }
      and any file_details.metadata_of<io.File>(file) returned found {
        identical(file, sent) and found.links <= 1
      }
      and any FileInfo.real_path_of(named) returned :ok(_) { identical(named, sent.handle) }
  }

  // Its name is looked for after its links are counted, so the name that was counted is that one.
  claim before FileInfo.real_path_of(named) {
    any file_details.metadata_of<io.File>(file) returned _ { identical(file.handle, named) }
  }

  // --- Lists ---

  // A list has just what the caller's own `read` lines find in the papers folder.
  claim before Channel.send_body(_, body) {
    if read_request returned "list" { is_list_of_callers_papers(body, @papers) }
  }

  // --- Saving marks ---

  // Marks go only to the name that was asked for, directly in the caller's own folder of marks.
  claim before io.Folder.save_with(folder, saved) {
    identical(folder, @marks) and any audit.record_grant(_, visit) returned _ {
      visit.caller.helper is some(helper)
        and visit.request.cut(' ') is ("marks", some(name))
        and is_file_of(saved, helper.name, name)
    }
  }

  // A save opens no file but that one.
  claim before io.Folder.open(folder, opened) {
    every read_request(_) returned request {
      if request.cut(' ') is ("marks", some(name)) {
        identical(folder, @marks) and is_callers_own_marks(opened, name)
      }
    }
  }

  // There's no way to save marks that doesn't record their loss.
  claim never uses io.Folder.save_with except [Gate.save_or_record_loss]

  // Only marks that have been saved are recorded, under their own sender and name.
  claim before ledger.record(sender, name, _, _) {
    any io.Folder.save_with(_, saved) returned _ { is_file_of(saved, sender.name, name) }
  }

  // --- Reading marks ---

  // Only the marks that were asked for are opened, and only if they're on offer to the caller.
  claim before io.Folder.open(folder, opened) {
    every read_request(_) returned request {
      if request.cut(' ') is ("get-marks", some(asked)) {
        identical(folder, @marks) and opened == asked and is_offered_to_caller(opened)
      }
    }
  }

  // Marks are sent only from the file that was opened, and are checked against those on offer.
  claim before marks_files.hand_over(_, _, sent, _, saved) {
    any io.Folder.open(_, _) returned file { identical(file, sent) }
      and ledger.find_on_offer returned some(saved)
      and any Fingerprint.matches(expected, file) returned true {
        expected == saved and identical(file, sent)
      }
  }

  // The only other list has just the marks that the caller is offered.
  claim before Channel.send_body(_, body) {
    read_request returned "list" or is_list_of_callers_offer(body)
  }

  // --- The log ---

  // Nothing is handed over or saved until its grant is in the log, and no request goes unrecorded.
  claim before Channel.send_contents { audit.record_grant returned _ }
  claim before Channel.send_body(_, _) { audit.record_grant returned _ }
  claim before io.Folder.save_with { audit.record_grant returned _ }
  claim audit.record_grant returned _ or audit.record called

  // Each entry is for this caller and this request, and goes to this gate's log.
  claim before audit.record_grant(log, visit) { identical(log, @log) and is_this_visit(visit) }
  claim before audit.record(log, visit) { identical(log, @log) and is_this_visit(visit) }

  // A request that doesn't succeed is logged as refused or as failed, whichever it was, and why.
  claim after read_request(_) failed broken { is_logged_as(:refused, broken.message) }
  claim after Gate.serve(_, _, _) failed e {
    match e {
      Refusal(refusal) => is_logged_as(:refused, refusal.message)
      else => audit.record(outcome: :failed) called
    }
  }

  // Nothing else is logged but a save that has happened, and a grant is never followed by a
  // refusal.
  claim audit.record.calls.size <= 1 and audit.record_grant.calls.size <= 1
  claim before audit.record(outcome: outcome) {
    match outcome {
      :granted => false
      :refused => audit.record_grant never called
      :failed => Gate.serve failed
      :saved => io.Folder.save_with returned _
    }
  }

  claim after io.Folder.save_with returned _ { audit.record(outcome: :saved) called }

  // A caller hears nothing that isn't logged yet, so a kill can't lose an answer that was given.
  claim before Channel.send_line(_, _) {
    audit.record called
      or (audit.record_grant returned _
        and Gate.serve never failed
        and io.Folder.save_with never returned _)
  }

  // --- No way around those rules ---

  // Only the three requests above open a file.
  claim before io.Folder.open(_, _) {
    any read_request(_) returned request {
      request.cut(' ') is ("get" | "marks" | "get-marks", some(_))
    }
  }

  // A file is sent only as a paper or as marks.
  claim never uses Channel.send_contents except [Channel.send_file, marks_files.hand_over]

  // There's no other way to a file.
  claim never uses files except [
    io.Folder.open,
    file_details.metadata_of,
    io.Folder.with_parent,
    FileInfo.read_names,
    FileInfo.real_path_of,
    Channel.send_file,
    Channel.send_contents,
    fingerprints.stamp_at,
    Fingerprint.matches,
    listing.papers_matching,
    io.Folder.make_folders,
    io.Folder.save_with,
    audit.record_grant,
    audit.record,
    Roster.identify,
  ]

  var channel = Channel.new(connection)
  request = read_request(edit channel) catch e { return @refuse_unread(edit channel, e) }
  visit = Visit { caller: callers.latest_roster().identify(channel.connection), request }
  @serve(edit channel, visit) catch e {
    match e {
      Refusal(refusal) => @turn_down(channel, visit, :refused, refusal.message)
      Broken(broken) => @turn_down(channel, visit, :failed, broken.message)
      io.Error(failure) => @turn_down(channel, visit, :failed, failure.unquoted())
      tasks.CancelReason(_) => @turn_down(channel, visit, :failed, Broken.stopped.message)
    }
  }
}

fn read_request(edit channel: Channel) -> Text {
  claim if succeeds { Channel.receive_line returned result }

  tasks.limit_waits(time_to_ask, () => channel.receive_line())
}

// Refuses a caller that was still waiting to be accepted when the run ended.
pub fn Gate.turn_away(self, take connection: net.Conn) {
  claim is_logged_as(:refused, Broken.stopped.message)
  claim before audit.record(log, visit) {
    identical(log, @log) and any callers.latest_roster() returned latest {
      Roster.identify(latest.value) returned visit.caller
    }
  }

  claim before Channel.send_line(_, _) { audit.record called }
  claim never uses files except [audit.record, Roster.identify]

  var channel = Channel.new(connection)
  @refuse_unread(edit channel, :stopped)
}

// The request may have come just as the gatekeeper stopped, and then the log says what it was.
fn Gate.refuse_unread(self, edit channel: Channel, broken: Broken) {
  request = channel.line_so_far() else ""
  visit = Visit { caller: callers.latest_roster().identify(channel.connection), request }
  @turn_down(channel, visit, :refused, broken.message)
}

fn Gate.turn_down(self, channel: Channel, visit: Visit, outcome: RequestOutcome, reason: Str) {
  audit.report(@log, visit, outcome, reason)

  // The caller may have gone, and then there's nobody to tell.
  channel.send_line("{outcome.name} {reason.replace("\n", " ")}") catch _ {}
}

fn Gate.serve(self, edit channel: Channel, visit: Visit) {
  helper = visit.caller.helper else fail Refusal.stranger
  match visit.request.cut(' ') {
    ("get", some(path)) => {
      paper = paper_files.open(@papers, helper, path)
      @grant(channel, visit)
      channel.send_file(paper)
    }
    ("list", none) => {
      found = @list_papers(helper)
      @grant(channel, visit)
      channel.send_body(list_body(paths.texts_of(found)))
    }
    ("list-marks", none) => {
      offered = ledger.paths_on_offer(helper)
      @grant(channel, visit)
      channel.send_body(list_body(offered))
    }
    ("get-marks", some(path)) => {
      saved = ledger.find_on_offer(helper, path) else fail Refusal.not_offered
      file = marks_files.open(@marks, path, saved)
      @grant(channel, visit)
      marks_files.hand_over(@marks, channel, file, path, saved)
    }
    ("marks", some(name)) => {
      // A leading dot is for the temporary file of a save that's under way.
      if not paths.is_plain_name(name) or name.starts_with(".") { fail Refusal.marks_name }
      @save_or_record_loss(edit channel, visit, helper, name)
      @confirm_saved(channel, visit)
    }
    else => fail Refusal.unknown_request
  }
}

fn Gate.list_papers(self, helper: Helper) -> List<PaperPath> {
  _pending = Pending(helper.name)
  listing.papers_matching(@papers, helper.patterns(), helper.name)
}

fn list_body(listed: [Text]) -> List<u8> {
  var body = ""
  for path in listed { body.add("{path}\n") }
  system.raw_name_bytes(body)
}

fn Gate.grant(self, channel: Channel, visit: Visit) {
  audit.record_grant(@log, visit)
  channel.send_line("ok")
}

// Grants a save and makes it. How that ends is recorded before the helper's outcome can be settled.
fn Gate.save_or_record_loss(self, edit channel: Channel, visit: Visit, helper: Helper, name: Str) {
  // The marks are saved or else recorded as lost, unless the conversation broke off.
  claim if succeeds { io.Folder.save_with returned _ }
  claim succeeds
    or fails Broken
    or any Pending.lose_marks(pending, lost) returned _ {
      Pending.new(helper.name) returned pending and lost == name
    }

  // Only a save of the same name makes up for a loss.
  claim before Pending.keep_marks(_, kept) { kept == name and io.Folder.save_with returned _ }

  pending = Pending(helper.name)
  {
    // A sender that has gone may have sent its marks whole.
    @grant(channel, visit) catch Broken.hung_up {}
    marks_files.receive(@marks, edit channel, helper, name, pending)
  } catch e {
    if e is not Broken(_) { pending.lose_marks(name) }
    fail e
  }

  pending.keep_marks(name)
}

// The marks are saved by now, so nothing that goes wrong here is reported as a failed request.
fn Gate.confirm_saved(self, channel: Channel, visit: Visit) {
  audit.record(@log, visit, :saved)
  channel.send_line("ok") catch _ {}
}
