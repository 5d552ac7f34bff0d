// Opens the paper that a helper asks for, or refuses it.
import file_details
import io
import unix
import ./paths { PaperPath }
import ./reasons { Refusal }
import ./rules { Helper }

// A paper that's replaced just as it's opened is opened again, up to this many times in all.
pub const max_opens = 100

// The rules are asked before the disk, so a refusal doesn't tell whether a forbidden paper exists.
pub fn open(papers: io.Folder, helper: Helper, requested: Str) -> io.File {
  path = PaperPath.parse(requested) else fail Refusal.not_plain
  if not helper.may_read(path) { fail Refusal.not_allowed }
  for _ in 0..max_opens {
    paper = open_file(papers, path)
    if file_details.metadata_of(paper).links > 1 { fail Refusal.hard_link }

    // If its name here has gone meanwhile, the one link that was counted may be somewhere else.
    if has_kept_name(papers, paper, path) { return paper }
  }

  fail papers.error(path.text, :changed)
}

fn open_file(papers: io.Folder, path: PaperPath) -> io.File {
  papers.open(path.text) catch e {
    match e.reason {
      :link => fail Refusal.link
      :denied => fail Refusal.denied  // A link that's gone again by a second look is reported so.
      :missing | :not_folder => fail Refusal.missing
      :is_folder | :not_file => fail Refusal.not_a_file
      else => fail e
    }
  }
}

// Whether the name that it was opened by has never been removed, even to be put back.
fn has_kept_name(papers: io.Folder, paper: io.File, path: PaperPath) -> Bool {
  // Linux lowers the count of links just before it removes the name, and holds the folder's lock
  // for both. Reading the folder waits for that lock. One that can't be read is still served from.
  papers.with_parent(path.text, (folder, _) => {
    _ = FileInfo.read_names(folder.handle, true)
  }) catch _ {}

  match FileInfo.real_path_of(paper.handle) {
    :ok(_) => true
    :failed(:missing) => false
    :failed(reason) => fail paper.error(reason)
  }
}
