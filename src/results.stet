// The results folder, which holds the marks, the log and the socket.
import error
import io

// No other gatekeeper can use the folder until this is dropped.
pub unique type Results { folder: Path, _lock: io.Lock }

// Makes the folder if it's missing, and fails if another gatekeeper is using it.
pub fn Results.open(folder: Path) -> Results {
  io.make_private_folders(folder)
  lock = io.lock("{folder}/", 0s) catch io.Error { reason: :busy, .. } {
    fail error.other("another gatekeeper is using {folder}")
  }

  Results { folder, _lock: lock }
}

pub fn Results.open_marks(self) -> io.Folder { io.Folder.open_or_create("{@folder}/marks") }

pub fn Results.log(self) -> Path { "{@folder}/access.log" }

pub fn Results.socket(self) -> Path { "{@folder}/socket" }

pub fn Results.absolute_socket(self) -> Text { "{io.real_path(@folder)}/socket" }
