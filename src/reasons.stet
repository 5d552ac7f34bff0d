// Why a request didn't succeed, in the words that its caller and the log are given.

// Why a request isn't granted.
pub table Refusal | message: Str {
  stranger        | "the caller wasn't traced to a helper"
  unknown_request | "there's no such request"
  not_plain       | "a path has to be below the papers folder, with no empty, . or .. part"
  not_allowed     | "the rules don't give this helper that paper"
  missing         | "there's no such paper"
  not_a_file      | "that isn't a regular file"
  link            | "the path has a symbolic link in it"
  denied          | "the file's permissions forbid it, or its path had a link in it just then"
  hard_link       | "the file has a second hard link"
  marks_name      | "marks need a file name with no / in it and no . at its start"
  not_offered     | "no helper that this one waited for saved those marks in this run"
  touched         | "those marks have been changed, removed or replaced since they were saved"
}

// Why a conversation couldn't go on.
pub table Broken | message: Str {
  hung_up        | "the other end hung up"
  too_slow       | "the other end took too long"
  stopped        | "the gatekeeper was stopping"
  long_line      | "a line was too long"
  unexpected     | "the other end sent something unexpected"
  wrong_size     | "the body wasn't the size that it said"
}
