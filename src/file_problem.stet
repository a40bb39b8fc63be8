// What can be wrong with the file while the program runs, and what the user is told about it.

pub type FileProblem = gone | unreadable(Text) | damaged(Text) | lacks_records

pub fn FileProblem.warning(self) -> Text {
  match self {
    :gone => "The file is gone, so nothing can be saved. Press Ctrl-S to write it again "
      + "from this screen, which may lack colleagues' latest changes."
    :unreadable(reason) => "Can't read the file: {reason}"
    :damaged(reason) => "Nothing can be saved until the file is mended: {reason}"
    :lacks_records => "Nothing can be saved until the file is mended: it lacks records that this "
      + "copy has. Restart to accept the file, or move it away and press Ctrl-S to write it again "
      + "from this screen."
  }
}

// A file that lacks records may have been moved away since it was last looked at.
pub fn FileProblem.offers_writing_again(self) -> Bool { self is :gone | :lacks_records }
