// A log that has lost its end looks like one that was never any longer. So a file beside it, the
// receipt, has the last revision that anyone was told of. It's text, so that the owner can lower it
// to go on from what's left.

import io
import ./held { Held }

const name = "last-revision"

pub type Receipt = missing | garbled | revision(Int)

pub fn read(log_folder: Held) -> Receipt fails io.Error {
  contents = log_folder.folder.read(name) catch io.Error { reason: :missing, .. } {
    return :missing
  }

  // Without its line's end, the number may have lost digits.
  digits = contents.strip_suffix("\n") else return :garbled
  :revision(digits.trim().parse_digits(10) else return :garbled)
}

// Only call this once the revision is safely in the log, which then can't be behind it after a
// crash.
pub fn save(log_folder: Held, revision: Int) fails io.Error {
  log_folder.folder.save(name, "{revision}\n")
}
