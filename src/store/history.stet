// The folder journal/history has a file for each past revision, with the undo record that leads
// back to it from the next. Only a command that asks for a past revision reads them.
//
// A file here may be left from an amendment that failed, or from a revision that was abandoned
// after damage. So it only counts if the next revision has its checksum (see records.History).

import io
import ./held { Held }

// Only call this for the latest revision, whose file nothing depends on yet.
pub fn save(log_folder: Held, revision: Int, record: [u8]) fails io.Error {
  log_folder.make_subfolder(:history).folder.save("{revision}", record, mode: 0o600)
}

// Only an amendment makes the folder, so even an empty one counts.
pub fn exists(log_folder: Held) -> Bool fails io.Error { log_folder.folder.exists("history") }

// Returns none if the file is missing.
pub fn read(log_folder: Held, revision: Int) -> List<u8>? fails io.Error {
  {
    log_folder.subfolder(:history).folder.read("{revision}")
  } catch io.Error { reason: :missing, .. } {
    return none
  }
}
