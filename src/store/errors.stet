pub module

import error
import system

pub type StoreError =
  | no_register
  | already_created
  | in_the_way  // Another register is where a new one has to be built.
  | files_missing
  | damaged(log_folder: Path)  // A record can't be read, or is out of place.
  | emptied                    // The log has lost all of its records.
  | lost_end(found: Int, accepted: Int)
  | no_receipt(found: Int)       // The log may have lost its end too.
  | history_lost(revision: Int)  // The undo record that leads to it is missing or damaged.
  | breaks_rules                 // The files were read, but what they hold fails the check.
  | unsettled                    // A crash has to be recovered from, and the disk won't allow it.
  | changed                      // Another program wrote to the files while they were being read.
  | not_opened(error.Error)
  | not_saved(error.Error)
  | maybe_saved(error.Error)

// Whether the disk is full or read-only, or this user may only read it.
pub fn StoreError.is_unwritable(self) -> Bool {
  self is :unsettled
    or (self is :not_opened(e) and system.fs_error_of(e) is some(:full | :read_only | :denied))
}
