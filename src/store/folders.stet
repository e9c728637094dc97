pub module

// Finds a register by its FOLDER, which the store calls its home, and takes turns at it.

import io
import ./errors { StoreError }
import ./held { Held }

// A command that has to wait before it opens a register holds the folder first, so that it isn't
// given one that has been put there meanwhile. If this can't, opening tries again, and says what's
// wrong.
pub fn hold(folder: Path) -> Held? {
  Held.new(folder) catch _ { return none }
}

internal fn hold_home(folder: Path) -> Held fails StoreError {
  Held.new(folder) catch e {
    if e.reason is :missing | :not_folder { fail StoreError.no_register }
    fail StoreError.not_opened(e.error())
  }
}

internal fn has_register(home: Held) -> Bool fails StoreError {
  home.folder.exists("journal") catch e { fail StoreError.not_opened(e.error()) }
}

internal fn wait_for_turn(home: Held) -> io.Lock fails StoreError {
  home.folder.lock() catch e { fail StoreError.not_opened(e.error()) }
}

internal fn hold_log_folder(home: Held) -> Held fails StoreError {
  home.subfolder(:journal) catch e {
    if e.reason is :missing | :not_folder { fail StoreError.files_missing }
    fail StoreError.not_opened(e.error())
  }
}
