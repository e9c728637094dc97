pub module

// Makes a new register, whole or not at all.

import io
import system { Disk, Fs }
import checker/network { Network }
import server/wal
import ./errors { StoreError }
import ./folders { has_register, wait_for_turn }
import ./held { Held }
import ./history
import ./log_files { Replay, is_replayed_so_far }
import ./receipt
import ./records { Snapshot }

// Makes an empty register, and its folder if that's missing.
pub fn create(folder: Path) fails StoreError {
  // The log that's put into service is empty, whether this run began it or an earlier one did.
  claim before io.Folder.rename_new(_, _, _) { start_log returned _ and found_nothing_amended() }

  home = hold_or_make(folder) catch e { fail StoreError.not_opened(e.error()) }
  _turn = wait_for_turn(home)
  if has_register(home) { fail StoreError.already_created }

  // The log only gets its real name once it has a checkpoint. So one that has no records has lost
  // them, and is never taken for an empty register.
  unfinished = home.make_subfolder(:unfinished_journal) catch e {
    fail StoreError.not_opened(e.error())
  }

  with Log = Silence {} { start_log(unfinished) }
  home.folder.rename_new("journal.new", "journal") catch e {
    fail StoreError.maybe_saved(e.error())
  }
}

fn hold_or_make(folder: Path) -> Held fails io.Error {
  home = Held.new(folder) catch io.Error { reason: :missing, .. } {
    io.make_private_folders(folder)
    return Held.new(folder)
  }

  // This makes nothing. It warns if the folder isn't private, and syncs its name, which an earlier
  // run may have failed to do.
  with Disk, Fs = home { io.make_private_folders(folder) }
  home
}

fn start_log(log_folder: Held) fails StoreError {
  claim before records.replay(state, _) { is_replayed_so_far(state) }
  claim if succeeds { found_nothing_amended() }
  claim before wal.BlockingLog.append(_, record) {
    records.replayed(none, record)
      == Snapshot { revision: 0, network: Network {}, has_receipt: true }
  }

  claim if fails StoreError.in_the_way | StoreError.damaged(_) {
    wal.open_blocking never called and receipt.save never called
  }

  // The log may have lost its amendments, so the files beside it are asked first.
  has_history = history.exists(log_folder) catch e { fail StoreError.not_opened(e.error()) }
  if has_history { fail StoreError.in_the_way }

  last_told = receipt.read(log_folder) catch e { fail StoreError.not_opened(e.error()) }
  if last_told is not :missing | :revision(0) { fail StoreError.in_the_way }

  Replay { state, digest } = log_files.replay(log_folder)

  // A run that crashed may have got this far already. One that got further wasn't an init.
  if state is some(found) and (found.revision != 0 or found.network != Network {}) {
    fail StoreError.in_the_way
  }

  var log = log_files.open(log_folder, digest)
  if state is none {
    empty = Snapshot { revision: 0, network: Network {}, has_receipt: true }
    log_files.append(log_folder, edit log, records.checkpoint_record(empty))
  }

  receipt.save(log_folder, 0) catch e { fail StoreError.not_saved(e.error()) }
}

// Any records that have been replayed left an empty register.
spec fn found_nothing_amended() -> Bool {
  if last records.replay(left, _) returned _ and left is some(snapshot) {
    snapshot.revision == 0 and snapshot.network == Network {}
  }
}

// The library warns when it has to create a log, which is just what `create` asks of it.
type Silence {}

Silence is Log {
  fn line(self, _line: LogLine) {}
  fn record(self, _record: system.LogRecord) {}
  fn is_enabled(self, _level: system.LogLevel) -> Bool { false }
}
