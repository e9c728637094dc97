// The journal's log, which server/wal keeps in two files. That library only takes a path, so each
// call to it is made here, with a provider that keeps it to the folder that's held open.

import system { At, Disk, FileAccess, Fs, OpenMode }
import xxh
import server/wal
import ./errors { StoreError }
import ./held { Held }
import ./records { Snapshot }
import ./revision { Revision }

const log_name = "register"
const file_names: List<Text> = ["{log_name}.0", "{log_name}.1"]

// Every command replays the log, so checkpoints come much sooner than a server's would. The log
// also waits until it has grown by the size of the last one.
const min_bytes_between_checkpoints = 16 * 1024

pub fn check_exist(log_folder: Held) fails StoreError {
  files = file_names.filter_map(name => log_folder.folder.stat(name)) catch e {
    fail StoreError.not_opened(e.error())
  }

  if files.is_empty() { fail StoreError.files_missing }
  if files.all(file => file.size == 0) { fail StoreError.emptied }
}

// What a log's records leave, which is none if it has none, and a digest of them.
pub data Replay { state: Snapshot?, digest: u64 }

// Replays the log, if there is one, without changing it.
pub fn replay(log_folder: Held) -> Replay fails StoreError {
  claim before records.replay(state, _) { is_replayed_so_far(state) }
  claim if succeeds { is_replayed_so_far(result.state) }

  var state: Snapshot? = none, digest: u64 = 0
  with Disk = LogReader { held: log_folder } {
    wal.read(log_folder.path, log_name, record => {
      digest = xxh.xxh64(record, seed: digest)
      records.replay(edit state, record)
    })
  } catch e {
    // The library's own words for damage point to its documentation, which planners don't have.
    fail if e.cause is :damaged {
      StoreError.damaged(log_folder.path)
    } else {
      StoreError.not_opened(e)
    }
  }

  Replay { state, digest }
}

// Replay starts from nothing, and each record is applied to what the one before it left.
pub spec fn is_replayed_so_far(state: Snapshot?) -> Bool {
  if records.replay called {
    last records.replay(left, _) returned _ and identical(left, state)
  } else {
    state is none
  }
}

// Opens the log that `replay` gave this digest for. That creates or repairs its files.
pub fn open(log_folder: Held, digest: u64) -> wal.BlockingLog fails StoreError {
  claim if fails {
    fails StoreError.changed or fails StoreError.unsettled or fails StoreError.not_opened(_)
  }

  var reread: u64 = 0
  var log = with Disk, Fs = log_folder {
    wal.open_blocking(log_folder.path, log_name, record => {
      reread = xxh.xxh64(record, seed: reread)
      true
    })
  } catch e {
    fail if e.cause is :damaged { StoreError.changed } else { StoreError.not_opened(e) }
  }

  if reread != digest { fail StoreError.changed }
  is_repaired = with Disk, Fs = log_folder { log.repair() }
  if not is_repaired { fail StoreError.unsettled }

  log.set_checkpoint_size(min_bytes_between_checkpoints)
  log
}

pub fn append(log_folder: Held, edit log: wal.BlockingLog, record: [u8]) fails StoreError {
  with Disk, Fs = log_folder { log.append(record) } catch e {
    fail if e.had_no_effect() { StoreError.not_saved(e) } else { StoreError.maybe_saved(e) }
  }
}

// If this `with` were in `Journal.accept`, `stet prove` would list ten of that function's claims
// under Assumed.
pub fn checkpoint_if_due(log_folder: Held, edit log: wal.BlockingLog, latest: Revision) {
  with Disk, Fs = log_folder {
    log.checkpoint_if_due(put => {
      claim put_in_checkpoint.calls.size == 1

      put_in_checkpoint(put, records.checkpoint_record(Snapshot {
        revision: latest.number,
        network: latest.register.network,
        has_receipt: true,
        history: latest.history,
      }))
    })
  }
}

// A claim can't name a callback's calls, so always call `put` through this.
fn put_in_checkpoint(put: fn([u8]), record: [u8]) { put(record) }

// Opening a log makes an empty file if either of its two is missing. `wal.read` gives up instead,
// so it's run with this provider, which lets it find what opening would.
data LogReader { held: read Held }

LogReader is Disk {
  fn open(self, at: At, _mode: OpenMode, access: FileAccess) -> Disk.open {
    opened = Disk.open(@held.below(at), :read, access)
    if opened is :failed(:missing)
        and at is :path(path)
        and file_names.any(name => path.display().ends_with("/{name}")) {
      return Disk.open(:path("/dev/null"), :read, access)
    }

    opened
  }

  forward open_like, open_to_change, open_above, save_target, sync_parent, real_path
  forward draft, draft_in_turn, draft_like, create_to_replace, publish, copy_range, unlink
  forward read_at, read_at_yielding, write_at, sync, sync_yielding, resize, reserve, size
  forward truncate_and_reopen, stat_file, lock, is_locked, keep_open, free_space, close
}
