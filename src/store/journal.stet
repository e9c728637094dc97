pub module

// Keeps the register in a folder, as a write-ahead log of the records in ./records.

import error
import io
import checker/network { Network }
import checker/register { Register, check }
import server/wal
import ./records { Snapshot }

const log_name = "register"

// Every command replays the log, so checkpoints come much sooner than a server's would. The log
// also waits until it has grown by the size of the last one.
const min_bytes_between_checkpoints = 16 * 1024

pub type StoreError =
  | no_register
  | already_created
  | breaks_rules  // The files were read, but what they hold fails the check.
  | unsettled     // A crash has to be recovered from, and the disk won't allow it.
  | not_opened(error.Error)
  | not_saved(error.Error)
  | maybe_saved(error.Error)

// An open register. Other runs wait until it's dropped.
pub unique type Journal {
  files: Files,
  pub readonly revision: Int,
  pub readonly register: Register,
}

// The log has a lock too, but that one turns other runs away instead of making them wait. Fields
// are dropped in order, so the log is closed before the next run gets its turn.
unique type Files { log: wal.BlockingLog, turn: io.Lock }

// Makes an empty register, and its folder if that's missing.
pub fn create(folder: Path) fails StoreError {
  io.make_private_folders(folder) catch e { fail StoreError.not_opened(e.error()) }
  var state: Snapshot? = none
  var files = open_files(folder, edit state)
  if state is not none { fail StoreError.already_created }

  files.append(records.checkpoint_record(Snapshot { revision: 0, network: Network {} }))
}

// Opens the last accepted register. A run that only reads comes this way too, and not by
// `wal.read`, which could show a crew an amendment that a power cut then takes back.
pub fn open(folder: Path) -> Journal fails StoreError {
  // Opening a log creates it, which a mistyped folder mustn't do.
  has_log = (io.exists("{folder}/{log_name}.0") or io.exists("{folder}/{log_name}.1")) catch e {
    fail StoreError.not_opened(e.error())
  }

  if not has_log { fail StoreError.no_register }

  var state: Snapshot? = none
  files = open_files(folder, edit state)
  Snapshot { revision, network } = take state else fail StoreError.no_register
  register = check(network) catch _ { fail StoreError.breaks_rules }
  Journal { files, revision, register }
}

// Saves the register as the next revision, and returns once that's on disk.
pub fn Journal.accept(edit self, take next: Register) fails StoreError {
  claim if succeeds { wal.BlockingLog.append returned _ }
  claim if succeeds {
    @revision == old @revision + 1 and identical(@register, old next)
  }

  claim if fails {
    @revision == old @revision and identical(@register, old @register)
  }

  // An amendment is one record, so a crash keeps all of it or none.
  claim wal.BlockingLog.append.calls.size <= 1

  revision = @revision + 1
  @files.append(records.amendment_record(revision, @register.network, next.network))
  @revision = revision
  @register = next
  @files.log.checkpoint_if_due(put => {
    put(records.checkpoint_record(Snapshot { revision, network: @register.network }))
  })
}

fn open_files(folder: Path, edit state: Snapshot?) -> Files fails StoreError {
  turn = io.lock("{folder}/") catch e { fail StoreError.not_opened(e.error()) }
  var log = wal.open_blocking(
    folder,
    log_name,
    record => records.replay(edit state, record),
  ) catch e {
    fail StoreError.not_opened(e)
  }

  if not log.repair() { fail StoreError.unsettled }

  log.set_checkpoint_size(min_bytes_between_checkpoints)
  Files { log, turn }
}

fn Files.append(edit self, record: [u8]) fails StoreError {
  @log.append(record) catch e {
    fail if e.had_no_effect() { StoreError.not_saved(e) } else { StoreError.maybe_saved(e) }
  }
}
