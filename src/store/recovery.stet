pub module

// Repairs what a crash left, so that a power cut can't take back a revision once it's been shown.
// That writes to the register, so it needs a turn that has passed inspection.

import server/wal
import ./errors { StoreError }
import ./inspection { Findings, Turn }
import ./log_files
import ./receipt

// Opens the log, which repairs it, and brings the receipt up to date.
internal fn recover(turn: Turn) -> wal.BlockingLog fails StoreError {
  claim if fails {
    fails StoreError.changed or fails StoreError.unsettled or fails StoreError.not_opened(_)
  }

  claim if succeeds {
    turn.findings.last_told == :revision(turn.findings.revision)
      or any receipt.save(_, saved) returned _ { saved == turn.findings.revision }
  }

  Findings { revision: latest, last_told, digest } = turn.findings
  turn.home.folder.sync() catch e { fail StoreError.not_opened(e.error()) }
  log = log_files.open(turn.log_folder, digest)
  if last_told != :revision(latest) {
    receipt.save(turn.log_folder, latest) catch e { fail StoreError.not_opened(e.error()) }
  }

  log
}

// Ends a reader's turn with a recovery, so call it once all that's needed has been read. Returns
// false if the disk is full or read-only, since crews still need the register then.
pub fn settle(take turn: Turn) -> Bool fails StoreError {
  claim if fails { fails StoreError.changed or fails StoreError.not_opened(_) }

  claim if succeeds and result {
    (old turn).findings.last_told == :revision((old turn).findings.revision)
      or receipt.save(revision: (old turn).findings.revision) returned _
  }

  if turn.lock is none { return false }
  _ = recover(turn) catch e {
    if not e.is_unwritable() { fail e }
    return false
  }

  true
}
