pub module

// A register that's open for amendment. Each amendment is saved as a record in its write-ahead log.

import error
import checker/clashes { has_no_clash }
import checker/register { Register }
import server/wal
import ./creation
import ./errors { StoreError }
import ./held { Held }
import ./history
import ./inspection { Inspection, Turn, inspect, was_replayed, was_replayed_whole }
import ./log_files { is_replayed_so_far }
import ./receipt
import ./records { Snapshot }
import ./recovery { recover }
import ./revision { Revision }

// These two are the only ways to write a record, so their claims cover the whole log and the
// history.
claim never uses history.save except [Journal.accept]
claim never uses wal.BlockingLog.append except [creation.start_log, Journal.accept]
claim never uses wal.BlockingLog.checkpoint_if_due except [Journal.accept]

// An open register. Other runs wait until it's dropped.
pub unique type Journal {
  // The log has a lock too, but that one turns other runs away instead of making them wait. Fields
  // are dropped in order, so the log is closed before the next run gets its turn.
  log: wal.BlockingLog,
  turn: Turn,
  pub readonly latest: Revision,
}

// Opens the last accepted register. It also recovers from any crash, so that a power cut can't take
// back what this returns.
pub fn open(folder: Path, take early: Held? = none) -> Journal fails StoreError {
  claim before records.replay(state, _) { is_replayed_so_far(state) }
  claim if succeeds { was_replayed(result.latest) and was_replayed_whole() }

  // What it returns may be shown to a crew, so the receipt has to cover that too.
  claim if succeeds { has_receipt_for(result.latest.number) }

  // Opening the log repairs its files, so a damaged register has to be refused before that.
  claim if fails StoreError.files_missing
      | StoreError.damaged(_)
      | StoreError.emptied
      | StoreError.lost_end(_, _)
      | StoreError.no_receipt(_)
      | StoreError.breaks_rules {
    wal.open_blocking never called and receipt.save never called
  }

  claim never uses files except [files.read, inspect, recover]
  claim inspect.calls.size == 1
  claim before recover(turn) {
    any inspect returned found { identical(found.turn, turn) }
  }

  claim if succeeds { result.turn.lock is not none }

  Inspection { latest, turn } = inspect(folder, :amending, early)
  log = recover(turn)
  Journal { log, turn, latest }
}

spec fn has_receipt_for(revision: Int) -> Bool {
  (any receipt.read(_) returned found { found == :revision(revision) })
    or any receipt.save(_, saved) returned _ { saved == revision }
}

// Saves the register as the next revision, and returns once that's on disk.
pub fn Journal.accept(edit self, take next: Register) fails StoreError {
  // A Register may have a clash, since earlier builds saved some that do. No new revision may.
  proved require has_no_clash(next.network)

  claim if succeeds { wal.BlockingLog.append returned _ }
  claim if succeeds { receipt.save(revision: @latest.number) returned _ }
  claim before receipt.save(_, told) {
    wal.BlockingLog.append returned _ and told == old @latest.number + 1
  }

  claim if wal.BlockingLog.append returned _ {
    @latest.number == old @latest.number + 1 and identical(@latest.register, old next)
  } else {
    @latest.number == old @latest.number and identical(@latest.register, old @latest.register)
  }

  // It only says that nothing was saved if the log wasn't given the record, or has said so.
  claim if fails StoreError.not_saved(_) {
    wal.BlockingLog.append never called
      or any wal.BlockingLog.append(_, _) failed e { e.had_no_effect() }
  }

  claim if fails {
    fails StoreError.not_saved(_) or fails StoreError.maybe_saved(_)
  }

  // An amendment is one record, so a crash keeps all of it or none.
  claim wal.BlockingLog.append.calls.size <= 1

  // Replaying that record after the old register gives the new one, and so does a checkpoint alone.
  claim before wal.BlockingLog.append(_, record) {
    every state: Snapshot {
      if state.revision == old @latest.number and state.network == (old @latest.register).network {
        records.replayed(state, record) is some(after)
          and after.revision == old @latest.number + 1
          and after.network == (old next).network
      }
    }
  }

  // Before that, the old revision's file has been saved, with the record that leads back to it. No
  // other revision's file is touched.
  claim before history.save(_, file_number, _) {
    file_number == old @latest.number and wal.BlockingLog.append never called
  }

  claim before wal.BlockingLog.append(_, record) {
    last records.amendment(made_number, before, after, kept) returned made
      and made_number == old @latest.number + 1
      and identical(before, (old @latest.register).network)
      and identical(after, (old next).network)
      and kept == old @latest.history
      and record == made.record
      and (old @latest.number == 0
        or any history.save(_, _, saved) returned _ { made.undo_record == saved })
  }

  claim before log_files.put_in_checkpoint(_, record) {
    wal.BlockingLog.append returned _
      and records.replayed(none, record) is some(after)
      and after.revision == old @latest.number + 1
      and after.network == (old next).network
      and last records.amendment returned made
      and after.history == made.history
  }

  number = @latest.number + 1
  amendment = records.amendment(number, @latest.register.network, next.network, @latest.history)

  // It would be saved in the right register anyway, but no planner would find it there.
  is_in_place = @turn.log_folder.is_in_place() catch e { fail StoreError.not_saved(e.error()) }
  if not is_in_place {
    fail StoreError.not_saved(error.other("the register was moved or replaced meanwhile"))
  }

  // This has to be on disk before the log has a record that depends on it.
  if amendment.undo_record is some(undo_record) {
    history.save(@turn.log_folder, @latest.number, undo_record) catch e {
      fail StoreError.not_saved(e.error())
    }
  }

  log_files.append(@turn.log_folder, edit @log, amendment.record)
  @latest = Revision { number, register: next, history: amendment.history }
  receipt.save(@turn.log_folder, number) catch e { fail StoreError.maybe_saved(e.error()) }
  log_files.checkpoint_if_due(@turn.log_folder, edit @log, @latest)
}
