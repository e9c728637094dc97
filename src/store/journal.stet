pub module

// Keeps the register in a folder, as a write-ahead log of the records in ./records. Past
// revisions are worked out from the latest, with the undo records in ./history.

import error
import checker/clashes { has_no_clash }
import checker/network { Network }
import checker/register { Register, check }
import server/wal
import ./creation
import ./errors { StoreError }
import ./held { Held }
import ./history
import ./inspection { Findings, Inspection, Turn, inspect, was_replayed, was_replayed_whole }
import ./log_files { is_replayed_so_far }
import ./receipt
import ./records { Snapshot }
import ./revision { Revision }

// These two are the only ways to write a record, so their claims cover the whole log and the
// history.
claim never uses history.save except [Journal.accept]
claim never uses wal.BlockingLog.append except [creation.start_log, Journal.accept]
claim never uses wal.BlockingLog.checkpoint_if_due except [Journal.accept]

// An open register. Other runs wait until it's dropped.
pub unique type Journal {
  // The log has a lock too, but that one turns other runs away instead of making them wait. Fields
  // are dropped in order, so the log is closed before the next run gets its turn.
  log: wal.BlockingLog,
  turn: Turn,
  pub readonly latest: Revision,
}

// Opens the last accepted register. It also settles what a crash left, so that a power cut can't
// take back what this returns.
pub fn open(folder: Path, take early: Held? = none) -> Journal fails StoreError {
  claim before records.replay(state, _) { is_replayed_so_far(state) }
  claim if succeeds { was_replayed(result.latest) and was_replayed_whole() }

  // What it returns may be shown to a crew, so the receipt has to cover that too.
  claim if succeeds { has_receipt_for(result.latest.number) }

  // Opening the log repairs its files, so a damaged register has to be refused before that.
  claim if fails StoreError.files_missing
      | StoreError.damaged(_)
      | StoreError.emptied
      | StoreError.lost_end(_, _)
      | StoreError.no_receipt(_)
      | StoreError.breaks_rules {
    wal.open_blocking never called and receipt.save never called
  }

  claim never uses files except [files.read, inspect, recover]
  claim inspect.calls.size == 1
  claim before recover(turn) {
    any inspect returned found { identical(found.turn, turn) }
  }

  claim if succeeds { result.turn.lock is not none }

  Inspection { latest, turn } = inspect(folder, :amending, early)
  log = recover(turn)
  Journal { log, turn, latest }
}

// Settles what a crash left, as `open` does. Returns false if the disk is full or read-only, since
// crews still need the register then.
pub fn settle(take turn: Turn) -> Bool fails StoreError {
  claim if fails { fails StoreError.changed or fails StoreError.not_opened(_) }

  claim if succeeds and result {
    (old turn).findings.last_told == :revision((old turn).findings.revision)
      or receipt.save(revision: (old turn).findings.revision) returned _
  }

  if turn.lock is none { return false }
  _ = recover(turn) catch e {
    if not e.is_unwritable() { fail e }
    return false
  }

  true
}

// Goes back from one revision to another that's been kept. It writes nothing.
pub fn rewind(turn: Turn, take start: Revision, number: Int) -> Revision fails StoreError {
  require number == 0 or start.earliest() <= number <= start.number
  claim if succeeds { result.number == number }
  claim if number == (old start).number { succeeds and identical(result, old start) }

  // The first step is from the start, each other one from where the last ended, and the result is
  // where they all end.
  claim before step_back(from, snapshot) {
    identical(from, turn.log_folder) and is_rewound_so_far(old start, snapshot.network)
  }

  claim if succeeds and number > 0 { is_rewound_so_far(old start, result.register.network) }

  if number == start.number { return start }

  Revision { number: later, register, history: kept } = take start
  var snapshot = if number == 0 {
    Snapshot { revision: 0, network: Network {} }
  } else {
    Snapshot { revision: later, network: register.into_network(), history: kept }
  }

  while snapshot.revision > number {
    invariant if number == 0 {
      snapshot.revision == 0
    } else {
      is_rewound_so_far(old start, snapshot.network)
    }

    step_back(turn.log_folder, edit snapshot)
  }

  past = check(take snapshot.network) catch _ { fail StoreError.breaks_rules }
  Revision { number, register: past, history: snapshot.history }
}

spec fn is_rewound_so_far(start: Revision, network: Network) -> Bool {
  if step_back called {
    last step_back(_, left) returned _ and identical(left.network, network)
  } else {
    identical(start.register.network, network)
  }
}

fn step_back(log_folder: Held, edit snapshot: Snapshot) fails StoreError {
  claim if succeeds {
    any history.read(_, asked) returned found {
      asked == (old snapshot).revision - 1
        and found is some(record)
        and records.undone(old snapshot, record) == snapshot
    }
  }

  previous = snapshot.revision - 1
  found = history.read(log_folder, previous) catch e { fail StoreError.not_opened(e.error()) }

  record = found else fail StoreError.history_lost(previous)
  if not records.undo(edit snapshot, record) { fail StoreError.history_lost(previous) }
}

// Saves the register as the next revision, and returns once that's on disk.
pub fn Journal.accept(edit self, take next: Register) fails StoreError {
  // A Register may have a clash, since earlier builds saved some that do. No new revision may.
  proved require has_no_clash(next.network)

  claim if succeeds { wal.BlockingLog.append returned _ }
  claim if succeeds { receipt.save(revision: @latest.number) returned _ }
  claim before receipt.save(_, told) {
    wal.BlockingLog.append returned _ and told == old @latest.number + 1
  }

  claim if wal.BlockingLog.append returned _ {
    @latest.number == old @latest.number + 1 and identical(@latest.register, old next)
  } else {
    @latest.number == old @latest.number and identical(@latest.register, old @latest.register)
  }

  // It only says that nothing was saved if the log wasn't given the record, or has said so.
  claim if fails StoreError.not_saved(_) {
    wal.BlockingLog.append never called
      or any wal.BlockingLog.append(_, _) failed e { e.had_no_effect() }
  }

  claim if fails {
    fails StoreError.not_saved(_) or fails StoreError.maybe_saved(_)
  }

  // An amendment is one record, so a crash keeps all of it or none.
  claim wal.BlockingLog.append.calls.size <= 1

  // Replaying that record after the old register gives the new one, and so does a checkpoint alone.
  claim before wal.BlockingLog.append(_, record) {
    every state: Snapshot {
      if state.revision == old @latest.number and state.network == (old @latest.register).network {
        records.replayed(state, record) is some(after)
          and after.revision == old @latest.number + 1
          and after.network == (old next).network
      }
    }
  }

  // Before that, the old revision's file has been saved, with the record that leads back to it. No
  // other revision's file is touched.
  claim before history.save(_, file_number, _) {
    file_number == old @latest.number and wal.BlockingLog.append never called
  }

  claim before wal.BlockingLog.append(_, record) {
    last records.amendment(made_number, before, after, kept) returned made
      and made_number == old @latest.number + 1
      and identical(before, (old @latest.register).network)
      and identical(after, (old next).network)
      and kept == old @latest.history
      and record == made.record
      and (old @latest.number == 0
        or any history.save(_, _, saved) returned _ { made.undo_record == saved })
  }

  claim before log_files.put_in_checkpoint(_, record) {
    wal.BlockingLog.append returned _
      and records.replayed(none, record) is some(after)
      and after.revision == old @latest.number + 1
      and after.network == (old next).network
      and last records.amendment returned made
      and after.history == made.history
  }

  number = @latest.number + 1
  amendment = records.amendment(number, @latest.register.network, next.network, @latest.history)

  // It would be saved in the right register anyway, but no planner would find it there.
  is_in_place = @turn.log_folder.is_in_place() catch e { fail StoreError.not_saved(e.error()) }
  if not is_in_place {
    fail StoreError.not_saved(error.other("the register was moved or replaced meanwhile"))
  }

  // This has to be on disk before the log has a record that depends on it.
  if amendment.undo_record is some(undo_record) {
    history.save(@turn.log_folder, @latest.number, undo_record) catch e {
      fail StoreError.not_saved(e.error())
    }
  }

  log_files.append(@turn.log_folder, edit @log, amendment.record)
  @latest = Revision { number, register: next, history: amendment.history }
  receipt.save(@turn.log_folder, number) catch e { fail StoreError.maybe_saved(e.error()) }
  log_files.checkpoint_if_due(@turn.log_folder, edit @log, @latest)
}

spec fn has_receipt_for(revision: Int) -> Bool {
  (any receipt.read(_) returned found { found == :revision(revision) })
    or any receipt.save(_, saved) returned _ { saved == revision }
}

// Opens the log of a register that has passed inspection, and repairs what a crash left.
fn recover(turn: Turn) -> wal.BlockingLog fails StoreError {
  claim if fails {
    fails StoreError.changed or fails StoreError.unsettled or fails StoreError.not_opened(_)
  }

  claim if succeeds {
    turn.findings.last_told == :revision(turn.findings.revision)
      or any receipt.save(_, saved) returned _ { saved == turn.findings.revision }
  }

  Findings { revision: latest, last_told, digest } = turn.findings
  turn.home.folder.sync() catch e { fail StoreError.not_opened(e.error()) }
  log = log_files.open(turn.log_folder, digest)
  if last_told != :revision(latest) {
    receipt.save(turn.log_folder, latest) catch e { fail StoreError.not_opened(e.error()) }
  }

  log
}
