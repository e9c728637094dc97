pub module

// Every command but `init` begins here. It takes its turn at a register, reads the last accepted
// revision and looks for damage, and writes nothing.

import io
import checker/register { check, is_sound }
import ./errors { StoreError }
import ./folders { has_register, hold_home, hold_log_folder, wait_for_turn }
import ./held { Held }
import ./log_files { Replay, is_replayed_so_far }
import ./receipt { Receipt }
import ./records { Snapshot }
import ./revision { Revision }

// A reader can do without a lock, if the disk won't allow one.
pub type Purpose = reading | amending

pub data Inspection { latest: Revision, turn: Turn }

// A turn at a register that has passed inspection. If it has a lock, other runs wait until it's
// dropped.
pub unique type Turn {
  internal readonly home: Held,
  internal readonly log_folder: Held,
  internal readonly lock: io.Lock?,
  internal readonly findings: Findings,
}

// What a register's files held when they passed inspection. The digest is of the log's records.
internal data Findings { revision: Int, last_told: Receipt, digest: u64 }

// `early` is the folder, if the command has held it already. Nothing that this returns may be shown
// until ./recovery has been given the turn.
pub fn inspect(folder: Path, purpose: Purpose, take early: Held? = none) -> Inspection
    fails StoreError {
  claim never uses files except [files.read, Held.new, Held.subfolder, wait_for_turn]
  claim before records.replay(state, _) { is_replayed_so_far(state) }
  claim if succeeds { was_replayed(result.latest) and was_replayed_whole() }
  claim if succeeds and purpose == :amending { result.turn.lock is not none }
  claim if succeeds {
    result.turn.findings.revision == result.latest.number
      and last receipt.read(_) returned last_told
      and result.turn.findings.last_told == last_told
  }

  home = take early else hold_home(folder)
  if not has_register(home) { fail StoreError.no_register }

  lock = some(wait_for_turn(home)) catch e {
    if purpose == :amending or not e.is_unwritable() { fail e }
    none
  }

  log_folder = hold_log_folder(home)
  log_files.check_exist(log_folder)

  // Without a lock, another run may be saving. So the receipt has to be read first, or it could be
  // ahead of the log.
  last_told = receipt.read(log_folder) catch e { fail StoreError.not_opened(e.error()) }
  Replay { state, digest } = log_files.replay(log_folder)
  latest = checked(state, last_told)
  findings = Findings { revision: latest.number, last_told, digest }
  Inspection { latest, turn: Turn { home, log_folder, lock, findings } }
}

fn checked(take state: Snapshot?, last_told: Receipt) -> Revision fails StoreError {
  claim succeeds
    == (old state is some(snapshot)
      and is_sound(snapshot.network)
      and is_whole(snapshot, last_told))
  claim if succeeds {
    old state is some(snapshot) and is_revision_in(snapshot, result)
  }

  Snapshot { revision: number, network, has_receipt, history: kept } =
    take state else fail StoreError.emptied
  match last_told {
    :revision(accepted) => if number < accepted { fail StoreError.lost_end(number, accepted) }
    :missing => if has_receipt { fail StoreError.no_receipt(number) }
    :garbled => fail StoreError.no_receipt(number)
  }

  register = check(network) catch _ { fail StoreError.breaks_rules }
  Revision { number, register, history: kept }
}

// This is the revision that the last record to be replayed left.
internal spec fn was_replayed(latest: Revision) -> Bool {
  last records.replay(left, _) returned _
    and left is some(snapshot)
    and is_revision_in(snapshot, latest)
}

spec fn is_revision_in(snapshot: Snapshot, latest: Revision) -> Bool {
  latest.number == snapshot.revision
    and identical(latest.register.network, snapshot.network)
    and latest.history == snapshot.history
}

// The receipt has been read, and shows that the replayed log hasn't lost its end.
internal spec fn was_replayed_whole() -> Bool {
  last receipt.read(_) returned last_told
    and last records.replay(left, _) returned _
    and left is some(snapshot)
    and is_whole(snapshot, last_told)
}

spec fn is_whole(snapshot: Snapshot, last_told: Receipt) -> Bool {
  (last_told is :revision(accepted) and accepted <= snapshot.revision)
    or (last_told is :missing and not snapshot.has_receipt)
}
