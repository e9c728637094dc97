// What the journal holds: a checkpoint, and then a record for each amendment since. That record has
// the amendment's effects and not its changes, so replay never has to work out a flip again.
// An undo record is the same thing in the other direction, and is kept by ./history.

import bytes { Bytes }
import xxh
import checker/network { ChannelPair, Hop, Name, Network, Side }

// A revision is the number of amendments that have been accepted.
pub data Snapshot {
  revision: Int,
  network: Network,
  has_receipt: Bool = false,  // Earlier builds kept none, so their logs can be opened without one.
  history: History? = none,   // This is none if no earlier revision has an undo record.
}

// The checksum is that of the undo record which leads to the revision before. That record has the
// History of its own revision, so the latest vouches for every record back to the earliest.
pub data History { earliest: Int, checksum: u64 }

type Record = checkpoint(Snapshot) | amendment(Delta)
Record is Bytes { is_saved = true }

data Delta {
  revision: Int,
  band_plan: Edits<ChannelPair>,
  sites: Edits<Side>,
  hops: Edits<Hop>,
  history: History? = none,
}

data Edits<V> { put: Map<Name, V>, removed: Set<Name> }

pub fn checkpoint_record(take snapshot: Snapshot) -> List<u8> {
  claim replayed(none, result) == old snapshot

  bytes.encode(Record.checkpoint(snapshot))
}

// What's saved of an amendment, and the history that it leaves. The first one has no undo record,
// since revision 0 is always the empty register.
pub data Amendment { record: List<u8>, undo_record: List<u8>?, history: History? }

// The records that take the register from `before` to `after`, which is then this revision, and
// back again. `history` is that of `before`.
pub fn amendment(
  revision: Int,
  before: Network,
  after: Network,
  history: History? = none,
) -> Amendment {
  claim every state: Snapshot {
    if state.revision + 1 == revision and state.network == before {
      replayed(state, result.record)
        == Snapshot { ..state, revision, network: after, history: result.history }
    }
  }

  // Undoing the new revision gives the old one, with its own history.
  claim (result.undo_record is none) == (revision == 1)
  claim every state: Snapshot {
    if result.undo_record is some(undo_record)
        and state.revision == revision
        and state.network == after
        and state.history == result.history {
      undone(state, undo_record)
        == Snapshot { ..state, revision: revision - 1, network: before, history }
    }
  }

  var delta = Delta {
    revision,
    band_plan: edits_between(before.band_plan, after.band_plan),
    sites: edits_between(before.sites, after.sites),
    hops: edits_between(before.hops, after.hops),
  }

  var undo_record: List<u8>? = none
  if revision != 1 {
    back = undo_record_for(before, delta, history)
    delta.history = History {
      earliest: history?.earliest else (revision - 1),
      checksum: checksum(back),
    }

    undo_record = back
  }

  extended = delta.history
  prove is_edited(before, delta, after)
  spec written = delta
  record = bytes.encode(Record.amendment(delta))
  prove every state: Snapshot {
    if state.revision + 1 == revision and state.network == before {
      replayed(state, record) == Snapshot { ..state, revision, network: after, history: extended }
    }
  } by {
    if bytes.try_decode<Record>(record) is some(:amendment(read_back))
        and replayed(state, record) is some(next) {
      same_edits(before, written, after, state.network, read_back, next.network)
    }
  }

  Amendment { record, undo_record, history: extended }
}

fn undo_record_for(before: Network, delta: Delta, history: History?) -> List<u8> {
  claim every state: Snapshot {
    if state.revision == delta.revision
        and is_edited(before, delta, state.network)
        and state.history?.checksum == checksum(result) {
      undone(state, result)
        == Snapshot { ..state, revision: delta.revision - 1, network: before, history }
    }
  }

  back = Delta {
    revision: delta.revision - 1,
    band_plan: edits_back(before.band_plan, delta.band_plan),
    sites: edits_back(before.sites, delta.sites),
    hops: edits_back(before.hops, delta.hops),
    history,
  }

  spec written = back
  record = bytes.encode(Record.amendment(back))
  prove every state: Snapshot {
    if state.revision == delta.revision
        and is_edited(before, delta, state.network)
        and state.history?.checksum == checksum(record) {
      undone(state, record)
        == Snapshot { ..state, revision: delta.revision - 1, network: before, history }
    }
  } by {
    prove is_edited(state.network, written, before)
    if bytes.try_decode<Record>(record) is some(:amendment(read_back))
        and undone(state, record) is some(earlier) {
      same_edits(state.network, written, before, state.network, read_back, earlier.network)
    }
  }

  record
}

// Applies the next record to the state, which is none before the first. Returns false if the record
// can't be read or is out of place.
pub fn replay(edit state: Snapshot?, saved: [u8]) -> Bool {
  claim if result and bytes.try_decode<Record>(saved) is some(:amendment(delta)) {
    old state is some(before)
      and state is some(after)
      and is_edited(before.network, delta, after.network)
  }

  record = bytes.try_decode<Record>(saved) else return false
  match take record {
    :checkpoint(snapshot) => {
      if state is not none { return false }
      state = snapshot
    }
    :amendment(delta) => {
      edit snapshot = state else return false
      if snapshot.revision.checked_add(1) != delta.revision { return false }
      apply_delta(edit snapshot, delta)
    }
  }

  true
}

// What `replay` leaves, or none if it refuses the record. A claim can't call `replay` itself.
pub fn replayed(take state: Snapshot?, record: [u8]) -> Snapshot? {
  if replay(edit state, record) { state } else { none }
}

// Takes the snapshot back one revision. Returns false if this isn't the record that was saved for
// that.
pub fn undo(edit snapshot: Snapshot, saved: [u8]) -> Bool {
  claim if result {
    (old snapshot).history is some(history)
      and history.checksum == xxh.xxh64(saved)
      and snapshot.revision == (old snapshot).revision - 1
  }

  claim if result and bytes.try_decode<Record>(saved) is some(:amendment(delta)) {
    is_edited((old snapshot).network, delta, snapshot.network)
  }

  if snapshot.history?.checksum != checksum(saved) { return false }
  some(:amendment(delta)) = bytes.try_decode<Record>(saved) else return false
  if snapshot.revision.checked_sub(1) != delta.revision { return false }
  apply_delta(edit snapshot, delta)
  true
}

// What `undo` leaves, or none if it refuses the record.
pub fn undone(take snapshot: Snapshot, record: [u8]) -> Snapshot? {
  if undo(edit snapshot, record) { snapshot } else { none }
}

fn checksum(record: [u8]) -> u64 { xxh.xxh64(record) }

fn apply_delta(edit snapshot: Snapshot, delta: Delta) {
  snapshot.revision = delta.revision
  snapshot.history = delta.history
  apply(edit snapshot.network.band_plan, delta.band_plan)
  apply(edit snapshot.network.sites, delta.sites)
  apply(edit snapshot.network.hops, delta.hops)
}

fn edits_between<V: Equal + Copy + Owned>(before: Map<Name, V>, after: Map<Name, V>) -> Edits<V> {
  claim every name: Name { edited(before, result, name) == after.get(name) }

  var edits = Edits<V> { put: Map(), removed: Set() }
  for name, value in after {
    invariant every key: Name {
      is_changed = not _rest.has(key) and before.get(key) != after.get(key)
      edits.put.get(key) == if is_changed { after.get(key) } else { none }
    }

    if before.get(name) != value { edits.put[name] = value }
  }

  for name, _ in before {
    invariant every key: Name {
      edits.removed.has(key) == (before.has(key) and not _rest.has(key) and not after.has(key))
    }

    if not after.has(name) { edits.removed.add(name) }
  }

  edits
}

// The edits that put back what these change. It takes no longer for a large map.
fn edits_back<V: Equal + Copy + Owned>(before: Map<Name, V>, edits: Edits<V>) -> Edits<V> {
  claim every name: Name {
    is_changed = edits.put.has(name) or edits.removed.has(name)
    result.put.get(name) == (if is_changed { before.get(name) } else { none })
      and result.removed.has(name) == (is_changed and not before.has(name))
  }

  var back = Edits<V> { put: Map(), removed: Set() }
  names = edits.put.keys() + edits.removed.keys()
  for at, name in names {
    invariant every key: Name {
      is_done = names[..at].has(key)
      back.put.get(key) == (if is_done { before.get(key) } else { none })
        and back.removed.has(key) == (is_done and not before.has(key))
    }

    if before.get(name) is some(value) { back.put[name] = value } else { back.removed.add(name) }
  }

  back
}

fn apply<V: Equal + Copy + Owned>(edit entries: Map<Name, V>, edits: Edits<V>) {
  claim every name: Name { entries.get(name) == edited(old entries, edits, name) }

  for name, value in edits.put {
    invariant every key: Name {
      is_put = edits.put.has(key) and not _rest.has(key)
      entries.get(key) == if is_put { edits.put.get(key) } else { (old entries).get(key) }
    }

    entries[name] = value
  }

  spec with_puts = entries
  for name in edits.removed {
    invariant every key: Name {
      is_removed = edits.removed.has(key) and not _rest.has(key)
      entries.get(key) == if is_removed { none } else { with_puts.get(key) }
    }

    entries.swap_remove(name)
  }
}

spec fn edited<V: Equal + Copy + Owned>(entries: Map<Name, V>, edits: Edits<V>, name: Name) -> V? {
  if edits.removed.has(name) {
    none
  } else if edits.put.has(name) {
    edits.put.get(name)
  } else {
    entries.get(name)
  }
}

spec fn is_edited(before: Network, delta: Delta, after: Network) -> Bool {
  (every name: Name {
    after.band_plan.get(name) == edited(before.band_plan, delta.band_plan, name)
  })
    and (every name: Name {
      after.sites.get(name) == edited(before.sites, delta.sites, name)
    })
    and every name: Name {
      after.hops.get(name) == edited(before.hops, delta.hops, name)
    }
}

// Equal edits to equal networks leave them equal, whatever order their entries are in.
proof fn same_edits(
  a: Network,
  a_delta: Delta,
  a_after: Network,
  b: Network,
  b_delta: Delta,
  b_after: Network,
) {
  require b == a, b_delta == a_delta
  require is_edited(a, a_delta, a_after), is_edited(b, b_delta, b_after)
  claim b_after == a_after

  same_entries(b_after.band_plan, a_after.band_plan)
  same_entries(b_after.sites, a_after.sites)
  same_entries(b_after.hops, a_after.hops)
}

proof fn same_entries<V: Equal + Copy + Owned>(a: Map<Name, V>, b: Map<Name, V>) {
  require every name: Name { a.get(name) == b.get(name) }
  claim a == b
}
