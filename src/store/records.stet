// What the journal holds: a checkpoint, and then a record for each amendment since. That record has
// the amendment's effects and not its changes, so replay never has to work out a flip again.

import bytes { Bytes }
import checker/network { ChannelPair, Hop, Name, Network, Side }

// A revision is the number of amendments that have been accepted.
pub data Snapshot { revision: Int, network: Network }

type Record = checkpoint(Snapshot) | amendment(Delta)
Record is Bytes { is_saved = true }

data Delta { revision: Int, band_plan: Edits<ChannelPair>, sites: Edits<Side>, hops: Edits<Hop> }
data Edits<V> { put: Map<Name, V>, removed: Set<Name> }

pub fn checkpoint_record(take snapshot: Snapshot) -> List<u8> {
  bytes.encode(Record.checkpoint(snapshot))
}

// The record that takes the register from `before` to `after`, which is then this revision.
pub fn amendment_record(revision: Int, before: Network, after: Network) -> List<u8> {
  bytes.encode(Record.amendment(Delta {
    revision,
    band_plan: edits_between(before.band_plan, after.band_plan),
    sites: edits_between(before.sites, after.sites),
    hops: edits_between(before.hops, after.hops),
  }))
}

// Applies the next record to the state, which is none before the first. Returns false if the record
// can't be read or is out of place.
pub fn replay(edit state: Snapshot?, saved: [u8]) -> Bool {
  record = bytes.try_decode<Record>(saved) else return false
  match take record {
    :checkpoint(snapshot) => {
      if state is not none { return false }
      state = snapshot
    }
    :amendment(delta) => {
      edit snapshot = state else return false
      if snapshot.revision.checked_add(1) != delta.revision { return false }
      snapshot.revision = delta.revision
      apply(edit snapshot.network.band_plan, delta.band_plan)
      apply(edit snapshot.network.sites, delta.sites)
      apply(edit snapshot.network.hops, delta.hops)
    }
  }

  true
}

fn edits_between<V: Equal + Copy + Owned>(before: Map<Name, V>, after: Map<Name, V>) -> Edits<V> {
  claim every name: Name { edited(before, result, name) == after.get(name) }

  var edits = Edits<V> { put: Map(), removed: Set() }
  for name, value in after {
    invariant every key: Name {
      is_changed = not _rest.has(key) and before.get(key) != after.get(key)
      edits.put.get(key) == if is_changed { after.get(key) } else { none }
    }

    if before.get(name) != value { edits.put[name] = value }
  }

  for name, _ in before {
    invariant every key: Name {
      edits.removed.has(key) == (before.has(key) and not _rest.has(key) and not after.has(key))
    }

    if not after.has(name) { edits.removed.add(name) }
  }

  edits
}

fn apply<V: Equal + Copy + Owned>(edit entries: Map<Name, V>, edits: Edits<V>) {
  claim every name: Name { entries.get(name) == edited(old entries, edits, name) }

  for name, value in edits.put {
    invariant every key: Name {
      is_put = edits.put.has(key) and not _rest.has(key)
      entries.get(key) == if is_put { edits.put.get(key) } else { (old entries).get(key) }
    }

    entries[name] = value
  }

  spec with_puts = entries
  for name in edits.removed {
    invariant every key: Name {
      is_removed = edits.removed.has(key) and not _rest.has(key)
      entries.get(key) == if is_removed { none } else { with_puts.get(key) }
    }

    entries.swap_remove(name)
  }
}

spec fn edited<V: Equal + Copy + Owned>(entries: Map<Name, V>, edits: Edits<V>, name: Name) -> V? {
  if edits.removed.has(name) {
    none
  } else if edits.put.has(name) {
    edits.put.get(name)
  } else {
    entries.get(name)
  }
}

// The next two functions exist for their claims, since a lemma can't call `replay`.

// Replaying a checkpoint gives the register that was saved in it.
pub fn checkpoint_replays(snapshot: Snapshot) -> Bool {
  claim result

  var state: Snapshot? = none
  replay(edit state, checkpoint_record(snapshot)) and state == snapshot
}

// Replaying an amendment's record gives the register that was accepted.
pub fn amendment_replays(before: Snapshot, after: Network) -> Bool {
  require before.revision < Int.max_value()
  claim result

  revision = before.revision + 1
  var state: Snapshot? = before
  if not replay(edit state, amendment_record(revision, before.network, after)) { return false }
  replayed = state else return false
  prove every name: Name {
    replayed.network.band_plan.get(name) == after.band_plan.get(name)
  }

  prove every name: Name { replayed.network.sites.get(name) == after.sites.get(name) }
  prove every name: Name { replayed.network.hops.get(name) == after.hops.get(name) }
  proof same_entries(replayed.network.band_plan, after.band_plan)
  proof same_entries(replayed.network.sites, after.sites)
  proof same_entries(replayed.network.hops, after.hops)
  replayed == Snapshot { revision, network: after }
}

proof fn same_entries<V: Equal + Copy + Owned>(a: Map<Name, V>, b: Map<Name, V>) {
  require every name: Name { a.get(name) == b.get(name) }
  claim a == b
}
