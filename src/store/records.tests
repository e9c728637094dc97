import checker/samples { sample }

test "records replay to what was saved" (before: Network, after: Network) {
  start = Snapshot { revision: 4, network: before }
  expect replayed(none, checkpoint_record(start)) == start
  expect replayed(start, amendment_record(5, before, after))
    == Snapshot { revision: 5, network: after }
}

test "an amendment's record leaves out what didn't change" {
  record = amendment_record(1, sample("a x", "b y", "ab xy"), sample("a y", "b x", "ab xy"))
  expect bytes.try_decode<Record>(record) is some(:amendment(delta))
    and delta.sites.put.keys().sorted() == ["x", "y"]
    and delta.hops.put.is_empty()
    and delta.band_plan.put.is_empty()
}

test "a record that's out of place or unreadable is refused" {
  start = Snapshot { revision: 4, network: Network {} }
  site = sample("a", "", "")
  var state: Snapshot? = none
  expect not replay(edit state, amendment_record(1, Network {}, site))
  expect replay(edit state, checkpoint_record(start))
  expect not replay(edit state, checkpoint_record(start))
  expect not replay(edit state, amendment_record(each(4, 6), Network {}, site))
  expect not replay(edit state, "nonsense")
  expect state == start
}

test "an undo record leads back to what was there" (
  before: Network,
  after: Network,
  history: History?,
) {
  record = amendment_record(4, after, before, history)
  var snapshot = Snapshot { revision: 5, network: after, history: extended(history, 4, record) }
  expect undo(edit snapshot, record)
  expect snapshot == Snapshot { revision: 4, network: before, history }
}

test "only the undo record that was saved is accepted" {
  site = sample("a", "", "")
  record = amendment_record(4, site, Network {})
  start = Snapshot { revision: 5, network: site, history: extended(none, 4, record) }
  var snapshot = copy start
  expect not undo(edit snapshot, amendment_record(4, site, sample("b", "", "")))
  for at in 0..record.size {
    var damaged = copy record
    damaged[at] ^= 1
    expect not undo(edit snapshot, damaged) and not undo(edit snapshot, record[..at])
  }

  expect snapshot == start
  snapshot = each(Snapshot { ..start, history: none }, Snapshot { ..start, revision: 6 })
  expect not undo(edit snapshot, record)
}
