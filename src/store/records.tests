import checker/samples { sample }

test "records replay to what was saved" (before: Network, after: Network) {
  start = Snapshot { revision: 4, network: before }
  expect replayed(none, checkpoint_record(start)) == start
  saved = amendment(5, before, after)
  expect replayed(start, saved.record)
    == Snapshot { revision: 5, network: after, history: saved.history }
}

test "an amendment's record leaves out what didn't change" {
  record = amendment(1, sample("a x", "b y", "ab xy"), sample("a y", "b x", "ab xy")).record
  expect bytes.try_decode<Record>(record) is some(:amendment(delta))
    and delta.sites.put.keys().sorted() == ["x", "y"]
    and delta.hops.put.is_empty()
    and delta.band_plan.put.is_empty()
}

test "a record that's out of place or unreadable is refused" {
  start = Snapshot { revision: 4, network: Network {} }
  site = sample("a", "", "")
  var state: Snapshot? = none
  expect not replay(edit state, amendment(1, Network {}, site).record)
  expect replay(edit state, checkpoint_record(start))
  expect not replay(edit state, checkpoint_record(start))
  expect not replay(edit state, amendment(each(4, 6), Network {}, site).record)
  expect not replay(edit state, "nonsense")
  expect state == start
}

test "an undo record leads back to what was there" (
  before: Network,
  after: Network,
  history: History?,
) {
  saved = amendment(5, before, after, history)
  var snapshot = Snapshot { revision: 5, network: after, history: saved.history }
  expect saved.undo_record is some(record) and undo(edit snapshot, record)
  expect snapshot == Snapshot { revision: 4, network: before, history }
}

test "only the undo record that was saved is accepted" {
  site = sample("a", "", "")
  saved = amendment(5, Network {}, site)
  record = saved.undo_record else panic("it isn't the first")
  start = Snapshot { revision: 5, network: site, history: saved.history }
  var snapshot = copy start
  expect amendment(5, sample("b", "", ""), site).undo_record is some(other)
    and not undo(edit snapshot, other)
  for at in 0..record.size {
    var damaged = copy record
    damaged[at] ^= 1
    expect not undo(edit snapshot, damaged) and not undo(edit snapshot, record[..at])
  }

  expect snapshot == start
  snapshot = each(Snapshot { ..start, history: none }, Snapshot { ..start, revision: 6 })
  expect not undo(edit snapshot, record)
}
