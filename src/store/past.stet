pub module

// Past revisions are worked out from the latest, a step at a time, with the undo records in
// ./history.

import checker/network { Network }
import checker/register { check }
import ./errors { StoreError }
import ./held { Held }
import ./history
import ./inspection { Turn }
import ./records { Snapshot }
import ./revision { Revision }

// Goes back from one revision to another that's been kept. It writes nothing.
pub fn rewind(turn: Turn, take start: Revision, number: Int) -> Revision fails StoreError {
  require number == 0 or start.earliest() <= number <= start.number
  claim if succeeds { result.number == number }
  claim if number == (old start).number { succeeds and identical(result, old start) }

  // The first step is from the start, each other one from where the last ended, and the result is
  // where they all end.
  claim before step_back(from, snapshot) {
    identical(from, turn.log_folder) and is_rewound_so_far(old start, snapshot.network)
  }

  claim if succeeds and number > 0 { is_rewound_so_far(old start, result.register.network) }

  if number == start.number { return start }

  Revision { number: later, register, history: kept } = take start
  var snapshot = if number == 0 {
    Snapshot { revision: 0, network: Network {} }
  } else {
    Snapshot { revision: later, network: register.into_network(), history: kept }
  }

  while snapshot.revision > number {
    invariant if number == 0 {
      snapshot.revision == 0
    } else {
      is_rewound_so_far(old start, snapshot.network)
    }

    step_back(turn.log_folder, edit snapshot)
  }

  earlier = check(take snapshot.network) catch _ { fail StoreError.breaks_rules }
  Revision { number, register: earlier, history: snapshot.history }
}

spec fn is_rewound_so_far(start: Revision, network: Network) -> Bool {
  if step_back called {
    last step_back(_, left) returned _ and identical(left.network, network)
  } else {
    identical(start.register.network, network)
  }
}

fn step_back(log_folder: Held, edit snapshot: Snapshot) fails StoreError {
  claim if succeeds {
    any history.read(_, asked) returned found {
      asked == (old snapshot).revision - 1
        and found is some(record)
        and records.undone(old snapshot, record) == snapshot
    }
  }

  previous = snapshot.revision - 1
  found = history.read(log_folder, previous) catch e { fail StoreError.not_opened(e.error()) }

  record = found else fail StoreError.history_lost(previous)
  if not records.undo(edit snapshot, record) { fail StoreError.history_lost(previous) }
}
