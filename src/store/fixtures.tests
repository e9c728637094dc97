// What the store's tests share. They keep their register in net/, on a fake disk.
import checker/network { Network }
import checker/register { check }
import ./inspection { Inspection, inspect }
import ./journal { open }
import ./past { rewind }
import ./records { Snapshot }
import ./recovery { settle }
import ./revision { Revision }

pub fn save(network: Network) {
  var journal = open("net")
  journal.accept(check(network))
}

pub fn saved() -> Snapshot {
  journal = open("net")
  Snapshot { revision: journal.latest.number, network: journal.latest.register.network }
}

pub data Settled { latest: Revision, is_settled: Bool }

pub fn read_settled() -> Settled {
  Inspection { latest, turn } = inspect("net", :reading)
  Settled { latest, is_settled: settle(turn) }
}

pub fn network_at(number: Int) -> Network {
  Inspection { latest, turn } = inspect("net", :reading)
  rewind(turn, latest, number).register.network
}

// The folder can't be locked, as on a read-only disk, so the next reader has to do without a lock.
pub fn deny_next_lock() { FileControl.flock.answer_next(:failed(:read_only)) }
