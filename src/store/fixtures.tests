// What the store's tests share. They keep their register in net/, on a fake disk.
import checker/network { Network }
import checker/register { check }
import ./journal { open }
import ./records { Snapshot }

pub fn save(network: Network) {
  var journal = open("net")
  journal.accept(check(network))
}

pub fn saved() -> Snapshot {
  journal = open("net")
  Snapshot { revision: journal.latest.number, network: journal.latest.register.network }
}
