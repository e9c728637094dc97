import io
import system { FakeDisk }
import checker/samples { sample }
import ./creation { create }
import ./fixtures { deny_next_lock, network_at, save }
import ./inspection { Inspection, inspect }
import ./recovery { settle }

with Fs, Disk, FileInfo, FileControl = FakeDisk.new()

test "every revision is kept, through checkpoints and a power cut, and on a read-only disk" {
  create("net")
  networks = [Network {}] + List.filled_by(20, round => sample("{round}".repeat(2_000), "b", ""))
  for network in networks[1..] { save(network) }

  Disk.restart(each(0..3))
  is_read_only = each(false, true)
  if is_read_only { deny_next_lock() }
  Inspection { latest, turn } = inspect("net", :reading)
  expect latest.earliest() == 1
  for number, network in networks {
    expect rewind(turn, latest, number).register.network == network
  }

  expect settle(turn) != is_read_only
}

test "lost history only takes the revisions that need it" {
  create("net")
  for site in ["a", "b", "c", "d"] { save(sample(site, "", "")) }
  if each(false, true) {
    io.remove("net/journal/history/2")
  } else {
    io.copy_file("net/journal/history/3", "net/journal/history/2")
  }

  save(sample("e", "", ""))
  expect network_at(each(1, 2)) fails :history_lost(2)
  expect network_at(3) == sample("c", "", "") and network_at(4) == sample("d", "", "")
  expect network_at(0) == Network {}
}
