import file_details
import io
import system { Disk, FakeDisk, Fs }
import checker/samples { sample }
import ./creation { create }
import ./fixtures { save, saved }

with Fs, Disk, FileInfo, FileControl = FakeDisk.new()

data Settled { latest: Revision, is_settled: Bool }

fn read_settled() -> Settled {
  Inspection { latest, turn } = inspect("net", :reading)
  Settled { latest, is_settled: settle(turn) }
}

test "what was accepted survives a power cut" {
  create("net")
  save(sample("a", "b", "ab"))
  save(sample("b", "a c", "bc"))
  Disk.restart(each(0..10))
  expect saved() == Snapshot { revision: 2, network: sample("b", "a c", "bc") }
}

test "a register that can't be opened for writing can still be read" {
  create("net")
  save(sample("a", "b", "ab"))
  expect read_settled().is_settled

  Disk.lock.answer_next(:failed(each(system.FsError.read_only, system.FsError.denied)))
  reading = read_settled()
  expect not reading.is_settled and reading.latest.register.network == sample("a", "b", "ab")
}

test "a user who may only read its folders and files can read any revision" {
  create("net")
  for site in ["a", "b"] { save(sample(site, "", "")) }
  for name in io.list_names("net/journal") { file_details.chmod("net/journal/{name}", 0o500) }
  file_details.chmod("net/journal", 0o500)
  file_details.chmod("net", 0o500)
  reading = read_settled()
  expect reading.latest.number == 2 and not reading.is_settled
  expect network_at(1) == sample("a", "", "")
}

test "checkpoints keep the log small" {
  create("net")
  for round in 1..=100 {
    network = sample("{round}".repeat(2_000), "b", "")
    save(network)
    expect saved() == Snapshot { revision: round, network }
  }

  expect Fs.files["net/journal/register.0"].size + Fs.files["net/journal/register.1"].size < 200_000
}

test "a saved register that breaks the rules isn't opened" {
  create("net")
  {
    var journal = open("net")
    journal.log.append(records.amendment(1, Network {}, sample("a b", "", "ab")).record)
  }

  expect open("net") fails :breaks_rules
}

// The folder can't be locked, as on a read-only disk, so the next reader has to do without a lock.
fn deny_next_lock() { FileControl.flock.answer_next(:failed(:read_only)) }

test "a record that's out of place is never skipped, even on a read-only disk" {
  create("net")
  save(sample("a", "", ""))
  {
    var journal = open("net")
    journal.log.append(records.amendment(3, Network {}, sample("b", "", "")).record)
  }

  expect open("net") fails :damaged(_)
  expect read_settled() fails :damaged(_)
  deny_next_lock()
  expect read_settled() fails :damaged(_)
}

test "a log that has no records isn't an empty register" {
  io.make_folders("net/journal")
  _ = log_files.open(Held.new("net/journal"), digest: 0)

  expect open("net") fails :emptied
  deny_next_lock()
  expect read_settled() fails :emptied
}

test "a log that doesn't reach its receipt isn't read, even on a read-only disk" {
  create("net")
  save(sample("a", "", ""))
  is_read_only = each(false, true)

  receipt.save(Held.new("net/journal"), 2)
  if is_read_only { deny_next_lock() }
  expect read_settled() fails :lost_end(1, 2)

  io.save("net/journal/last-revision", each("", "1", "\n", "-1\n", "1 2\n"))
  if is_read_only { deny_next_lock() }
  expect read_settled() fails :no_receipt(1)
}

test "opening a register brings a receipt that a crash left behind up to date" {
  create("net")
  save(sample("a", "", ""))
  receipt.save(Held.new("net/journal"), 0)
  expect read_settled().latest.number == 1
  expect receipt.read(Held.new("net/journal")) == :revision(1)
}

test "a log that's replaced after it has been inspected isn't settled as if it were the same" {
  create("net")
  earlier = io.read("net/journal/register.0")
  save(sample("a", "", ""))
  Inspection { turn, .. } = inspect("net", :reading)
  io.save("net/journal/register.0", earlier)
  expect settle(turn) fails :changed
}

test "an amendment isn't confirmed without its receipt" {
  create("net")
  {
    var journal = open("net")
    Fs.denied = ["net/journal/last-revision"]
    expect journal.accept(check(sample("a", "", ""))) fails :maybe_saved(_)
  }

  Fs.denied = []
  expect saved() == Snapshot { revision: 1, network: sample("a", "", "") }
}

test "a disk that fails in another way isn't taken for a read-only one" {
  create("net")
  Disk.lock.answer_next(:failed(:other))
  expect read_settled() fails :not_opened(_)
}

fn network_at(number: Int) -> Network {
  Inspection { latest, turn } = inspect("net", :reading)
  rewind(turn, latest, number).register.network
}

test "every revision is kept, through checkpoints and a power cut, and on a read-only disk" {
  create("net")
  networks = [Network {}] + List.filled_by(20, round => sample("{round}".repeat(2_000), "b", ""))
  for network in networks[1..] { save(network) }

  Disk.restart(each(0..3))
  is_read_only = each(false, true)
  if is_read_only { deny_next_lock() }
  Inspection { latest, turn } = inspect("net", :reading)
  expect latest.earliest() == 1
  for number, network in networks {
    expect rewind(turn, latest, number).register.network == network
  }

  expect settle(turn) != is_read_only
}

test "an amendment isn't saved without its undo record" {
  create("net")
  save(sample("a", "", ""))
  Fs.denied = ["net/journal/history"]
  expect save(sample("b", "", "")) fails :not_saved(_)

  Fs.denied = []
  expect saved() == Snapshot { revision: 1, network: sample("a", "", "") }
}

test "lost history only takes the revisions that need it" {
  create("net")
  for site in ["a", "b", "c", "d"] { save(sample(site, "", "")) }
  if each(false, true) {
    io.remove("net/journal/history/2")
  } else {
    io.copy_file("net/journal/history/3", "net/journal/history/2")
  }

  save(sample("e", "", ""))
  expect network_at(each(1, 2)) fails :history_lost(2)
  expect network_at(3) == sample("c", "", "") and network_at(4) == sample("d", "", "")
  expect network_at(0) == Network {}
}

// Makes a register with a revision for each of the sites, and moves it to that folder.
fn create_with(sites: [Text], folder: Path) {
  create("net")
  for site in sites { save(sample(site, "", "")) }
  io.rename("net", folder)
}

test "an amendment leaves the history of a register that has taken its own one's place" {
  create_with(["a", "b", "c", "d"], "copy")
  create_with(["x", "y", "z"], "first")
  io.rename("first", "net")
  {
    var journal = open("net")
    io.rename("net", "old")
    io.rename("copy", "net")
    expect journal.accept(check(sample("import", "", ""))) fails :not_saved(_)
  }

  expect network_at(3) == sample("c", "", "")
}

test "an amendment creates nothing where its register was" {
  create("net")
  save(sample("a", "", ""))
  var journal = open("net")
  io.rename("net", "old")
  expect journal.accept(check(sample("import", "", ""))) fails :not_saved(_)
  expect not io.exists("net")
}

test "an amendment leaves a journal that has taken its own one's place in the same folder" {
  create_with(["a", "b", "c", "d"], "copy")
  create("net")
  save(sample("x", "", ""))
  {
    var journal = open("net")
    io.rename("net/journal", "net/old")
    io.rename("copy/journal", "net/journal")
    expect journal.accept(check(sample("import", "", ""))) fails :not_saved(_)
  }

  expect network_at(1) == sample("a", "", "")
}

test "the journal and its history may be links to other places in the folder" {
  create("net")
  for site in ["a", "b"] { save(sample(site, "", "")) }
  io.rename("net/journal/history", "net/past")
  io.rename("net/journal", "net/kept")
  file_details.make_symlink("../past", "net/kept/history")
  file_details.make_symlink("kept", "net/journal")

  save(sample("c", "", ""))
  expect network_at(1) == sample("a", "", "") and io.list_names("net/past") == ["1", "2"]
}
