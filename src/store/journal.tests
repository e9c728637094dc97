import system { FakeDisk }
import checker/samples { name, sample }

with Fs, Disk, FileInfo, FileControl = FakeDisk.new()

fn save(network: Network) {
  var journal = open("net")
  journal.accept(check(network))
}

fn saved() -> Snapshot {
  journal = open("net")
  Snapshot { revision: journal.revision, network: journal.register.network }
}

test "a register has to be created, and only once" {
  expect open("net") fails :no_register
  expect not io.exists("net")

  create("net")
  save(sample("a", "", ""))
  expect create("net") fails :already_created
  expect saved() == Snapshot { revision: 1, network: sample("a", "", "") }
}

test "what was accepted survives a power cut" {
  create("net")
  save(sample("a", "b", "ab"))
  save(sample("b", "a c", "bc"))
  Disk.restart(each(0..10))
  expect saved() == Snapshot { revision: 2, network: sample("b", "a c", "bc") }
}

test "a register that can't be opened for writing can still be read" {
  create("net")
  save(sample("a", "b", "ab"))
  expect read("net").is_settled

  Disk.lock.answer_next(:failed(each(system.FsError.read_only, system.FsError.denied)))
  reading = read("net")
  expect not reading.is_settled and reading.register.network == sample("a", "b", "ab")
}

test "checkpoints keep the log small" {
  create("net")
  for round in 1..=100 {
    network = sample("{round}".repeat(2_000), "b", "")
    save(network)
    expect saved() == Snapshot { revision: round, network }
  }

  expect Fs.files["net/journal/register.0"].size + Fs.files["net/journal/register.1"].size < 200_000
}

test "a saved register that breaks the rules isn't opened" {
  create("net")
  {
    var journal = open("net")
    journal.log.append(records.amendment_record(1, Network {}, sample("a b", "", "ab")))
  }

  expect open("net") fails :breaks_rules
}
