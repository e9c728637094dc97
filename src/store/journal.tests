import system { FakeDisk }
import checker/register { check }
import checker/samples { sample }
import ./creation { create }
import ./fixtures { save, saved }

with Fs, Disk, FileInfo, FileControl = FakeDisk.new()

test "what was accepted survives a power cut" {
  create("net")
  save(sample("a", "b", "ab"))
  save(sample("b", "a c", "bc"))
  Disk.restart(each(0..10))
  expect saved() == Snapshot { revision: 2, network: sample("b", "a c", "bc") }
}

test "checkpoints keep the log small" {
  create("net")
  for round in 1..=100 {
    network = sample("{round}".repeat(2_000), "b", "")
    save(network)
    expect saved() == Snapshot { revision: round, network }
  }

  expect Fs.files["net/journal/register.0"].size + Fs.files["net/journal/register.1"].size < 200_000
}

test "an amendment isn't confirmed without its receipt" {
  create("net")
  {
    var journal = open("net")
    Fs.denied = ["net/journal/last-revision"]
    expect journal.accept(check(sample("a", "", ""))) fails :maybe_saved(_)
  }

  Fs.denied = []
  expect saved() == Snapshot { revision: 1, network: sample("a", "", "") }
}

test "an amendment isn't saved without its undo record" {
  create("net")
  save(sample("a", "", ""))
  Fs.denied = ["net/journal/history"]
  expect save(sample("b", "", "")) fails :not_saved(_)

  Fs.denied = []
  expect saved() == Snapshot { revision: 1, network: sample("a", "", "") }
}
