import io
import system { FakeDisk }
import checker/samples { sample }
import ./creation { create }
import ./fixtures { read_settled, save }
import ./held { Held }
import ./inspection { Inspection, inspect }

with Fs, Disk, FileInfo, FileControl = FakeDisk.new()

test "opening a register brings a receipt that a crash left behind up to date" {
  create("net")
  save(sample("a", "", ""))
  receipt.save(Held.new("net/journal"), 0)
  expect read_settled().latest.number == 1
  expect receipt.read(Held.new("net/journal")) == :revision(1)
}

test "a log that's replaced after it has been inspected isn't settled as if it were the same" {
  create("net")
  earlier = io.read("net/journal/register.0")
  save(sample("a", "", ""))
  Inspection { turn, .. } = inspect("net", :reading)
  io.save("net/journal/register.0", earlier)
  expect settle(turn) fails :changed
}
