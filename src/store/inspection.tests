import file_details
import system { FakeDisk }
import checker/network { Network }
import checker/samples { sample }
import ./creation { create }
import ./fixtures { deny_next_lock, network_at, read_settled, save }
import ./journal { open }
import ./recovery { recover }

with Fs, Disk, FileInfo, FileControl = FakeDisk.new()

test "a register that can't be opened for writing can still be read" {
  create("net")
  save(sample("a", "b", "ab"))
  expect read_settled().is_settled

  Disk.lock.answer_next(:failed(each(system.FsError.read_only, system.FsError.denied)))
  reading = read_settled()
  expect not reading.is_settled and reading.latest.register.network == sample("a", "b", "ab")
}

test "a user who may only read its folders and files can read any revision" {
  create("net")
  for site in ["a", "b"] { save(sample(site, "", "")) }
  for name in io.list_names("net/journal") { file_details.chmod("net/journal/{name}", 0o500) }
  file_details.chmod("net/journal", 0o500)
  file_details.chmod("net", 0o500)
  reading = read_settled()
  expect reading.latest.number == 2 and not reading.is_settled
  expect network_at(1) == sample("a", "", "")
}

test "a disk that fails in another way isn't taken for a read-only one" {
  create("net")
  Disk.lock.answer_next(:failed(:other))
  expect read_settled() fails :not_opened(_)
}

fn append_unchecked(record: [u8]) {
  Inspection { turn, .. } = inspect("net", :amending)
  var log = recover(turn)
  log.append(record)
}

test "a saved register that breaks the rules isn't opened" {
  create("net")
  append_unchecked(records.amendment(1, Network {}, sample("a b", "", "ab")).record)
  expect open("net") fails :breaks_rules
}

test "a record that's out of place is never skipped, even on a read-only disk" {
  create("net")
  save(sample("a", "", ""))
  append_unchecked(records.amendment(3, Network {}, sample("b", "", "")).record)
  expect open("net") fails :damaged(_)
  expect read_settled() fails :damaged(_)
  deny_next_lock()
  expect read_settled() fails :damaged(_)
}

test "a log that has no records isn't an empty register" {
  io.make_folders("net/journal")
  _ = log_files.open(Held.new("net/journal"), digest: 0)

  expect open("net") fails :emptied
  deny_next_lock()
  expect read_settled() fails :emptied
}

test "a log that doesn't reach its receipt isn't read, even on a read-only disk" {
  create("net")
  save(sample("a", "", ""))
  is_read_only = each(false, true)

  receipt.save(Held.new("net/journal"), 2)
  if is_read_only { deny_next_lock() }
  expect read_settled() fails :lost_end(1, 2)

  io.save("net/journal/last-revision", each("", "1", "\n", "-1\n", "1 2\n"))
  if is_read_only { deny_next_lock() }
  expect read_settled() fails :no_receipt(1)
}
