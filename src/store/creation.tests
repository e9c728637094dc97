import system { FakeDisk }
import checker/samples { sample }
import ./fixtures { save, saved }
import ./journal { open }

with Fs, Disk, FileInfo, FileControl = FakeDisk.new()

test "a register has to be created, and only once" {
  expect open("net") fails :no_register
  expect not io.exists("net")

  create("net")
  save(sample("a", "", ""))
  expect create("net") fails :already_created
  expect saved() == Snapshot { revision: 1, network: sample("a", "", "") }
}

test "creating a register doesn't adopt or replace another that's in journal.new" {
  create("net")
  save(sample("a", "b", "ab"))
  io.rename("net/journal", "net/journal.new")

  expect create("net") fails :in_the_way
  expect open("net") fails :no_register
  io.rename("net/journal.new", "net/journal")
  expect saved() == Snapshot { revision: 1, network: sample("a", "b", "ab") }
}

test "whatever its log is like, journal.new is only adopted if nothing in it shows an amendment" {
  create("net")
  for site in ["a", "b"] { save(sample(site, "", "")) }
  io.rename("net/journal", "net/journal.new")

  // The log is cut in its first record, after it, in the first amendment, or not at all.
  log = io.read("net/journal.new/register.0")
  size: Int? = each(none, some(0), some(30), some(56), some(100), some(log.size))
  if size is some(kept) { io.save("net/journal.new/register.0", log[..kept]) }

  if size is none or size == 0 { io.remove("net/journal.new/register.1") }
  if size is none { io.remove("net/journal.new/register.0") }

  last_revision: Text? = each(none, some("0\n"), some("1\n"), some("2\n"), some("2"), some(""))
  io.remove("net/journal.new/last-revision")
  if last_revision is some(text) { io.save("net/journal.new/last-revision", text) }

  has_history = each(false, true)
  if not has_history { io.remove_tree("net/journal.new/history") }
  if has_history and each(false, true) { io.remove("net/journal.new/history/1") }

  if has_history or (last_revision else "0\n") != "0\n" or size == log.size {
    before = Fs.files
    expect create("net") fails :in_the_way
    expect Fs.files == before
  } else {
    create("net")
    expect saved() == Snapshot { revision: 0, network: Network {} }
  }
}

test "creating a register reports a damaged one that's in journal.new" {
  io.make_folders("net/journal.new")
  io.save("net/journal.new/register.0", "nonsense\n")
  expect create("net") fails :damaged(_)
  expect io.list_names("net/journal.new") == ["register.0"]
}

test "an amendment survives a power cut even if init was killed before its last sync" {
  io.make_folders("net/journal.new")
  with Log = Silence {} { start_log(Held.new("net/journal.new")) }
  io.rename("net/journal.new", "net/journal", durable: false)

  save(sample("a", "b", "ab"))
  Disk.restart(each(0..10))
  expect saved() == Snapshot { revision: 1, network: sample("a", "b", "ab") }
}
