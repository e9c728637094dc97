import file_details
import system { FakeDisk }
import checker/register { check }
import checker/samples { sample }
import ./creation { create }
import ./fixtures { network_at, save }
import ./journal { open }

with Fs, Disk, FileInfo, FileControl = FakeDisk.new()

// Makes a register with a revision for each of the sites, and moves it to that folder.
fn create_with(sites: [Text], folder: Path) {
  create("net")
  for site in sites { save(sample(site, "", "")) }
  io.rename("net", folder)
}

test "an amendment leaves the history of a register that has taken its own one's place" {
  create_with(["a", "b", "c", "d"], "copy")
  create_with(["x", "y", "z"], "first")
  io.rename("first", "net")
  {
    var journal = open("net")
    io.rename("net", "old")
    io.rename("copy", "net")
    expect journal.accept(check(sample("import", "", ""))) fails :not_saved(_)
  }

  expect network_at(3) == sample("c", "", "")
}

test "an amendment creates nothing where its register was" {
  create("net")
  save(sample("a", "", ""))
  var journal = open("net")
  io.rename("net", "old")
  expect journal.accept(check(sample("import", "", ""))) fails :not_saved(_)
  expect not io.exists("net")
}

test "an amendment leaves a journal that has taken its own one's place in the same folder" {
  create_with(["a", "b", "c", "d"], "copy")
  create("net")
  save(sample("x", "", ""))
  {
    var journal = open("net")
    io.rename("net/journal", "net/old")
    io.rename("copy/journal", "net/journal")
    expect journal.accept(check(sample("import", "", ""))) fails :not_saved(_)
  }

  expect network_at(1) == sample("a", "", "")
}

test "the journal and its history may be links to other places in the folder" {
  create("net")
  for site in ["a", "b"] { save(sample(site, "", "")) }
  io.rename("net/journal/history", "net/past")
  io.rename("net/journal", "net/kept")
  file_details.make_symlink("../past", "net/kept/history")
  file_details.make_symlink("kept", "net/journal")

  save(sample("c", "", ""))
  expect network_at(1) == sample("a", "", "") and io.list_names("net/past") == ["1", "2"]
}
