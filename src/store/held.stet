pub module

// FOLDER may be moved, replaced or relinked while a command is running. So the store opens each
// folder once, and from then on reaches its files through the handle, and never by their paths.

import io
import system { At, Disk, FileAccess, FolderAccess, Fs, OpenMode }

// A folder that's held open, and the path that led to it.
pub type Held { pub readonly folder: io.Folder, pub readonly path: Path }

// The folders that a register has below FOLDER.
pub type Subfolder =
  | journal
  | unfinished_journal  // `init` builds the journal here, and then renames it.
  | history             // This one is inside the journal.

pub fn Held.new(path: Path) -> Held fails io.Error {
  Held { folder: io.Folder.open_to_edit(path), path }
}

// Holds a folder that's in this one.
pub fn Held.subfolder(self, which: Subfolder) -> Held fails io.Error {
  path = @path_to(which)
  folder = @folder.subfolder(last_name(path)) catch io.Error { reason: :link, .. } {
    // Only a path follows the owner's links, and it's only good if it still leads through here.
    linked = io.Folder.open_to_edit(path)
    if not @is_in_place() { fail io.error(@path, :changed) }
    linked
  }

  Held { folder, path }
}

// Like `subfolder`, but makes a private one if it's missing.
pub fn Held.make_subfolder(self, which: Subfolder) -> Held fails io.Error {
  name = last_name(@path_to(which))
  @folder.make_folders(name, mode: 0o700) catch io.Error { reason: :link, .. } {
    // The owner has put a link there, so there's nothing to make. `subfolder` follows it, and fails
    // if it doesn't lead to a folder.
  }

  @subfolder(which)
}

// Each name is written into its path. One that was passed in as text would count as data, and then
// journal/history couldn't be a link to a place outside journal.
fn Held.path_to(self, which: Subfolder) -> Path {
  match which {
    :journal => "{@path}/journal"
    :unfinished_journal => "{@path}/journal.new"
    :history => "{@path}/history"
  }
}

// Whether its path still leads to it.
pub fn Held.is_in_place(self) -> Bool fails io.Error {
  io.stat(@path) is some(named) and @folder.stat() is some(held) and named.is_same_file(held)
}

fn last_name(path: Path) -> Text { "{path.name() else panic("it ends with a name")}" }

// server/wal only takes a path. So it's given the folder's, and run `with Disk, Fs = held`, which
// turns each path that it uses into names below the handle.
internal fn Held.below(self, at: At) -> At {
  match at {
    :path(path) =>
      @folder.handle.below(path.display().trim_prefix(@path.display()).trim_prefix("/"))
    :below(folder, names) => :below(folder, names)
    :in_parent(folder, path) => :below(folder, last_name(path).bytes)
  }
}

pub Held is Disk {
  fn open(self, at: At, mode: OpenMode, access: FileAccess) -> Disk.open {
    Disk.open(@below(at), mode, access)
  }

  forward open_like, open_to_change, open_above, save_target, sync_parent, real_path
  forward draft, draft_in_turn, draft_like, create_to_replace, publish, copy_range, unlink
  forward read_at, read_at_yielding, write_at, sync, sync_yielding, resize, reserve, size
  forward truncate_and_reopen, stat_file, lock, is_locked, keep_open, free_space, close
}

pub Held is Fs {
  fn list(self, at: At) -> Fs.list { Fs.list(@below(at)) }
  fn stat_path(self, at: At) -> Fs.stat_path { Fs.stat_path(@below(at)) }
  fn remove(self, at: At) -> Fs.remove { Fs.remove(@below(at)) }

  // The only folder that it's asked to make is this one. Asking for its `.` can't make anything,
  // but still warns if it isn't private.
  fn mkdir_above(self, _at: At, _end: Int, access: FolderAccess) -> Fs.mkdir_above {
    match Fs.mkdir(:path("{@path}/."), access) {
      :done => :done
      :failed(reason) => :failed(reason)
    }
  }

  forward begin, read, write, list_with_stat, prefetch, mkdir, rename
}
