// Stands between server/wal and the disk.

import system { At, Disk, FileAccess, OpenMode }

// A log has two files, and opening it makes an empty one if either is missing. `wal.read` gives up
// instead, so this lets it find what opening would.
pub data MissingAsEmpty { log_name: Text }

pub MissingAsEmpty is Disk {
  fn open(self, at: At, _mode: OpenMode, access: FileAccess) -> Disk.open {
    opened = Disk.open(at, :read, access)
    if opened is :failed(:missing)
        and at is :path(path)
        and [0, 1].any(number => path.display().ends_with("/{@log_name}.{number}")) {
      return Disk.open(:path("/dev/null"), :read, access)
    }

    opened
  }

  forward open_like, open_to_change, open_above, save_target, sync_parent, real_path
  forward draft, draft_in_turn, draft_like, create_to_replace, publish, copy_range, unlink
  forward read_at, read_at_yielding, write_at, sync, sync_yielding, resize, reserve, size
  forward truncate_and_reopen, stat_file, lock, is_locked, keep_open, free_space, close
}
