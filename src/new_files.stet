// Chooses the mode of the files that a save makes. `file_changes.save_by_writer` takes no mode, so
// this gives one to the disk, as the file is created. A chmod would come too late to keep out
// someone who had already opened the file, and a folder's access list can override the umask.
import system { Disk, Fs, OpenFile, Overwrite }
import unix { FileInfo }

// If `are_private`, a save's temporary file has mode 600 less the umask, and so has the new file
// that it becomes. One that replaces a file still takes that file's permissions.
pub data NewFiles { are_private: Bool }

pub NewFiles is Disk {
  fn draft(self, folder: OpenFile, name: [u8], overwrite: Overwrite, mode: Int?) -> Disk.draft {
    Disk.draft(folder, name, overwrite, if @are_private { 0o600 } else { mode })
  }

  forward open, open_like, open_to_change, open_above, save_target, draft_in_turn, draft_like
  forward create_to_replace, publish, copy_range, read_at, read_at_yielding, write_at, sync
  forward sync_yielding, resize, reserve, truncate_and_reopen, size, stat_file, lock, is_locked
  forward sync_parent, unlink, keep_open, free_space, close, real_path
}

// A save uses this port too, and the compiler asks for the two to be provided together.
pub NewFiles is Fs {
  forward begin, read, write, list, list_with_stat, stat_path, prefetch, mkdir, mkdir_above
  forward rename, remove
}

// Looking for a change to standard input uses this one, and the compiler asks for it likewise.
pub NewFiles is FileInfo {
  forward stat, stat_of, id_of, open_parent, read_folder, read_names, read_link_in, disk_space
  forward get_attribute, read_attributes, check_access, has_writer_in, real_path_of, take_cause
  forward forget_causes, are_new_files_private
}
