// The steps of `io.save`, for a file that several cores write at once.
import io
import system { OpenFile }
import tasks

// A hidden file beside the one that it's to replace.
pub type Draft { pub readonly file: io.File, folder: OpenFile }

// Returns none unless `path` is an ordinary file or a free name, in a folder that can be written.
// `io.save_with` knows what to do about the rest, such as a link or /dev/null.
pub fn Draft.create(path: Path) -> Draft? {
  shown = path.display()
  is_device = shown.starts_with("/dev/") and not shown.starts_with("/dev/shm/")
  existing = io.stat_no_follow(path) catch io.Error(_) { return none }
  if is_device or (existing is some(stat) and stat.kind is not :file) { return none }

  :ok(folder) = take Disk.open_to_change(:path(path)) else return none
  name = try system.encode_file_name(shown.cut_last('/').1 else shown)
  :ok(handle) = take Disk.draft(folder, name, :writable, 0o666) else return none
  Draft { file: io.File.of(handle, shown), folder }
}

// Returns a scratch file beside `path`, which is gone once it's closed or the program ends. A
// capture that has been interrupted needs one too.
pub fn nameless(path: Path) -> io.File? {
  Draft { file, .. } = try tasks.uncanceled(forever, () => Draft.create(path))
  if Disk.unlink(file.handle) is :done { file } else { none }
}

// Calls `fill`, syncs, calls `last_check`, and puts the draft in the place of `path` for good. If
// anything fails first, the draft is removed.
pub fn Draft.publish_after<E>(
  self,
  path: Path,
  fill: fn(io.File) fails E,
  last_check: fn() fails E,
) {
  {
    fill(@file)
    @file.sync()
    last_check()
    match Disk.publish(@file.handle, false, false) {
      :done => {}
      :failed(reason) => fail @file.error(reason)
      :canceled => fail @file.error(:canceled)
      else => fail @file.error(:busy)
    }
  } catch e {
    _ = Disk.unlink(@file.handle)
    fail e
  }

  io.sync_parent(path)
}
