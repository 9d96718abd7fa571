// A picture never replaces a capture. That takes two checks of `-o`:
// - `refuse_if_source` is made once, before the capture is read. It knows the file by its identity,
//   since standard input may be partway through a file that doesn't begin as a capture does.
// - `refuse_if_capture` knows any capture by its first bytes. A copy by `tee` starts empty and may
//   lag, so save.stet makes this check before the reading, before the save and as the save ends.
import file_details
import io
import system
import ./capture { magic }
import ./messages { Refusal }

const would_overwrite = Refusal { message: "the picture would overwrite the capture" }

// `io.open_stdin` passes over a regular file that's open for writing too, or partly read.
fn stat_stdin_file() -> system.Stat? {
  stat = try io.stat("/dev/stdin")
  if stat.kind is :file { stat } else { none }
}

// Fails if `path` is the file that the capture is read from. With no `file`, that's standard input.
pub fn refuse_if_source(path: Path, file: read io.File?) {
  source: system.Stat? = if file is some(opened) { opened.stat() } else { stat_stdin_file() }
  if source is some(stat) and io.stat(path) is some(out) and stat.is_same_file(out) {
    fail would_overwrite
  }
}

// Fails if `path` leads to a regular file that begins as a capture does, or that can't be read.
pub fn refuse_if_capture(path: Path) {
  file = file_details.open_regular_file(path) catch e {
    if e.reason is :missing | :not_folder | :is_folder | :not_file { return }
    fail e
  }

  if file.read_exact(0, magic.size) == magic.bytes { fail would_overwrite }
}
