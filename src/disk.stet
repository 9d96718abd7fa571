// Reads part of a capture file or of a spool, on any core.
import io

// Fills `bytes` from offset `at`. Unlike `File.read_at`, this takes one system call, and never
// waits for a helper thread.
//
// Callers only ask for bytes that the file is known to have had. So if it ends first, something
// else has shortened it. That's reported as `:busy`, the reason for a file that's in other use.
pub fn read_exactly(file: io.File, at: Size, edit bytes: [u8]) {
  match Disk.read_at(file.handle, at, edit bytes) {
    :ok(count) => if count < bytes.size { fail file.error(:busy) }
    :failed(reason) => fail file.error(reason)
  }
}
