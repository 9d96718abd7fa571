// Lets Ctrl-C or TERM end a live capture, and not the program.
import sockets

// Returns what `work` does, and whether a signal came meanwhile. That cancels the waits that aren't
// in `tasks.uncanceled`, and `work` may then take as long as it needs, until a second Ctrl-C.
pub fn catching<R, E>(work: fn() -> R fails E) -> (R, Bool) {
  // If a failure left `until_signal`, the signal would replace the program's exit code.
  var failure: E? = none
  (done, signal) = sockets.until_signal([:int, :term], forever, () => {
    some(work()) catch e {
      failure = e
      none
    }
  })

  if take failure is some(e) { fail e }
  (done else panic("it didn't fail"), signal is not none)
}
