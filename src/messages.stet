// What the user is told on standard error.
import system

// An input that can't be used, and why. It ends the command.
pub data Refusal { message: Text }

// `name` is the input's, as the command line gave it.
pub fn Refusal.about(name: Str, problem: Str) -> Refusal {
  Refusal { message: "{name}: {problem}" }
}

// Unlike `io.print_error`, this escapes line breaks, and after a signal it won't wait forever for a
// reader.
pub fn warn(message: Str) { Log.line("finish: {system.unquoted_line(message)}") }
