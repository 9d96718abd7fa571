// The command line, and the exit code of each failure.
import cli
import io
import ./demo
import ./messages { Refusal, warn }
import ./picture_command
import ./results_command
import ./save
import ./stored_times

// Makes finish pictures from a race camera's columns, and reads times from an official's marks.
type Command =
  // make a finish picture
  | picture(capture: cli.FileOrDash, picture_command.Options)
  // turn confirmed marks into times and places
  | results(picture: cli.File, marks: cli.FileOrDash, results_command.Options)
  // list the time of each column of a picture
  | times(picture: cli.File)
  // write the capture of a made-up race
  | demo(DemoOptions)

data DemoOptions {
  out: cli.File?,  // where to save the capture, in place of standard output
}

Command is cli.Cli
DemoOptions is cli.Cli { out as "-o --out CAPTURE" }

fn run(command: Command) -> u8 {
  match command {
    :picture(source, options) => return picture_command.run(source, options)
    :results(picture_file, marks_file, options) =>
      results_command.run(picture_file, marks_file, options)
    :times(picture_file) => stored_times.print(picture_file)
    :demo(options) => io.save_or_print(options.out?.path(), add => demo.write(add))
  }

  0
}

fn report(exit_code: u8, message: Str) -> u8 {
  warn(message)
  exit_code
}

fn main() -> u8 {
  // 3 only ever means that a picture was saved.
  claim if result == 3 { save.picture returned _ }

  command = cli.read<Command>("finish") catch e { return cli.report(e) }
  run(command) catch e {
    match e {
      cli.Error(error) => cli.report(error)
      Refusal(refusal) => report(1, refusal.message)
      io.Error(error) => report(2, error.unquoted())
    }
  }
}
