// The command line, and all use of files and streams.
import cli
import io
import system
import ./demo

// Makes finish pictures from a race camera's columns, and reads times from an official's marks.
type Command =
  | demo(Demo)  // write the capture of a made-up race

data Demo {
  out: cli.File?,  // where to save the capture, in place of standard output
}

Command is cli.Cli
Demo is cli.Cli { out as "-o --out CAPTURE" }

fn run(command: Command) {
  match command {
    :demo(options) => io.save_or_print(options.out?.path(), add => demo.write(add))
  }
}

fn report(exit_code: u8, message: Str) -> u8 {
  io.report(exit_code, "finish: {system.unquoted_line(message)}")
}

fn main() -> u8 {
  command = cli.read<Command>("finish") catch e { return cli.report(e) }
  run(command) catch e { return report(2, e.unquoted()) }
  0
}
