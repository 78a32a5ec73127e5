// The command line. Only this module reads or writes anything.
import cli
import io
import system
import ./program { Program }

// Runs byte programs on an invented processor, and reports what its prefetcher's guesses did.
data Arguments { command: Command }

type Command =
  | list(program: cli.File)  // print a program's instructions

Arguments is cli.Cli { command as "COMMAND" }

// Each case holds the message for the user.
type Failure = bad_input(Text) | write_failed(Text)

fn read_file(file: cli.File) -> List<u8> {
  io.read(file.path()) catch e { fail Failure.bad_input(e.unquoted()) }
}

fn read_program(file: cli.File) -> Program {
  bytes = read_file(file)
  program.decode(bytes) catch e { fail Failure.bad_input("{file.text()}: {e}") }
}

fn print(bytes: [u8]) {
  io.write_stdout(bytes) catch e { fail Failure.write_failed("the output is incomplete: {e}") }
}

fn perform(command: Command) {
  match command {
    :list(file) => print(read_program(file).listing())
  }
}

fn report_error(exit_code: u8, message: Str) -> u8 {
  io.report(exit_code, "fetchahead: {system.unquoted_line(message)}")
}

fn main() -> u8 {
  arguments = cli.read<Arguments>("fetchahead") catch e { return cli.report(e) }
  perform(arguments.command) catch failure {
    return match failure {
      :bad_input(message) => report_error(2, message)
      :write_failed(message) => report_error(3, message)
    }
  }

  0
}
