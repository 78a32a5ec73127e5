// The command line. Only this module reads or writes anything.
import cli
import io
import system
import ./assembler
import ./program { Program }

// Runs byte programs on an invented processor, and reports what its prefetcher's guesses did.
data Arguments { command: Command }

type Command =
  | assemble(source: cli.File, Assemble)  // turn source into a byte program
  | list(program: cli.File)               // print a program's instructions

data Assemble {
  out: cli.File,  // where to save the byte program
}

Arguments is cli.Cli { command as "COMMAND" }
Assemble is cli.Cli { out as "-o --out FILE" }

// Each case holds the message for the user.
type Failure = bad_input(Text) | write_failed(Text)

fn read_file(file: cli.File) -> List<u8> {
  io.read(file.path()) catch e { fail Failure.bad_input(e.unquoted()) }
}

fn read_source(file: cli.File) -> Program {
  bytes = read_file(file)
  source = bytes.utf8() else fail Failure.bad_input("{file.text()}: it isn't UTF-8")
  assembler.assemble(source) catch e {
    fail Failure.bad_input("{file.text()}:{e.line_number}: {e.message}")
  }
}

fn read_program(file: cli.File) -> Program {
  if file.text().ends_with(".asm") { return read_source(file) }
  bytes = read_file(file)
  program.decode(bytes) catch e { fail Failure.bad_input("{file.text()}: {e}") }
}

fn print(bytes: [u8]) {
  io.write_stdout(bytes) catch e { fail Failure.write_failed("the output is incomplete: {e}") }
}

fn assemble(source: cli.File, out: cli.File) {
  bytes = read_source(source).encode()
  {
    if io.is_same_file(source.path(), out.path()) {
      fail Failure.bad_input("--out would overwrite the source")
    }

    io.save(out.path(), bytes)
  } catch io.Error(e) {
    fail Failure.write_failed(e.unquoted())
  }
}

fn perform(command: Command) {
  match command {
    :assemble(source, options) => assemble(source, options.out)
    :list(file) => print(read_program(file).listing())
  }
}

fn report_error(exit_code: u8, message: Str) -> u8 {
  io.report(exit_code, "fetchahead: {system.unquoted_line(message)}")
}

fn main() -> u8 {
  arguments = cli.read<Arguments>("fetchahead") catch e { return cli.report(e) }
  perform(arguments.command) catch failure {
    return match failure {
      :bad_input(message) => report_error(2, message)
      :write_failed(message) => report_error(3, message)
    }
  }

  0
}
