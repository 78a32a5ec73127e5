// The command line. Only this module reads or writes anything.
import cli
import io
import system
import ./assembler
import ./bus { Cycles }
import ./cache { SetCount, WayCount }
import ./emulator { Emulator }
import ./memory_map { line_count }
import ./memory_unit { Hardware, QueueSize }
import ./processor { Processor }
import ./program { Program }
import ./reach_limits
import ./report
import ./throttle { Reach }
import ./trace { Trace }

// Runs byte programs on an invented processor, and reports what its prefetcher's guesses did.
data Arguments { command: Command }

type Command =
  | run(program: cli.File, Run)           // run a byte program, or a .asm file
  | assemble(source: cli.File, Assemble)  // turn source into a byte program
  | list(program: cli.File)               // print a program's instructions

type Positive = Int where it >= 1
type Count = Int where it >= 0

data Run {
  input: cli.FileOrDash?,        // what the program's input device reads
  max_steps: Positive?,          // stop after N instructions
  warm_up: Count = 0,            // leave the first N instructions out of the report's tables
  blame: Bool,                   // show whose guesses saved or cost the cycles
  trace: Size = 0,               // list the memory unit's first N events
  trace_from: Size = 0,          // start that list at cycle N
  sets: SetCount = 64,           // sets in the cache
  ways: WayCount = 4,            // 64-byte lines in each set
  latency: Cycles = 100,         // cycles that a line takes to arrive
  interval: Cycles = 10,         // cycles between lines on the bus
  queue: QueueSize = 16,         // guesses that can wait for the bus
  reach: Reach = 16,             // the most lines that a load may guess ahead, or 0 for no guessing
  reach_for: List<cli.AnyText>,  // use N in place of --reach for a load, or a routine's loads
  fixed: Bool,                   // keep every load at its limit, and never adapt its reach
}
  where interval <= latency, "--interval can't be longer than --latency",
    sets * ways <= line_count, "the cache can't be larger than RAM"

fn Run.own_limits(self, loaded: Program) -> Map<Size, Reach> {
  if @reach_for.is_empty() { return Map() }
  {
    by_name = reach_limits.parse(@reach_for.map(option => option.text()))
    reach_limits.resolve(by_name, loaded.sites())
  } catch e {
    fail Failure.bad_input("--reach-for: '{e.name}' {e.problem}")
  }
}

fn Run.hardware(self, loaded: Program) -> Hardware {
  Hardware {
    sets: @sets,
    ways: @ways,
    latency: @latency,
    interval: @interval,
    queue_size: @queue,
    max_reach: @reach,
    is_reach_fixed: @fixed,
    own_limits: @own_limits(loaded),
  }
}

spec fn Run.matches(self, hardware: Hardware) -> Bool {
  hardware.sets == @sets
    and hardware.ways == @ways
    and hardware.latency == @latency
    and hardware.interval == @interval
    and hardware.queue_size == @queue
    and hardware.max_reach == @reach
    and hardware.is_reach_fixed == @fixed
    and if @reach_for.is_empty() { hardware.own_limits.is_empty() }
}

data Assemble {
  out: cli.File,  // where to save the byte program
}

Arguments is cli.Cli { command as "COMMAND" }
Run is cli.Cli { input as "--input FILE", reach_for as "--reach-for NAME=N" }
Assemble is cli.Cli { out as "-o --out FILE" }

// Each case holds the message for the user.
type Failure = unfinished(Text) | bad_input(Text) | write_failed(Text)

fn read_file(file: cli.File) -> List<u8> {
  io.read(file.path()) catch e { fail Failure.bad_input(e.unquoted()) }
}

fn read_source(file: cli.File) -> Program {
  bytes = read_file(file)
  source = bytes.utf8() else fail Failure.bad_input("{file.text()}: it isn't UTF-8")
  assembler.assemble(source) catch e {
    fail Failure.bad_input("{file.text()}:{e.line_number}: {e.message}")
  }
}

fn read_program(file: cli.File) -> Program {
  if file.text().ends_with(".asm") { return read_source(file) }
  bytes = read_file(file)
  program.decode(bytes) catch e { fail Failure.bad_input("{file.text()}: {e}") }
}

fn print(bytes: [u8]) {
  io.write_stdout(bytes) catch e { fail Failure.write_failed("the output is incomplete: {e}") }
}

fn assemble(source: cli.File, out: cli.File) {
  bytes = read_source(source).encode()
  {
    if io.is_same_file(source.path(), out.path()) {
      fail Failure.bad_input("--out would overwrite the source")
    }

    io.save_or_print(out.path(), add => add(bytes))
  } catch io.Error(e) {
    fail Failure.write_failed(e.unquoted())
  }
}

// This reads nothing, since that could wait.
fn open_input(file: cli.FileOrDash?) -> io.Reader? {
  named = try file
  {
    // A folder would open, and only fail when the program read it.
    if named.path() is some(path) and io.stat(path)?.kind == :folder {
      fail io.error(path, :is_folder)
    }

    io.reader_or_stdin(named.path())
  } catch e {
    fail Failure.bad_input(e.unquoted())
  }
}

// The emulated program's input and output.
type Streams { input: io.Reader?, last_byte: u8? = none }

// Waits for the input's next piece, however small, or for its end.
fn Streams.supply_input(edit self, edit emulator: Emulator) {
  proved require emulator.processor.status is :needs_input

  claim if succeeds { emulator.processor.status is :running }

  edit reader = @input else return emulator.end_input()
  next = reader.next() catch e { fail Failure.bad_input(e.unquoted()) }
  if next is some(bytes) { emulator.add_input(bytes) } else { emulator.end_input() }
}

fn Streams.print_output(edit self, output: [u8]) {
  @last_byte = output.last() else return
  print(output)
}

// A blank line parts the program's output, if it had any, from the report.
fn Streams.gap_before_report(self) -> Str {
  match @last_byte {
    none => ""
    some('\n') => "\n"
    some(_) => "\n\n"
  }
}

// Output is printed after each slice, so a long run shows progress and takes no more memory.
const steps_per_slice = 16_384

// Runs until the program has taken `end` steps since its start, or has halted or faulted.
fn run_until(edit emulator: Emulator, edit streams: Streams, end: Int) {
  proved require emulator.processor.status is not :needs_input and emulator.processor.steps <= end

  claim if succeeds {
    old emulator.processor.steps <= emulator.processor.steps <= end
      and emulator.processor.status is not :needs_input
      and if emulator.processor.status is :running { emulator.processor.steps == end }
  }

  claim if old emulator.processor.status is not :running {
    emulator.processor.steps == old emulator.processor.steps
  }

  claim emulator.memory.hardware == old emulator.memory.hardware
  claim emulator.warm_up == old emulator.warm_up

  while emulator.processor.status is :running and emulator.processor.steps < end {
    invariant emulator.processor.status is not :needs_input

    streams.print_output(emulator.run(min(steps_per_slice, end - emulator.processor.steps)))
    if emulator.processor.status is :needs_input { streams.supply_input(edit emulator) }
  }
}

// The warm-up ends at its last step, or sooner if the run does.
fn emulate(edit emulator: Emulator, edit streams: Streams, options: Run) {
  proved require emulator.processor.status is :running and emulator.processor.steps == 0

  max_steps = options.max_steps else Int.max_value()
  if options.warm_up > 0 {
    run_until(edit emulator, edit streams, min(options.warm_up, max_steps))
    emulator.end_warm_up()
  }

  run_until(edit emulator, edit streams, max_steps)
  emulator.finish()
}

fn run(file: cli.File, options: Run) {
  // The run that's reported took no more steps than --max-steps, and was only stopped on the last.
  claim before report.report(_, reported) {
    if options.max_steps is some(limit) {
      reported.processor.steps <= limit
        and (reported.processor.status is :halted | :faulted(_)
          or reported.processor.steps == limit)
    }
  }

  // It ran on the hardware that the options ask for, and every guess in it has its outcome.
  claim before report.report(_, reported) { options.matches(reported.memory.hardware) }
  claim before report.report(_, reported) {
    options.reach_for.is_empty()
      or any reach_limits.resolve returned limits { reported.memory.hardware.own_limits == limits }
  }

  claim before report.report(_, reported) {
    every site: Int { reported.memory.ledger.open_guesses(site) == 0 }
  }

  // Its warm-up is the first --warm-up instructions, or all of it if it has no more than those.
  claim before report.report(_, reported) {
    if options.warm_up == 0 {
      reported.warm_up is none
    } else if reported.processor.steps <= options.warm_up {
      reported.is_all_warm_up()
    } else {
      reported.warm_up?.instructions == options.warm_up
    }
  }

  loaded = read_program(file)
  hardware = options.hardware(loaded)
  trace = Trace(options.trace, options.trace_from)
  var streams = Streams { input: open_input(options.input) }
  var emulator = Emulator(loaded, hardware, trace, keeps_blame: options.blame)
  emulate(edit emulator, edit streams, options)
  print(streams.gap_before_report() + report.report(loaded, emulator))
  check_halted(loaded, emulator.processor)
}

fn check_halted(loaded: Program, processor: Processor) {
  place = loaded.places().get(processor.counter) else "instruction {processor.counter}"
  match processor.status {
    :halted => {}
    :running | :needs_input => fail Failure.unfinished("stopped at {place} by --max-steps")
    :faulted(fault) => fail Failure.unfinished("fault at {place}: {fault.description()}")
  }
}

fn perform(command: Command) {
  match command {
    :run(file, options) => run(file, options)
    :assemble(source, options) => assemble(source, options.out)
    :list(file) => print(read_program(file).listing())
  }
}

fn report_error(exit_code: u8, message: Str) -> u8 {
  io.report(exit_code, "fetchahead: {system.unquoted_line(message)}")
}

fn main() -> u8 {
  arguments = cli.read<Arguments>("fetchahead") catch e { return cli.report(e) }
  perform(arguments.command) catch failure {
    return match failure {
      :unfinished(message) => report_error(1, message)
      :bad_input(message) => report_error(2, message)
      :write_failed(message) => report_error(3, message)
    }
  }

  0
}
