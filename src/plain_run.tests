// Works out all that `run` should print, from the plain processor and the model alone. The "no
// guesses" columns come from really running the program a second time, with guessing off.
import ./model { Debit, Model, Settings }
import ./plain_processor { Operation, PlainProcessor, Routine }

pub data Options {
  settings: Settings,
  max_steps: Int?,
  trace: Int,
  trace_from: Int,
  reach_for: List<(Text, Int)>,
  blame: Bool,
  warm_up: Int,
}

// `report` has the cells of each line, without the empty ones.
pub data Expected { output: List<u8>, report: List<List<Text>>, complaint: Text? }

// The model's sites are the instructions' own numbers. `stalls` has each instruction's stall for
// each time that it finished after the warm-up, and `warm_up` has the stalls before that.
data Run {
  processor: PlainProcessor,
  memory: Model,
  stalls: List<List<Int>>,
  warm_up: List<Int> = [],
  fault: Text? = none,
}

fn Run.warm_up_cycles(self) -> Int { @warm_up.sum(stall => 1 + stall) }

fn simulate_run(code: [Operation], input: [u8], settings: Settings, options: Options) -> Run {
  var run = Run {
    processor: PlainProcessor { code, input },
    memory: Model(settings, code.size),
    stalls: List.filled(code.size, List<Int>()),
  }

  var steps = 0
  while not run.processor.is_halted and options.max_steps != steps {
    at = run.processor.counter
    used = run.processor.step() catch fault {
      run.fault = fault.message
      break
    }

    stall = if used is some(address) {
      run.memory.access(at, code[at].is_load(), address)
    } else {
      0
    }

    if steps < options.warm_up { run.warm_up.push(stall) } else { run.stalls[at].push(stall) }
    run.memory.tick()
    steps += 1
  }

  run.memory.finish()
  has_rest = options.warm_up == 0 or steps > options.warm_up
  run.memory.forget_before(if has_rest { run.warm_up_cycles() } else { Int.max_value() })
  run
}

// One run of an instruction: its stall, and its stall with guessing off.
data Stall { real: Int, plain: Int }

fn saved(stalls: [Stall]) -> Int { stalls.sum(stall => max(stall.plain - stall.real, 0)) }
fn crowding(stalls: [Stall]) -> Int { stalls.filter(stall => stall.plain == 0).sum(s => s.real) }

fn bus(stalls: [Stall]) -> Int {
  stalls.filter(stall => stall.plain > 0).sum(stall => max(stall.real - stall.plain, 0))
}

fn cells(counts: [Int]) -> List<Text> { counts.map(count => count.with_commas()) }
fn words(line: Str) -> List<Text> { line.split('|').map(word => "{word}") }

fn routine_row(name: Str, stalls: [Stall]) -> List<Text> {
  before = stalls.sum(stall => 1 + stall.plain)
  after = stalls.sum(stall => 1 + stall.real)
  percent = (100.0 * F64(after - before) / F64(before)).to_fixed(1)
  change = if after == before {
    "0%"
  } else if after > before {
    "+{percent}%"
  } else {
    "{percent}%"
  }

  counts = [stalls.size, before, saved(stalls), crowding(stalls), bus(stalls), after]
  words(name) + cells(counts) + words(change)
}

fn guess_row(place: Str, load: model.Load) -> List<Text> {
  columns = words("issued|timely|late|unused|harmful|dropped")
  counts = columns.map(column => load.history.count(fate => fate.name == column))
  steps = load.pattern().map(step => if step > 0 { "+{step}" } else { "{step}" })
  pattern = if steps.is_empty() { "none" } else { steps.join(" ") }
  words(place) + cells(counts) + cells([load.reach, load.back_offs.size]) + words(pattern)
}

fn access_row(place: Str, operation: Operation, stalls: [Stall]) -> List<Text> {
  misses = stalls.count(stall => stall.real > 0)
  plain_misses = stalls.count(stall => stall.plain > 0)
  counts = [stalls.size, misses, plain_misses, saved(stalls), crowding(stalls), bus(stalls)]
  words("{place}|{operation.source()}") + cells(counts)
}

fn net(debits: [Debit]) -> Int {
  debits.sum(debit => if debit.column == "saved" { -debit.cycles } else { debit.cycles })
}

fn blame_row(names: Str, debits: [Debit]) -> List<Text> {
  sign = ["-", "", "+"][net(debits).sign() + 1]
  words(names) + cells(model.columns(debits)) + words("{sign}{net(debits).abs().with_commas()}")
}

// Groups debits by an instruction, in the table's order.
fn ranked(debits: [Debit], instruction: fn(Debit) -> Int) -> List<List<Debit>> {
  groups = Set.of(debits.map(instruction)).map(at => debits.filter(d => instruction(d) == at))
  groups.sorted_by(group => (-net(group), instruction(group[0])))
}

fn blame_rows(debits: [Debit], places: [Text]) -> List<List<Text>> {
  var rows = List<List<Text>>()
  for of_load in ranked(debits, debit => debit.load) {
    load = places[of_load[0].load]
    rows.push(blame_row("{load}|(all)", of_load))
    for of_access in ranked(of_load, debit => debit.access) {
      rows.push(blame_row("{load}|{places[of_access[0].access]}", of_access))
    }
  }

  rows
}

fn event_row(note: model.Note, places: [Text]) -> List<Text> {
  place = if note.site is some(site) { "{places[site]}|" } else { "" }
  cells([note.cycle]) + words("0x{(note.line * 64).hex(6)}|{place}{note.text}")
}

fn complaint(run: Run, places: [Text]) -> Text? {
  if run.processor.is_halted { return none }
  place = places.get(run.processor.counter) else "instruction {run.processor.counter}"
  fault = run.fault else return "stopped at {place} by --max-steps"
  "fault at {place}: {fault}"
}

// Routines' limits are given out first, so that a load's own replaces its routine's.
fn own_limits(routines: [Routine], reach_for: [(Text, Int)]) -> Map<Size, Int> {
  var limits = Map<Size, Int>()
  for (name, limit) in reach_for.sorted_by(option => option.0.has('+')) {
    var at = 0
    for routine in routines {
      for offset in 0..routine.code.size {
        if name == routine.name or name == "{routine.name}+{offset}" { limits[at] = limit }
        at += 1
      }
    }
  }

  limits
}

pub fn expected(routines: [Routine], input: [u8], options: Options) -> Expected {
  code = routines.flat_map(routine => routine.code)
  settings = Settings { ..options.settings, own_limits: own_limits(routines, options.reach_for) }
  run = simulate_run(code, input, settings, options)
  off = simulate_run(code, input, Settings { ..options.settings, max_reach: 0 }, options)
  stalls = List.filled_by(code.size, at => {
    List.filled_by(run.stalls[at].size, n => Stall {
      real: run.stalls[at][n],
      plain: off.stalls[at][n],
    })
  })

  var report = List<List<Text>>(), places = List<Text>()
  if options.warm_up > 0 {
    counts = cells([run.warm_up.size, run.warm_up_cycles()])
    report += [words("Warm-up: {counts[0]} instructions, {counts[1]} cycles"), []]
  }

  report.push(words("Cycles in each routine"))
  report.push(words("routine|instructions|no guesses|- saved|+ crowding|+ bus|= cycles|change"))
  for routine in routines {
    own = stalls[places.size..places.size + routine.code.size]
    report.push(routine_row(routine.name, own.flat_map(of_one => of_one)))
    for offset in 0..routine.code.size { places.push("{routine.name}+{offset}") }
  }

  report.push(routine_row("(all)", stalls.flat_map(of_one => of_one)))

  report += [[], words("Guesses made by each load")]
  report.push(words("load|issued|timely|late|unused|harmful|dropped|reach|back-offs|pattern"))
  for at, operation in code {
    if operation.is_load() { report.push(guess_row(places[at], run.memory.loads[at])) }
  }

  report += [[], words("Misses, and cycles saved or lost, at each load and store")]
  report.push(words("access|instruction|runs|misses|no guesses|saved|crowding|bus"))
  for at, operation in code {
    if operation.is_access() { report.push(access_row(places[at], operation, stalls[at])) }
  }

  if options.blame {
    report += [[], words("Whose guesses saved or cost cycles")]
    report.push(words("load|access|saved|crowding|bus|net"))
    report += blame_rows(run.memory.debits, places)
  }

  notes = run.memory.notes.filter(note => note.cycle >= options.trace_from)
  listed = notes.first_items(options.trace)
  if not listed.is_empty() {
    report += [[], words("Events"), words("cycle|line|access|event")]
  }

  for note in listed { report.push(event_row(note, places)) }

  Expected { output: run.processor.output, report, complaint: complaint(run, places) }
}
