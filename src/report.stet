// Formats a finished run for the engineer. README.md explains the columns.
import unicode
import ./blame { Blame, Charge }
import ./emulator { Emulator, WarmUp }
import ./memory_map { line_size }
import ./memory_unit { Costs }
import ./program { Program, Site }

pub fn report(program: Program, run: Emulator) -> Text {
  var sections: List<Text> = [
    routine_table(program, run),
    guess_table(run),
    cost_table(program, run),
  ]
  if run.warm_up is some(warm_up) { sections.insert(0, warm_up_line(warm_up)) }
  if run.memory.blame is some(blame) { sections.push(blame_table(run.sites, blame)) }
  if not run.memory.ledger.trace.events.is_empty() { sections.push(trace_table(run)) }
  sections.join("\n")
}

fn warm_up_line(warm_up: WarmUp) -> Text {
  instructions = warm_up.instructions.with_commas()
  "Warm-up: {instructions} instructions, {warm_up.cycles().with_commas()} cycles\n"
}

// The cycles that some instructions took. A routine's don't include those of routines that it
// calls.
data Timing { instructions: Int = 0, costs: Costs = Costs {} }

fn timing(run: Emulator, first: Int, count: Int) -> Timing {
  var total = Timing {}
  for instruction in first..first + count {
    total.instructions += run.runs_of(instruction)
    if run.costs_of(instruction) is some(costs) { total.costs.add(costs) }
  }

  total
}

fn Timing.row(self, name: Str) -> List<Text> {
  cycles = @instructions + @costs.stalled
  plain_cycles = cycles - @costs.charge.net()
  texts([name])
    + numbers([@instructions, plain_cycles])
    + charge_cells(@costs.charge)
    + [cycles.with_commas(), change(plain_cycles, cycles)]
}

fn charge_cells(charge: Charge) -> List<Text> {
  [charge.saved.with_commas(), charge.crowding.with_commas(), charge.bus.with_commas()]
}

fn change(before: Int, after: Int) -> Text {
  if after == before { return "0%" }
  percent = 100.0 * F64((after - before).abs()) / F64(before)
  "{if after < before { "-" } else { "+" }}{percent.to_fixed(1)}%"
}

fn routine_table(program: Program, run: Emulator) -> Text {
  headings = [
    "routine", "instructions", "no guesses", "- saved", "+ crowding", "+ bus", "= cycles", "change",
  ]
  var rows: List<List<Text>> = [texts(headings)], first = 0
  for routine in program.routines {
    rows.push(timing(run, first, routine.code.size).row(routine.name))
    first += routine.code.size
  }

  rows.push(timing(run, 0, first).row("(all)"))
  section("Cycles in each routine", rows, text_columns: [0])
}

fn guess_table(run: Emulator) -> Text {
  headings = [
    "load", "issued", "timely", "late", "unused", "harmful", "dropped", "reach", "back-offs",
    "pattern",
  ]
  var rows: List<List<Text>> = [texts(headings)]
  for number, site in run.sites {
    if not site.is_load { continue }

    tally = run.memory.ledger.tallies[number]
    throttle = run.memory.ledger.throttles[number]
    outcomes = tally.outcomes
    counts = [
      tally.issued,
      outcomes.timely,
      outcomes.late,
      outcomes.unused,
      outcomes.harmful,
      tally.dropped,
      throttle.reach,
      throttle.back_offs,
    ]
    pattern = run.memory.sites[number].predictor.pattern()
    rows.push(texts([site.place]) + numbers(counts) + [pattern_text(pattern)])
  }

  section("Guesses made by each load", rows, text_columns: [0, 9])
}

fn pattern_text(differences: [i32]) -> Text {
  if differences.is_empty() { return "none" }
  differences.map(difference => "{if difference > 0 { "+" } else { "" }}{difference}").join(" ")
}

fn cost_table(program: Program, run: Emulator) -> Text {
  headings = ["access", "instruction", "runs", "misses", "no guesses", "saved", "crowding", "bus"]
  code = program.code()
  var rows: List<List<Text>> = [texts(headings)]
  for number, site in run.sites {
    costs = run.memory.sites[number].costs
    counts = [run.runs_of(site.instruction), costs.misses, costs.plain_misses]
    names: List<Text> = [site.place, code[site.instruction].source()]
    rows.push(names + numbers(counts) + charge_cells(costs.charge))
  }

  section("Misses, and cycles saved or lost, at each load and store", rows, text_columns: [0, 1])
}

fn blame_table(sites: [Site], blame: Blame) -> Text {
  var rows: List<List<Text>> = [texts(["load", "access", "saved", "crowding", "bus", "net"])]
  for account in blame.accounts() {
    load = sites[account.load].place
    rows.push(blame_row(load, "(all)", account.total))
    for (access, charge) in account.by_access {
      rows.push(blame_row(load, sites[access].place, charge))
    }
  }

  section("Whose guesses saved or cost cycles", rows, text_columns: [0, 1])
}

fn blame_row(load: Str, access: Str, charge: Charge) -> List<Text> {
  net = "{if charge.net() > 0 { "+" } else { "" }}{charge.net().with_commas()}"
  texts([load, access]) + charge_cells(charge) + [net]
}

fn trace_table(run: Emulator) -> Text {
  var rows: List<List<Text>> = [texts(["cycle", "line", "access", "event"])]
  for event in run.memory.ledger.trace.events {
    address = "0x{(event.line * line_size).hex(6)}"
    place = if event.site is some(site) { run.sites[site].place[..] } else { "" }
    rows.push(numbers([event.cycle]) + texts([address, place, event.happening.description()]))
  }

  section("Events", rows, text_columns: [1, 2, 3])
}

fn texts(cells: [Str]) -> List<Text> { cells.map(cell => "{cell}") }
fn numbers(counts: [Int]) -> List<Text> { counts.map(count => count.with_commas()) }

// The first row has the headings. Columns of text are aligned left, and the others right.
fn section(title: Str, rows: [List<Text>], text_columns: [Int]) -> Text {
  alignments = List.filled_by(rows[0].size, column => {
    if text_columns.has(column) { unicode.Align.left } else { unicode.Align.right }
  })

  "{title}\n{unicode.format_table(rows, alignments)}"
}
