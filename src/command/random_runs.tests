// Runs random programs with random options, and compares all that's printed with a plain model.
import random
import server/scenarios { CommandResult, run_command, write_file }
import ../main { with_tool }
import ../model { Settings }
import ../plain_processor { Routine }
import ../plain_run
import ../workloads { pick }
import ./printed { Row, cells_of, rows_of, text_of }

// Either adds the option to the command with one of the choices, or leaves it at README's default.
fn option(
  edit rng: random.Rng,
  edit command: Text,
  name: Str,
  default: Int,
  choices: [Int],
) -> Int {
  if rng.below(5) == 0 { return default }
  value = pick(edit rng, choices)
  command.add(" {name} {value}")
  value
}

// Half of the time, gives limits to some loads and some routines that have loads, in any order.
fn random_limits(edit rng: random.Rng, routines: [Routine]) -> List<(Text, Int)> {
  if rng.below(2) == 0 { return [] }
  var names = List<Text>()
  for routine in routines {
    if routine.code.any(operation => operation.is_load()) { names.push(routine.name) }
    for offset, operation in routine.code {
      if operation.is_load() { names.push("{routine.name}+{offset}") }
    }
  }

  if names.is_empty() { return [] }
  rng.shuffle(edit names)
  names.truncate(1 + rng.below(names.size))
  names.map(name => (name, pick(edit rng, [0, 0, 1, 5, 40])))
}

pub fn random_options(
  edit rng: random.Rng,
  edit command: Text,
  routines: [Routine],
) -> plain_run.Options {
  interval = option(edit rng, edit command, "--interval", default: 10, [1, 3, 7, 25])
  settings = Settings {
    sets: option(edit rng, edit command, "--sets", default: 64, [1, 2, 4, 8]),
    ways: option(edit rng, edit command, "--ways", default: 4, [1, 2, 3]),
    latency: option(edit rng, edit command, "--latency", default: 100, [interval, interval + 20]),
    interval,
    queue_size: option(edit rng, edit command, "--queue", default: 16, [0, 1, 4, 30]),
    max_reach: option(edit rng, edit command, "--reach", default: 16, [0, 1, 3, 8, 40]),
    is_fixed: rng.below(4) == 0,
  }

  if settings.is_fixed { command.add(" --fixed") }
  max_steps: Int? = if rng.below(4) == 0 { 1 + rng.below(1500) } else { none }
  if max_steps is some(steps) { command.add(" --max-steps {steps}") }
  trace = option(edit rng, edit command, "--trace", default: 0, [1, 50, 400])
  trace_from = option(edit rng, edit command, "--trace-from", default: 0, [1, 500, 3000])
  reach_for = random_limits(edit rng, routines)
  for (name, limit) in reach_for { command.add(" --reach-for {name}={limit}") }
  blame = rng.below(3) > 0
  if blame { command.add(" --blame") }
  plain_run.Options { settings, max_steps, trace, trace_from, reach_for, blame, warm_up: 0 }
}

// Most of these end partway through a random program, and some outlast it.
pub fn random_warm_up(edit rng: random.Rng) -> Int { 1 + rng.below(pick(edit rng, [5, 500, 2500])) }

pub fn expect_same_run(ended: CommandResult, expected: plain_run.Expected, has_warm_up: Bool) {
  expect ended.exit_code == Int(expected.complaint is not none)
  expect ended.stderr == (expected.complaint.map(text => "fetchahead: {text}\n") else "")

  beginning = if has_warm_up { "Warm-up: " } else { "Cycles in each routine" }
  (output, report) = ended.stdout.cut_text(beginning)
  expect output.bytes.trim_end() == expected.output.trim_end()
  rows = "{beginning}{report else ""}".lines().map(cells_of)
  for at, row in expected.report { expect rows.get(at) == row }
  expect rows.size == expected.report.size
}

// Runs a random program with random options, and returns what it printed.
fn compare_with_plain_run(seed: Int, has_warm_up: Bool = false) -> CommandResult {
  var rng = random.new(seed), command = "run a.asm --input -"
  routines = workloads.routines(edit rng)
  var options = random_options(edit rng, edit command, routines)
  if has_warm_up {
    options.warm_up = random_warm_up(edit rng)
    command.add(" --warm-up {options.warm_up}")
  }

  expected = plain_run.expected(routines, "!", options)
  write_file("a.asm", plain_processor.source_of(routines))
  ended = run_command(command, input: "!")
  expect_same_run(ended, expected, has_warm_up)
  ended
}

test "all that a run prints matches a plain model, whatever the options" (seed: Int)
    with scenarios {
  set_time_limit(120s)
  with_tool(() => _ = compare_with_plain_run(seed))
}

test "all that a run with a warm-up prints matches the plain model too" (seed: Int) with scenarios {
  set_time_limit(120s)
  with_tool(() => _ = compare_with_plain_run(seed, has_warm_up: true))
}

// No column of these rows is always 0, or always the same as another.
fn expect_varied(rows: [Row]) {
  headings = rows[0].headings
  for at in 1..headings.size {
    expect rows.any(row => row.cell(headings[at]) != "0")
    for other in headings[..at] {
      expect rows.any(row => row.cell(headings[at]) != row.cell(other))
    }
  }
}

// A column that was always 0 in those runs could be wrong unnoticed.
test "the compared runs have something in every column, and every kind of event" with scenarios {
  set_time_limit(120s)
  has_warm_up = each(false, true)
  with_tool(() => {
    var runs = List<CommandResult>()
    for seed in 0..30 { runs.push(compare_with_plain_run(seed, has_warm_up)) }

    routines = runs
      .flat_map(run => rows_of(run, :routines))
      .filter(row => row.cell("routine").starts_with("walk"))
    loads =
      runs.flat_map(run => rows_of(run, :loads)).filter(row => row.cell("load").starts_with("walk"))
    accesses = runs.flat_map(run => rows_of(run, :accesses))
    charges =
      runs.filter(run => text_of(run, :charges) is not none).flat_map(run => rows_of(run, :charges))
    for rows in [routines, loads, accesses, charges] { expect_varied(rows) }

    for sign in ["+", "-"] {
      expect routines.any(row => row.cell("change").starts_with(sign))
      expect charges.any(row => row.cell("net").starts_with(sign))
    }

    expect loads.any(row => row.cell("pattern").words().count() == 3)
    events = [
      "miss",
      "miss, crowded out by guesses",
      "real request starts",
      "guess waits for the bus",
      "guess is dropped",
      "guess is issued",
      "line arrives",
      "guess is timely",
      "guess is late",
      "guess is unused",
      "guess is harmful",
      "reach becomes 0",
      "reach becomes 4",
    ]
    traces = runs.filter_map(run => text_of(run, :events)).join("")
    for event in events { expect traces.contains("  {event}\n") }
  })
}
