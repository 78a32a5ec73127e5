import random
import ./assembler
import ./memory_map { ram_size }
import ./workloads

const two_routines: [u8] = embed "../examples/two_routines.asm"
const patterns: [u8] = embed "../examples/patterns.asm"

const usual = Hardware {
  sets: 64,
  ways: 4,
  latency: 100,
  interval: 10,
  queue_size: 16,
  max_reach: 16,
}

data Finished { emulator: Emulator, output: List<u8> }

fn run_to_end(source: [u8], hardware: Hardware, slice: Int = 5000) -> Finished {
  program = assembler.assemble(source.utf8() else panic("it's ASCII"))
  var emulator = Emulator(program, hardware, Trace(0)), output = List<u8>()
  emulator.add_input("AB")
  while emulator.processor.status is :running { output.append(emulator.run(slice)) }
  emulator.finish()
  Finished { emulator, output }
}

// The sites of two_routines.asm.
const array_load = 3
const field_load = 4
const table_load = 5

test "guessing speeds up one routine and slows the other, and backing off limits the harm" {
  adaptive = run_to_end(two_routines, usual).emulator.memory
  fixed = run_to_end(two_routines, Hardware { ..usual, is_reach_fixed: true }).emulator.memory
  expect adaptive.sites[array_load].costs.misses == 2
  expect adaptive.ledger.throttles[field_load].reach == 0
  expect adaptive.ledger.tallies[field_load].outcomes.harmful > 0

  harm = adaptive.sites[table_load].costs.charge.crowding
  expect 0 < harm < fixed.sites[table_load].costs.charge.crowding / 10
}

test "a stride that points at the devices takes no input" {
  finished = run_to_end(patterns, Hardware { ..usual, is_reach_fixed: each(false, true) })
  expect finished.output == "65\n".bytes and finished.emulator.processor.status == :halted
}

// A loop whose loads and stores stride through the top of RAM, and may run off it and fault.
fn random_source(edit rng: random.Rng) -> Text {
  var setup = "main:\nset r10, {1 + rng.below(150)}\n", body = ".next:\n"
  for pointer in 1..=4 {
    setup.add("set r{pointer}, {ram_size - 4 * rng.below(3000)}\n")
    body.add(if rng.below(3) == 0 { "store r9" } else { "load r8" })
    body.add(", [r{pointer}]\nadd r9, r9, r8 + 1\n")
    body.add("add r{pointer}, r{pointer}, {4 * (rng.below(60) - 35)}\n")
  }

  "{setup}{body}store r9, [print]\nsub r10, r10, 1\nbne r10, r0, .next\nhalt\n"
}

test "guessing changes no result, and its report accounts for every cycle" (seed: Int) {
  set_time_limit(120s)
  var rng = random.new(seed)
  hardware = workloads.hardware(edit rng)
  source = random_source(edit rng)
  guessing = run_to_end(source, hardware, slice: 1 + rng.below(100))
  plain = run_to_end(source, Hardware { ..hardware, max_reach: 0 })
  expect guessing.output == plain.output
  expect guessing.emulator.processor.status == plain.emulator.processor.status
  expect guessing.emulator.processor.runs == plain.emulator.processor.runs

  var difference = 0
  for site, with_guesses in guessing.emulator.memory.sites {
    costs = with_guesses.costs
    expect costs.plain_misses == plain.emulator.memory.sites[site].costs.misses
    difference += costs.charge.crowding + costs.charge.bus - costs.charge.saved
  }

  expect guessing.emulator.cycles() == plain.emulator.cycles() + difference
}
