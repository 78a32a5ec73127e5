// Joins the processor to the memory unit. An instruction takes one cycle, and a miss adds its
// stall.
import ./memory_unit { Costs, Hardware, MemoryUnit }
import ./processor { Processor }
import ./program { Program, Site }
import ./trace { Trace }

// The start of a run, which is left out of the counts. `runs` has an item for each instruction.
pub data WarmUp { instructions: Int, stalled: Int, runs: List<Int> }

pub fn WarmUp.cycles(self) -> Int { @instructions + @stalled }

pub type Emulator {
  pub readonly processor: Processor,
  pub readonly memory: MemoryUnit,
  pub readonly sites: List<Site>,  // `memory` goes by the same numbers.
  site_of: List<Size?>,            // For each instruction, its site if it's a load or a store.
  pub readonly warm_up: WarmUp? = none,
  stalled: Int = 0,
}
  claim @memory.is_ready(@processor.steps + @stalled)

  // Every cycle that's stalled is charged to the warm-up, or else to a load or a store.
  claim @stalled == (@warm_up?.stalled else 0) + @memory.sites.sum(site => site.costs.stalled)

  // Likewise, every step is counted in the warm-up or after it.
  claim if @warm_up is some(warm_up) { warm_up.instructions == warm_up.runs.sum() }

  // Nothing is counted until an instruction finishes after the warm-up, even if the run ends.
  claim if @warm_up is some(warm_up) {
    warm_up.instructions < @processor.steps or @is_all_warm_up()
  }

pub fn Emulator.new(
  program: Program,
  hardware: Hardware,
  take trace: Trace,
  keeps_blame: Bool = false,
) -> Emulator {
  claim result.processor.status is :running and result.processor.steps == 0

  code = program.code()
  sites = program.sites()
  var site_of = List<Size?>.filled(code.size, none)
  for number, site in sites { site_of[site.instruction] = number }

  memory = MemoryUnit(hardware, sites.map(site => site.is_load), trace, keeps_blame)
  Emulator { processor: Processor(code), memory, sites, site_of }
}

pub fn Emulator.cycles(self) -> Int { @processor.steps + @stalled }

// How many times the instruction has finished since the warm-up.
pub fn Emulator.runs_of(self, instruction: Int) -> Int {
  @processor.runs[instruction] - (@warm_up?.runs[instruction] else 0)
}

// What the instruction's accesses have cost since the warm-up, if it's a load or a store.
pub fn Emulator.costs_of(self, instruction: Int) -> Costs? {
  @memory.sites[try @site_of[instruction]].costs
}

pub fn Emulator.add_input(edit self, bytes: [u8]) { @processor.add_input(bytes) }
pub fn Emulator.end_input(edit self) { @processor.end_input() }

// Runs at most `max_steps` more instructions, and returns what they wrote to the output devices.
pub fn Emulator.run(edit self, max_steps: Int) -> List<u8> {
  // Whatever the memory unit does, the program ends up where it would have with none at all.
  claim identical(@processor, run_alone(old @processor, max_steps).0)
  claim result == run_alone(old @processor, max_steps).1
  claim old @processor.steps <= @processor.steps <= old @processor.steps + max(max_steps, 0)
  claim @memory.hardware == old @memory.hardware and @warm_up == old @warm_up

  activity = @processor.run(max_steps)
  for at, access in activity.accesses {
    invariant @memory.is_ready(@stalled + (activity.accesses.get(at)?.step else @processor.steps))

    site = @site_of[access.instruction] else panic("only a load or a store accesses memory")
    @stalled += @memory.access(site, access.address, now: access.step + @stalled)
  }

  activity.output
}

pub spec fn Emulator.is_all_warm_up(self) -> Bool {
  @warm_up is some(warm_up)
    and warm_up.instructions == @processor.steps
    and warm_up.stalled == @stalled
    and warm_up.runs == @processor.runs
    and @memory.has_no_counts()
}

// Makes all that has happened so far the warm-up.
pub fn Emulator.end_warm_up(edit self) {
  claim identical(@processor, old @processor) and @stalled == old @stalled
  claim @memory.hardware == old @memory.hardware
  claim @is_all_warm_up()

  @memory.end_warm_up(@cycles())
  @warm_up = WarmUp { instructions: @processor.steps, stalled: @stalled, runs: @processor.runs }
}

pub fn Emulator.finish(edit self) {
  claim identical(@processor, old @processor)
  claim @memory.hardware == old @memory.hardware and @warm_up == old @warm_up
  claim every site: Int { @memory.ledger.open_guesses(site) == 0 }

  @memory.finish(@cycles(), is_all_warm_up: @warm_up?.instructions == @processor.steps)
}

// For the claims above: the processor's next state and its output, with no memory unit.
fn run_alone(take processor: Processor, max_steps: Int) -> (Processor, List<u8>) {
  output = processor.run(max_steps).output
  (processor, output)
}
