import random
import ./guesses { Outcomes }
import ./ledger { Tally }
import ./model { Model }
import ./trace { Event }
import ./workloads

const roomy = Hardware { sets: 1, ways: 8, latency: 100, interval: 10, queue_size: 4, max_reach: 1 }

const streaming = 0
const other = 1

// Makes each access `gap` cycles after the last one ended. `streaming` is a load, `other` a store.
fn play(hardware: Hardware, gap: Int, accesses: [(Int, Int)]) -> (List<Int>, MemoryUnit) {
  var unit = MemoryUnit(hardware, [true, false], Trace(0)), now = 0, stalls = List<Int>()
  for (site, line) in accesses {
    stall = unit.access(site, line * 64, now)
    stalls.push(stall)
    now += stall + gap
  }

  unit.finish(now)
  (stalls, unit)
}

fn stream(lines: [Int]) -> List<(Int, Int)> { lines.map(line => (streaming, line)) }

test "a guess that has arrived is timely, and one that's left at the end is unused" {
  (stalls, unit) = play(roomy, gap: 200, stream([0, 1, 2, 3, 4]))
  expect stalls == [100, 100, 100, 0, 0]
  expect unit.ledger.tallies[streaming]
    == Tally { issued: 3, outcomes: Outcomes { timely: 2, unused: 1 } }
  expect unit.sites[streaming].costs
    == Costs { misses: 3, plain_misses: 5, stalled: 300, charge: Charge { saved: 200 } }
}

test "a guess that's on its way is late, and the load waits only for the rest" {
  // Line 3 starts 10 cycles after line 2, and is asked for 1 cycle after that arrives.
  (stalls, unit) = play(roomy, gap: 1, stream([0, 1, 2, 3]))
  expect stalls == [100, 100, 100, 9]
  expect unit.ledger.tallies[streaming]
    == Tally { issued: 2, outcomes: Outcomes { late: 1, unused: 1 } }
}

test "a guess is timely in the cycle that it arrives, and late in the one before" {
  expect play(roomy, gap: 10, stream([0, 1, 2, 3])).1.ledger.tallies[streaming].outcomes.timely == 1
  expect play(roomy, gap: 9, stream([0, 1, 2, 3])).1.ledger.tallies[streaming].outcomes.late == 1
}

test "a guess that crowds out a line is harmful, even if it's used afterwards" {
  accesses = stream([0, 1]) + [(other, 50), (streaming, 2), (other, 50), (other, 3)]
  (stalls, unit) = play(Hardware { ..roomy, ways: 2 }, gap: 200, accesses)
  expect stalls == [100, 100, 100, 100, 100, 0]
  expect unit.ledger.tallies[streaming] == Tally { issued: 1, outcomes: Outcomes { harmful: 1 } }
  expect unit.sites[other].costs.charge.crowding == 100
}

test "a guess isn't blamed for a line that would have been evicted anyway" {
  accesses = [(other, 50)] + stream([0, 1, 2]) + [(other, 50)]
  unit = play(Hardware { ..roomy, ways: 3 }, gap: 200, accesses).1
  expect unit.ledger.tallies[streaming].outcomes == Outcomes { unused: 1 }
}

test "a real request waits for a guess that has the bus, but not for those in the queue" {
  slow = Hardware { ..roomy, interval: 80, max_reach: 4, is_reach_fixed: true }
  (stalls, unit) = play(slow, gap: 1, stream([0, 1, 2]) + [(other, 50)])
  expect stalls[3] == 59 + 100
  expect unit.sites[other].costs.charge.bus == 59
  expect unit.ledger.tallies[streaming]
    == Tally { issued: 2, dropped: 2, outcomes: Outcomes { unused: 2 } }
}

test "a real request wins the bus in the very cycle that it comes free" {
  slow = Hardware { ..roomy, interval: 80, max_reach: 4, is_reach_fixed: true }
  expect play(slow, gap: 60, stream([0, 1, 2]) + [(other, 50)]).0[3] == 100
}

test "stores don't guess" {
  unit = play(roomy, gap: 200, [0, 1, 2, 3].map(line => (other, line))).1
  expect unit.ledger.tallies[other] == Tally {}
}

test "a load whose guesses are late reaches further, until they're timely" {
  unit = play(
    Hardware { ..roomy, ways: 32, queue_size: 16, max_reach: 64 },
    gap: 15,
    stream(List.filled_by(500, line => line)),
  ).1
  expect unit.ledger.throttles[streaming].reach == 8
  expect unit.ledger.tallies[streaming].outcomes.timely > 450
}

test "a load treats its own limit just as it would the shared one" {
  (limit, max_reach, is_reach_fixed) = (each(0, 1, 5, 64), each(0, 3), each(false, true))
  hardware = Hardware { ..roomy, ways: 32, queue_size: 16, max_reach, is_reach_fixed }
  accesses = stream(List.filled_by(500, line => line))
  own_limits = Map.of_pairs([(Size(streaming), Reach(limit))])
  (stalls, own) = play(Hardware { ..hardware, own_limits }, gap: 15, accesses)
  (shared_stalls, same) = play(Hardware { ..hardware, max_reach: limit }, gap: 15, accesses)
  expect stalls == shared_stalls and own.ledger.tallies == same.ledger.tallies
  expect own.ledger.throttles[streaming] == same.ledger.throttles[streaming]
}

test "a load whose limit is 0 never guesses, but learns its pattern and uses another's guesses" {
  hardware = Hardware { ..roomy, own_limits: Map.of_pairs([(Size(1), Reach(0))]) }
  var unit = MemoryUnit(hardware, [true, true], Trace(0)), now = 0

  // That's longer than the longest pause. The second load reads the line that the first just
  // guessed.
  for line in 0..20_000 {
    now += unit.access(0, line * 64, now) + 200
    now += unit.access(1, (line + 1) * 64, now) + 200
  }

  expect unit.ledger.tallies[1] == Tally {} and unit.ledger.throttles[1].reach == 0
  expect unit.sites[1].predictor.pattern() == [64] and unit.sites[1].costs.misses == 2
}

test "a load whose guesses crowd out another's line backs off" {
  // Each burst is just long enough to cause a guess, which evicts line 9000.
  var accesses = List<(Int, Int)>()
  for burst in 0..80 {
    first = burst * burst
    accesses += [(other, 9000)] + stream([first, first + 200, first + 400])
  }

  tight = Hardware { ..roomy, ways: 4 }
  adaptive = play(tight, gap: 200, accesses).1
  expect adaptive.ledger.throttles[streaming].reach == 0
  expect adaptive.ledger.tallies[streaming].outcomes == Outcomes { harmful: 16 }

  fixed = play(Hardware { ..tight, is_reach_fixed: true }, gap: 200, accesses).1
  expect fixed.ledger.tallies[streaming].outcomes == Outcomes { harmful: 79, unused: 1 }
}

test "a load that goes round an array that fills the cache backs off, though most guesses are used" {
  // Guesses past the array's end push out its beginning, which later guesses then bring back.
  // It takes a few hundred passes for the load's pauses to grow to their full length.
  set_time_limit(120s)
  (ways, max_reach) = each((8, 2), (4, 16))
  hardware = Hardware { ..roomy, sets: 64, ways, queue_size: 16, max_reach }
  accesses = stream(List.filled_by(2000 * 64 * ways, at => at % (64 * ways)))
  adaptive = play(hardware, gap: 3, accesses).1
  expect adaptive.ledger.throttles[streaming].back_offs > 0

  fixed = play(Hardware { ..hardware, is_reach_fixed: true }, gap: 3, accesses).1
  harm = adaptive.sites[streaming].costs.charge.crowding
  expect harm < fixed.sites[streaming].costs.charge.crowding / 2
}

// Lines 0 to 2 are read by cycle 302. Line 3's guess is issued in cycle 262, and arrives in 362.
// Line 4's is issued in 322, and line 5's waits until 382.
fn after_three_lines() -> MemoryUnit {
  hardware = Hardware { ..roomy, interval: 60, max_reach: 3, is_reach_fixed: true }
  var unit = MemoryUnit(hardware, [true, false], Trace(0), keeps_blame: true)
  for line in 0..3 {
    expect unit.access(streaming, line * 64, now: line * 101) == 100
  }

  unit
}

test "a guess that's issued in the warm-up is left out with its outcome, but what it saves isn't" {
  (first_counted, issued) = each((303, 2), (322, 2), (323, 1), (382, 1), (383, 0), (500, 0))
  var unit = after_three_lines()
  unit.end_warm_up(first_counted)
  for line in 3..6 { expect unit.access(other, line * 64, now: 500 + line) == 0 }
  unit.finish(600)
  expect unit.ledger.tallies[streaming] == Tally { issued, outcomes: Outcomes { timely: issued } }
  expect unit.sites[streaming].costs == Costs {}
  expect unit.sites[other].costs == Costs { plain_misses: 3, charge: Charge { saved: 300 } }
  expect unit.blame?.by_access[other].get(streaming) == Charge { saved: 300 }
}

test "a guess that's queued in the warm-up and dropped afterwards is counted" {
  var unit = after_three_lines()
  unit.end_warm_up(323)
  unit.finish(324)
  expect unit.ledger.tallies[streaming] == Tally { dropped: 1 }
}

test "a back-off is counted unless its cycle is in the warm-up, though no access is made then" {
  // The cache has one line. The first burst makes one wrong guess, as it runs into the bottom of
  // RAM, and the others make two. So the 16th is evicted by the 17th, 20 cycles after the last
  // load.
  (wait, back_offs) = each((19, 1), (20, 1), (21, 0))
  var unit = MemoryUnit(Hardware { ..roomy, ways: 1, max_reach: 2 }, [true], Trace(0)), now = 0
  for burst in 0..9 {
    for line in reverse 1..4 {
      now += 200
      now += unit.access(streaming, (100 * burst * burst + line) * 64, now)
    }
  }

  unit.end_warm_up(now + wait)
  unit.finish(now + 100)
  expect unit.ledger.throttles[streaming].reach == 1
  expect unit.ledger.throttles[streaming].back_offs == back_offs
}

// One pass over an array of `size` bytes, in which each load reads a part in its own stride.
fn pass_over(edit rng: random.Rng, size: Int, loads: Int) -> List<(Int, Int)> {
  var accesses = List<(Int, Int)>()
  for site in 0..loads {
    stride = workloads.pick(edit rng, [16, 40, 64, 128])
    part = List.filled_by(size / loads / stride, at => (site, site * size / loads + at * stride))
    accesses += if rng.below(2) == 0 { part } else { part.reversed() }
  }

  accesses
}

// This doesn't depend on how a review judges guesses. If the data fits in the cache, nothing
// after the first pass can be gained by guessing, and so whatever a load wastes is pure loss.
test "a load that has nothing to gain soon pauses, if it goes on wasting guesses" (seed: Int) {
  set_time_limit(120s)
  var rng = random.new(seed)
  hardware = Hardware {
    ..workloads.hardware(edit rng),
    ways: workloads.pick(edit rng, [1, 2, 4, 8, 16]),
    max_reach: 1 + rng.below(16),
    is_reach_fixed: false,
  }

  loads = 1 + rng.below(3)
  pass = pass_over(edit rng, 64 * (hardware.sets * hardware.ways - rng.below(2)), loads)
  gap = workloads.pick(edit rng, [1, 3, 40])

  // A reach of 16 is halved five times. Before that, one review may be under way, and the outcomes
  // of one more may be skipped.
  max_wasted = 7 * 16
  var unit = MemoryUnit(hardware, [true, true, true], Trace(0)), now = 0, excused = [0; 3]
  for round in 0..150 {
    for (site, address) in pass {
      now += unit.access(site, address, now) + gap
      for load, tally in unit.ledger.tallies {
        wasted = tally.outcomes.harmful + tally.outcomes.unused
        if round == 0 or unit.ledger.throttles[load].reach == 0 { excused[load] = wasted }
        expect wasted - excused[load] <= max_wasted
      }
    }
  }
}

fn model_of(hardware: Hardware) -> Model {
  settings = model.Settings {
    sets: hardware.sets,
    ways: hardware.ways,
    latency: hardware.latency,
    interval: hardware.interval,
    queue_size: hardware.queue_size,
    max_reach: hardware.max_reach,
    is_fixed: hardware.is_reach_fixed,
    own_limits: Map.of_pairs(hardware.own_limits.map((site, limit) => (site, Int(limit)))),
  }

  Model(settings, workloads.are_loads.size)
}

fn tally_of(history: [Text]) -> Tally {
  outcomes = Outcomes {
    timely: history.count(name => name == "timely"),
    late: history.count(name => name == "late"),
    unused: history.count(name => name == "unused"),
    harmful: history.count(name => name == "harmful"),
  }

  issued = history.count(name => name == "issued")
  Tally { issued, dropped: history.count(name => name == "dropped"), outcomes }
}

fn note_of(event: Event) -> model.Note {
  site = event.site.map(number => Int(number))
  model.Note { cycle: event.cycle, line: event.line, site, text: event.happening.description() }
}

fn expect_same_charges(unit: MemoryUnit, debits: [model.Debit]) {
  kept = unit.blame else panic("it was asked for")
  for access, charges in kept.by_access {
    for load in 0..unit.sites.size {
      own = debits.filter(debit => debit.load == load and debit.access == access)
      expect charges.has(load) == not own.is_empty()
      charge = charges.get(load) else continue
      expect model.columns(own) == [charge.saved, charge.crowding, charge.bus]
    }
  }
}

// A warm-up ends somewhere in the gap after the access with that number.
fn compare_with_model(seed: Int, accesses: Size, warm_up_after: Size? = none) {
  var rng = random.new(seed)
  machine = workloads.hardware(edit rng)
  touches = workloads.touches(edit rng, accesses)
  hardware = workloads.with_own_limits(edit rng, machine)
  var unit = MemoryUnit(hardware, workloads.are_loads, Trace(1_000_000), keeps_blame: true)
  var plain = model_of(hardware)
  var now = 0, first_counted = 0
  for at, touch in touches {
    stall = unit.access(touch.site, touch.address, now)
    expect stall == plain.access(touch.site, workloads.are_loads[touch.site], touch.address)
    if warm_up_after == at {
      first_counted = now + stall + 1 + rng.below(touch.gap)
      unit.end_warm_up(first_counted)
    }

    now += stall + touch.gap
    for _ in 0..touch.gap { plain.tick() }
  }

  unit.finish(now)
  plain.finish()
  plain.forget_before(first_counted)
  for site, load in plain.loads {
    expect unit.ledger.tallies[site] == tally_of(load.history.map(fate => fate.name))
    expect unit.ledger.throttles[site].reach == load.reach
    expect unit.ledger.throttles[site].back_offs == load.back_offs.size
    expect unit.sites[site].predictor.pattern().map(difference => Int(difference)) == load.pattern()
  }

  expect_same_charges(unit, plain.debits)
  expect unit.ledger.trace.events.size == plain.notes.size
  for at, event in unit.ledger.trace.events { expect note_of(event) == plain.notes[at] }
}

test "every stall, outcome, reach, charge and event matches a model that ticks through each cycle" (
  seed: Int,
) {
  set_time_limit(120s)
  compare_with_model(seed, accesses: 300)
}

test "a warm-up only takes its own part out of the model's counts" (seed: Int, last: u8) {
  set_time_limit(120s)
  compare_with_model(seed, accesses: 300, warm_up_after: last)
}

test "the model agrees on runs that are long enough for paused loads to start again" {
  set_time_limit(120s)
  compare_with_model(seed: each(0..20), accesses: 4000)
}
