// Checks the spec's rules from a run's events alone, without looking inside the memory unit.
import random
import ./memory_unit { MemoryUnit }
import ./workloads

test "a trace keeps only its stretch of events" {
  var trace = Trace(max_events: 2, first_cycle: 5)
  for cycle in 0..10 {
    trace.move_to(cycle)
    trace.note(:missed, line: 0, site: none)
  }

  expect trace.events.map(event => event.cycle) == [5, 6]
}

fn expect_fair_bus(events: [Event], interval: Int) {
  var on_its_way = Set<Int>(), waiting_real: Int? = none, free_at = 0, last_guess_at = -1
  for event in events {
    match event.happening {
      :missed | :crowded_out => if not on_its_way.has(event.line) {
        expect last_guess_at < event.cycle
        waiting_real = event.line
        free_at = max(free_at, event.cycle)
      }
      :real_started => expect waiting_real.take() == event.line and event.cycle == free_at
      :guess_issued => {
        expect waiting_real is none and event.cycle >= free_at
        last_guess_at = event.cycle
      }
      :arrived => expect on_its_way.swap_remove(event.line)
      else => {}
    }

    if event.happening is :real_started | :guess_issued {
      expect on_its_way.add(event.line)
      free_at = event.cycle + interval
    }
  }
}

fn expect_one_outcome_each(events: [Event]) {
  var open = Set<(Int, Size?)>()
  for event in events {
    if event.happening is :guess_issued { expect open.add((event.line, event.site)) }
    if event.happening is :settled(_) { expect open.swap_remove((event.line, event.site)) }
  }

  expect open.is_empty()
}

test "real requests go first, no line is fetched twice at once, and each guess ends once" (
  seed: Int,
) {
  var rng = random.new(seed)
  hardware = workloads.hardware(edit rng)
  var unit = MemoryUnit(hardware, workloads.are_loads, Trace(1_000_000)), now = 0
  for touch in workloads.touches(edit rng, 600) {
    now += unit.access(touch.site, touch.address, now) + touch.gap
  }

  unit.finish(now)
  expect unit.ledger.trace.events.map(event => event.cycle).is_sorted()
  expect_fair_bus(unit.ledger.trace.events, hardware.interval)
  expect_one_outcome_each(unit.ledger.trace.events)
}
