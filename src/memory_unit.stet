// Times a program's accesses to RAM, makes the guesses, and counts what becomes of them. It sees
// only addresses, and has no way to reach the program's data or its devices.
import ./blame { Blame, Charge }
import ./bus { Bus, Cycles, Transfer }
import ./cache { Cache, SetCount, WayCount }
import ./guesses { Guess }
import ./ledger { Ledger, Tally }
import ./memory_map { Line, RamAddress, line_count, line_of }
import ./predictor { Predictor }
import ./throttle { Reach, Throttle }
import ./trace { Trace }

pub type QueueSize = Int where 0 <= it <= line_count

pub data Hardware {
  sets: SetCount,
  ways: WayCount,
  latency: Cycles,
  interval: Cycles,
  queue_size: QueueSize,
  max_reach: Reach,
  is_reach_fixed: Bool = false,
  own_limits: Map<Size, Reach> = Map(),  // By site, for the loads that don't go by `max_reach`.
} where interval <= latency and sets * ways <= line_count

pub fn Hardware.limit_of(self, site: Size) -> Reach { @own_limits.get(site) else @max_reach }

spec fn Hardware.is_guessing_off(self) -> Bool {
  @max_reach == 0 and every _, limit in @own_limits { limit == 0 }
}

// What some accesses cost. "Plain" is what would have happened with no guessing.
pub data Costs {
  misses: Int = 0,
  plain_misses: Int = 0,
  stalled: Int = 0,
  charge: Charge = Charge {},  // The whole difference between `stalled` and the plain stall.
}

// The stall that the report gives for "no guesses".
spec fn Costs.plain_stalled(self) -> Int {
  @stalled + @charge.saved - @charge.crowding - @charge.bus
}

// The costs of one access.
inline fn Costs.of(stall: Int, plain_stall: Int) -> Costs {
  claim result.plain_stalled() == plain_stall and result.stalled == stall

  Costs {
    misses: Int(stall > 0),
    plain_misses: Int(plain_stall > 0),
    stalled: stall,
    charge: Charge.of(stall, plain_stall),
  }
}

pub inline fn Costs.add(edit self, other: Costs) {
  claim @plain_stalled() == (old self).plain_stalled() + other.plain_stalled()
  claim @stalled == old @stalled + other.stalled

  @misses += other.misses
  @plain_misses += other.plain_misses
  @stalled += other.stalled
  @charge.add(other.charge)
}

// What's kept for each load or store in the program. Only loads guess.
pub data SiteState { is_load: Bool, predictor: Predictor, costs: Costs = Costs {} }

pub type MemoryUnit {
  pub readonly hardware: Hardware,
  cache: Cache,
  plain_cache: Cache,  // What the cache would hold with no guessing.
  bus: Bus,
  pub readonly sites: List<SiteState>,
  pub readonly ledger: Ledger,
  pub readonly blame: Blame?,  // It takes time and memory, so it's only kept if it's asked for.
}
  claim @is_balanced()
  claim @plain_cache.has_no_guesses()

  // Every part is built as the hardware says.
  claim @cache.sets == @hardware.sets and @cache.ways == @hardware.ways
  claim @plain_cache.sets == @hardware.sets and @plain_cache.ways == @hardware.ways
  claim @bus.latency == @hardware.latency and @bus.interval == @hardware.interval
  claim @bus.queue_size == @hardware.queue_size
  claim every site, throttle in @ledger.throttles {
    throttle.limit == @hardware.limit_of(site) and throttle.is_fixed == @hardware.is_reach_fixed
  }

  // No cycle is charged twice or left out.
  claim if @blame is some(blame) {
    blame.by_access.size == @sites.size and every at, site in @sites {
      blame.saved_at(at) == site.costs.charge.saved
        and blame.crowding_at(at) == site.costs.charge.crowding
        and blame.bus_at(at) == site.costs.charge.bus
    }
  }

  // A load whose limit is 0 issues no guess, and is charged nothing.
  claim @ledger.tallies.size == @sites.size and @ledger.throttles.size == @sites.size
  claim every site in 0..@sites.size {
    if @hardware.limit_of(site) == 0 { @has_never_guessed(site) }
  }
  claim if @blame is some(blame) {
    every site in 0..@sites.size {
      if @hardware.limit_of(site) == 0 { blame.spares(site) }
    }
  }

spec fn MemoryUnit.has_never_guessed(self, site: Size) -> Bool {
  @ledger.tallies[site].issued == 0
    and @sites[site].predictor.is_idle()
    and @bus.has_no_guess_by(site)
    and @cache.has_no_guess_by(site)
}

// Each guess that a load has issued since the warm-up has one outcome, or else is still on the bus
// or in the cache.
spec fn MemoryUnit.is_balanced(self) -> Bool {
  every site: Int {
    @ledger.open_guesses(site) == @bus.open_guesses(site) + @cache.open_guesses(site)
  }
}

// What holds between accesses, if the last one ended by cycle `now`. With guessing off, the bus is
// then idle, and the two caches agree.
pub spec fn MemoryUnit.is_ready(self, now: Int) -> Bool {
  @bus.is_ready(now)
    and if @hardware.is_guessing_off() {
      @bus.is_idle(now) and @cache == @plain_cache and @is_not_looking_ahead()
    }
}

spec fn MemoryUnit.is_not_looking_ahead(self) -> Bool {
  every site in @sites { site.predictor.is_idle() }
}

pub spec fn MemoryUnit.has_no_counts(self) -> Bool {
  (every site in @sites { site.costs == Costs {} })
    and (every tally in @ledger.tallies { tally == Tally {} })
    and (every throttle in @ledger.throttles { throttle.back_offs == 0 })
    and if @blame is some(blame) {
      every charges in blame.by_access { charges.is_empty() }
    }
}

// `are_loads` says of each site whether it's a load.
pub fn MemoryUnit.new(
  hardware: Hardware,
  are_loads: [Bool],
  take trace: Trace,
  keeps_blame: Bool = false,
) -> MemoryUnit {
  throttles = List.filled_by(are_loads.size, site => {
    Throttle(hardware.limit_of(site), hardware.is_reach_fixed)
  })

  MemoryUnit {
    hardware,
    cache: Cache(hardware.sets, hardware.ways),
    plain_cache: Cache(hardware.sets, hardware.ways),
    bus: Bus(hardware.latency, hardware.interval, hardware.queue_size),
    sites: are_loads.map(is_load => SiteState { is_load, predictor: Predictor() }),
    ledger: Ledger(throttles, trace),
    blame: if keeps_blame { Blame(are_loads.size) } else { none },
  }
}

// Makes an access at cycle `now`, and returns how many cycles the processor stalls for it.
pub fn MemoryUnit.access(edit self, site: Size, address: RamAddress, now: Int) -> Int {
  proved require @is_ready(now)

  claim @is_ready(now + result)

  // However many guesses are waiting, an access loses less than one line's turn on the bus to them.
  claim 0 <= result < @hardware.latency + @hardware.interval

  // The stall is charged to this site alone.
  claim @sites.size == old @sites.size
  claim @sites.sum(each => each.costs.stalled)
    == (old @sites).sum(each => each.costs.stalled) + result
  claim @sites[site].costs.stalled == (old @sites)[site].costs.stalled + result
  claim every other in 0..@sites.size {
    other == site or @sites[other].costs == (old @sites)[other].costs
  }

  // Its "no guesses" stall depends only on the lines that the program has asked for, and is the
  // stall that it really has if guessing is off.
  spec without_guesses = if (old @plain_cache).has(line_of(address)) {
    0
  } else {
    old @hardware.latency
  }

  claim @plain_cache == after_use(old @plain_cache, line_of(address))
  claim @sites[site].costs.plain_stalled()
    == (old @sites)[site].costs.plain_stalled() + without_guesses
  claim if @hardware.is_guessing_off() { result == without_guesses }

  @catch_up(now)
  line = line_of(address)
  plain_stall = @access_plainly(line)
  is_plain_hit = plain_stall == 0
  suspect = if @blame is none { none } else { @suspect(line, is_plain_hit) }
  is_hit = @look_up(line, is_plain_hit)
  if not is_hit {
    @ledger.trace.note(if is_plain_hit { :crowded_out } else { :missed }, line, site)
    if is_plain_hit { @blame_crowding(line) }
    @request(line, now, is_plain_hit)
  }

  spec due = @bus.arrival_of(line)
  if @sites[site].is_load { @guess_ahead(site, address, now) }
  prove is_hit or (@bus.will_bring(line, due) and @bus.arrival_of(line) == due)
  if is_hit and is_plain_hit { return 0 }  // The commonest case has nothing to count.

  stall = if is_hit { 0 } else { @wait_for(line) - now }
  costs = Costs.of(stall, plain_stall)

  // The blame keeps adding up, since it gets any charge that's added, and only this site gets one.
  prove stall != plain_stall or costs.charge == Charge {}
  spec before = @sites
  @sites[site].costs.add(costs)
  prove every at in 0..@sites.size { at == site or @sites[at].costs == before[at].costs }
  if stall != plain_stall and edit @blame is some(blame) {
    load = suspect else panic("only a guess can change a stall")
    blame.charge(load, site, costs.charge)
  }

  stall
}

// Leaves all that comes before cycle `now` out of the counts, along with the outcomes of the
// guesses that were issued by then.
pub fn MemoryUnit.end_warm_up(edit self, now: Int) {
  proved require @is_ready(now)

  claim @is_ready(now) and @hardware == old @hardware
  claim @has_no_counts() and @sites.sum(site => site.costs.stalled) == 0

  // The bus has only run as far as the last access. A line that arrives in cycle `now` is left on
  // its way, since that cycle is counted.
  @run_bus(now, last_arrival: now - 1)
  @bus.end_warm_up()
  @cache.end_warm_up()
  @ledger.end_warm_up()

  // The counts balance again, since no guess from the warm-up is open in them.
  prove every site: Int { @bus.open_guesses(site) == 0 }
  prove every site: Int { @cache.open_guesses(site) == 0 }
  prove every site: Int { @ledger.open_guesses(site) == 0 }
  for edit site in @sites { site.costs = Costs {} }
  if @blame is not none { @blame = Blame(@sites.size) }
}

// Ends the run at cycle `now`. Nothing will ask for the guesses that are left. They aren't counted
// if the whole run was its warm-up.
pub fn MemoryUnit.finish(edit self, now: Int, is_all_warm_up: Bool = false) {
  proved require @is_ready(now)

  // Each load's outcomes add up to the guesses that it issued.
  claim every site: Int { @ledger.open_guesses(site) == 0 }
  claim @is_ready(now)
  claim if is_all_warm_up and (old self).has_no_counts() { @has_no_counts() }

  @write_off_guesses(now)
  if is_all_warm_up { @ledger.end_warm_up() }
}

fn MemoryUnit.write_off_guesses(edit self, now: Int) {
  proved require @is_ready(now)

  claim every site: Int { @ledger.open_guesses(site) == 0 }
  claim @is_ready(now) and @hardware == old @hardware
  claim identical(@sites, old @sites) and identical(@blame, old @blame)

  @catch_up(now)
  for guess in @bus.take_waiting_guesses() {
    // A guess that's still waiting was never issued, so it needs no outcome.
    invariant @is_balanced()

    @ledger.drop(guess)
  }

  while not @bus.on_its_way.is_empty() {
    invariant @is_balanced() and @is_ready(now)

    if @bus.take_arrival().guess() is some(guess) { @ledger.write_off(guess) }
  }

  prove every site: Int { @bus.open_guesses(site) == 0 }
  unused = @cache.take_all_guesses()
  for at, guess in unused {
    invariant every site: Int {
      @ledger.open_guesses(site) == unused[at..].count(left => left.origin.counts_for(site))
    }

    @ledger.write_off(guess)
  }
}

// With no guesses the bus is always free by the next miss, since the interval is within the
// latency.
fn MemoryUnit.access_plainly(edit self, line: Line) -> Int {
  claim @plain_cache == after_use(old @plain_cache, line)
  claim result == if (old @plain_cache).has(line) { 0 } else { @hardware.latency }

  if @plain_cache.touch(line) is not :miss { return 0 }
  _ = @plain_cache.fill(line, none)
  @hardware.latency
}

// The load to charge if this access doesn't stall as it would with no guessing. It has to be asked
// before the access changes the cache or the bus.
fn MemoryUnit.suspect(self, line: Line, is_plain_hit: Bool) -> Size? {
  if not is_plain_hit {
    return @cache.guesser_of(line) else @bus.guesser_ahead_of(line)
  }

  if @cache.has(line) { none } else { @cache.crowder_of(line) }
}

fn MemoryUnit.look_up(edit self, line: Line, is_plain_hit: Bool) -> Bool {
  claim result == (old @cache).has(line)
  claim @cache == if result { after_use(old @cache, line) } else { old @cache }

  lookup = @cache.touch(line)
  if lookup is :first_use(guess) { @ledger.settle_used(guess, :timely, is_plain_hit) }
  lookup is not :miss
}

// Every line in the set is newer than this one. Had the program asked for them all, the plain cache
// would have lost this line too, so at least one is an unused guess. It may have been blamed
// already.
fn MemoryUnit.blame_crowding(edit self, line: Line) {
  if @cache.take_oldest_guess(line) is some(guess) { @ledger.settle(guess, :harmful) }
}

fn MemoryUnit.request(edit self, line: Line, now: Int, is_plain_hit: Bool) {
  proved require @bus.is_ready(now)
    and every transfer in @bus.on_its_way { transfer.arrives_at > now }

  claim @bus.will_bring(line, @bus.arrival_of(line)) and @hardware == old @hardware
  claim now < @bus.arrival_of(line) < now + @hardware.latency + @hardware.interval
  claim @bus.waiting_real is none or @bus.free_at >= now
  claim if (old @bus).is_idle(now) {
    @bus.is_only_for(line) and @bus.arrival_of(line) == now + @hardware.latency
  }

  match @bus.request(line, now) {
    :queued => {}
    :replaced(guess) => @ledger.drop(guess)
    :caught_up(guess) => @ledger.settle_used(guess, :late, is_plain_hit)
  }
}

fn MemoryUnit.guess_ahead(edit self, site: Size, address: RamAddress, now: Int) {
  claim @bus.has_only_queued_since(old @bus, now) and @hardware == old @hardware
  claim @sites.size == old @sites.size and identical(@blame, old @blame)
  claim every other in 0..@sites.size { @sites[other].costs == (old @sites)[other].costs }
  claim if @hardware.is_guessing_off() and (old self).is_not_looking_ahead() {
    @bus == old @bus and @is_not_looking_ahead()
  }

  reach = @ledger.count_read(site, line_of(address))
  @sites[site].predictor.observe(address, reach, line => {
    invariant @bus.has_only_queued_since(old @bus, now)

    if @cache.has(line) { return }
    match @bus.offer(Guess { line, site }, now) {
      :queued => @ledger.trace.note(:guess_queued, line, site)
      :already_requested => {}
      :queue_full => @ledger.overflow(Guess { line, site })
    }
  })
}

// Brings the bus and the trace up to cycle `now`.
inline fn MemoryUnit.catch_up(edit self, now: Int) {
  proved require @is_ready(now)

  claim @is_ready(now) and @hardware == old @hardware
  claim every transfer in @bus.on_its_way { transfer.arrives_at > now }

  if @bus.is_busy() { @run_bus(now, last_arrival: now) }  // Most hits are spared the call.
  @ledger.trace.move_to(now)
}

// Runs the bus up to cycle `now`, and lands the lines that are due by cycle `last_arrival`. It
// starts nothing in cycle `now`, in case a real request comes.
fn MemoryUnit.run_bus(edit self, now: Int, last_arrival: Int) {
  proved require @is_ready(now) and now - 1 <= last_arrival <= now

  claim @is_ready(now) and @hardware == old @hardware
  claim every transfer in @bus.on_its_way { transfer.arrives_at > last_arrival }

  loop {
    invariant @is_ready(now)

    match @bus.next_event() {
      :start(cycle) if cycle < now => @start_next()
      :arrival(cycle) if cycle <= last_arrival => _ = @land_next()
      else => break
    }
  }
}

// Runs the bus until the line arrives, and returns that cycle.
inline fn MemoryUnit.wait_for(edit self, line: Line) -> Int {
  proved require @bus.will_bring(line, @bus.arrival_of(line))

  claim result == (old @bus).arrival_of(line)
  claim @bus.is_ready(result) and @hardware == old @hardware
  claim if (old @bus).is_only_for(line) {
    @bus.is_idle(result) and @cache == after_fill(old @cache, line)
  }

  spec due = @bus.arrival_of(line)
  loop {
    invariant @bus.will_bring(line, due)
    invariant if (old @bus).is_only_for(line) { @bus.is_only_for(line) and @cache == old @cache }

    match @bus.next_event() {
      :start(_) => @start_next()
      :arrival(cycle) => if @land_next().line == line { return cycle }
      :idle => panic("a line that missed has been requested")
    }
  }
}

inline fn MemoryUnit.start_next(edit self) {
  claim @bus == after_start(old @bus) and @cache == old @cache and @hardware == old @hardware

  @ledger.trace.move_to(@bus.free_at)
  transfer = @bus.start_next()
  if transfer.guess() is some(guess) {
    @ledger.issue(guess)
  } else {
    @ledger.trace.note(:real_started, transfer.line, none)
  }
}

fn MemoryUnit.land_next(edit self) -> Transfer {
  claim [result] + @bus.on_its_way == old @bus.on_its_way and @hardware == old @hardware
  claim @bus.waiting_real == old @bus.waiting_real and @bus.free_at == old @bus.free_at
  claim @bus.queue == old @bus.queue
  claim if result.origin is none { @cache == after_fill(old @cache, result.line) }

  transfer = @bus.take_arrival()
  @ledger.trace.move_to(transfer.arrives_at)
  @ledger.trace.note(:arrived, transfer.line, transfer.origin?.site)
  if @cache.fill(transfer.line, transfer.origin) is some(evicted) {
    @ledger.settle(evicted, :unused)
  }

  transfer
}

// For the claims above: the bus, after its next line has started.
fn after_start(take bus: Bus) -> Bus {
  _ = bus.start_next()
  bus
}

// For the claims above: a cache with no guessing, after the program has used a line.
fn after_use(take cache: Cache, line: Line) -> Cache {
  if cache.touch(line) is :miss { after_fill(cache, line) } else { cache }
}

fn after_fill(take cache: Cache, line: Line) -> Cache {
  _ = cache.fill(line, none)
  cache
}
