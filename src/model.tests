// A slow, plain memory unit that ticks through every cycle, and calls nothing of the real one's.
// Lines and addresses are plain numbers, and each set is a list with its oldest line first.

pub data Settings {
  sets: Int,
  ways: Int,
  latency: Int,
  interval: Int,
  queue_size: Int,
  max_reach: Int,
  is_fixed: Bool,
  own_limits: Map<Size, Int> = Map(),  // By site.
}

// `owner` is the load whose guess this is, for as long as that has no outcome. `way` is its
// place in its set, which only decides the order of the guesses that are left at the end.
// `guesser` is the load that guessed the line, until the program asks for it.
data Entry { line: Int, owner: Int? = none, guesser: Int? = none, due: Int = 0, way: Int = 0 }

// Cycles that one access was saved or cost by a load. `column` is "saved", "crowding" or "bus".
pub data Debit { load: Int, access: Int, column: Text, cycles: Int, at: Int }

// "issued", "dropped" or an outcome. `at` is the cycle in which the guess was issued or dropped.
pub data Fate { name: Text, at: Int }

// A line of the trace, in the words that the user reads.
pub data Note { cycle: Int, line: Int, site: Int?, text: Text }

pub data Load {
  addresses: List<Int> = [],
  future: List<Int> = [],  // The addresses that have been predicted and not yet reached.
  period: Int = 0,
  limit: Int = 0,
  reach: Int,
  recent: List<Text> = [],
  skip: Int = 0,
  overflows: List<Int> = [],  // For each since the last review, how many outcomes had come by then.
  pause: Int = 0,
  pauses_in_a_row: Int = 0,
  back_offs: List<Int> = [],  // The cycle of each.
  history: List<Fate> = [],
}

pub type Model {
  settings: Settings,
  cache: List<List<Entry>>,
  plain: List<List<Int>>,
  real: Int? = none,
  queue: List<Entry> = [],
  flying: List<Entry> = [],
  last_start: Int? = none,
  last_guesser: Int? = none,  // Whose guess last started on the bus.
  pub readonly now: Int = 0,
  pub readonly loads: List<Load>,
  pub readonly notes: List<Note> = [],
  pub readonly debits: List<Debit> = [],
}

pub fn Model.new(settings: Settings, sites: Size) -> Model {
  loads = List.filled_by(sites, site => {
    limit = settings.own_limits.get(site) else settings.max_reach
    Load { limit, reach: if settings.is_fixed { limit } else { min(2, limit) } }
  })

  Model {
    settings,
    cache: List.filled(settings.sets, List<Entry>()),
    plain: List.filled(settings.sets, List<Int>()),
    loads,
  }
}

fn Model.note(edit self, line: Int, site: Int?, text: Str) {
  @notes.push(Note { cycle: @now, line, site, text })
}

// Adds to the history of the entry's owner, if it has one, and to the trace.
fn Model.record(edit self, entry: Entry, name: Str) {
  owner = entry.owner else return
  at = if name is "issued" | "dropped" { @now } else { entry.due - @settings.latency }
  @loads[owner].history.push(Fate { name, at })
  @note(entry.line, owner, "guess is {name}")
}

// Ends this cycle, in which a line may start, and begins the next, in which one may arrive.
pub fn Model.tick(edit self) {
  if @last_start is none or @now - (@last_start else 0) >= @settings.interval { @start() }
  @now += 1
  if @flying.is_empty() or @flying[0].due > @now { return }

  entry = @flying.remove(0)
  set = entry.line % @settings.sets
  @note(entry.line, entry.owner, "line arrives")
  var way = @cache[set].size
  if way == @settings.ways {
    evicted = @cache[set].remove(0)
    way = evicted.way
    @settle(evicted, "unused")
  }

  @cache[set].push(Entry { ..entry, way })
}

fn Model.start(edit self) {
  if @real is none and @queue.is_empty() { return }
  entry = if @real.take() is some(line) { Entry { line } } else { @queue.remove(0) }
  if entry.owner is none { @note(entry.line, none, "real request starts") }
  @record(entry, "issued")
  @flying.push(Entry { ..entry, due: @now + @settings.latency })
  @last_start = @now
  if entry.guesser is some(load) { @last_guesser = load }
}

fn Model.holds(self, line: Int) -> Bool { @cache[line % @settings.sets].any(e => e.line == line) }

// Returns the stall.
pub fn Model.access(edit self, site: Int, is_load: Bool, address: Int) -> Int {
  line = address / 64
  set = line % @settings.sets
  was_plain_hit = @plain[set].has(line)
  @plain[set] =
    copy (@plain[set].filter(other => other != line) + [line]).last_items(@settings.ways)

  bringer = (@cache[set] + @flying).filter(e => e.line == line).filter_map(e => e.guesser).first()
  bus_taker = @last_guesser
  var crowder = @cache[set].filter(e => e.guesser is not none).min_by(e => e.due)?.guesser

  if @cache[set].find_where(e => e.line == line) is some(at) {
    entry = @cache[set].remove(at)
    if was_plain_hit { @record(entry, "timely") } else { @settle(entry, "timely") }
    @cache[set].push(Entry { line, way: entry.way })
  } else {
    @note(line, site, if was_plain_hit { "miss, crowded out by guesses" } else { "miss" })
    if was_plain_hit and @cache[set].find_where(e => e.owner is not none) is some(at) {
      crowder = @cache[set][at].owner
      @settle(@cache[set][at], "harmful")
      @cache[set][at].owner = none
    }

    @ask_for(line, was_plain_hit)
  }

  if is_load { @predict(site, address) }
  began = @now
  while not @holds(line) { @tick() }
  stall = @now - began
  if was_plain_hit {
    @debit(crowder, site, "crowding", stall)
  } else {
    @debit(bringer, site, "saved", @settings.latency - stall)
    @debit(bus_taker, site, "bus", stall - @settings.latency)
  }

  stall
}

fn Model.debit(edit self, culprit: Int?, access: Int, column: Str, cycles: Int) {
  if cycles <= 0 { return }
  load = culprit else panic("the rules name no load for these cycles")
  @debits.push(Debit { load, access, column, cycles, at: @now })
}

// The cycles that were saved, lost to crowding and lost to the bus.
pub fn columns(debits: [Debit]) -> List<Int> {
  ["saved", "crowding", "bus"].map(name => debits.filter(d => d.column == name).sum(d => d.cycles))
}

fn Model.ask_for(edit self, line: Int, was_plain_hit: Bool) {
  if @flying.find_where(e => e.line == line) is some(at) {
    if was_plain_hit { @record(@flying[at], "late") } else { @settle(@flying[at], "late") }
    @flying[at].owner = none
    @flying[at].guesser = none
    return
  }

  @real = line
  at = @queue.find_where(e => e.line == line) else return
  replaced = @queue.remove(at)
  @record(replaced, "dropped")
}

fn Model.predict(edit self, site: Int, address: Int) {
  if @loads[site].pause == 1 { @note(address / 64, site, "reach becomes 1") }
  for guessed in @loads[site].predict(address) {
    if not 0 <= guessed < 1 << 24 { continue }
    line = guessed / 64
    if @holds(line) or @real == line or (@queue + @flying).any(e => e.line == line) { continue }
    if @queue.size < @settings.queue_size {
      @queue.push(Entry { line, owner: site, guesser: site })
      @note(line, site, "guess waits for the bus")
    } else {
      @record(Entry { line, owner: site }, "dropped")
      @loads[site].overflows.push(@loads[site].recent.size)
    }
  }
}

// How many of the latest differences have equaled the one `period` before them.
fn streak(addresses: [Int], period: Int) -> Int {
  var at = addresses.size - 1
  while at > period
      and addresses[at] - addresses[at - 1] == addresses[at - period] - addresses[at - period - 1] {
    at -= 1
  }

  addresses.size - 1 - at
}

fn crossings(path: [Int]) -> Int {
  var count = 0
  for at in 1..path.size { count += Int(path[at] >> 6 != path[at - 1] >> 6) }
  count
}

pub fn Load.predict(edit self, address: Int) -> List<Int> {
  if @pause == 1 { @reach = 1 }
  @pause = max(@pause - 1, 0)
  if @addresses.last() == address { return [] }

  @addresses.push(address)
  if @period > 0 and streak(@addresses, @period) > 0 {
    if not @future.is_empty() { expect @future.remove(0) == address }
  } else {
    @future = []
    confirmed =
      List.filled_by(16, at => at + 1).filter(period => streak(@addresses, period) >= period)
    @period = confirmed.min_by(period => (-streak(@addresses, period), period)) else 0
  }

  var guessed = List<Int>()
  for _ in 0..8 {
    if @period == 0 or crossings([address] + @future) >= @reach { break }
    path = @addresses.last_items(17) + @future
    last = path.size - 1
    next = path[last] + path[last - @period + 1] - path[last - @period]
    @future.push(next)
    if crossings([path[last], next]) == 1 { guessed.push(next) }
  }

  guessed
}

// The differences that the load expects next, which are those of its last period.
pub fn Load.pattern(self) -> List<Int> {
  first = @addresses.size - @period
  List.filled_by(@period, at => @addresses[first + at] - @addresses[first + at - 1])
}

fn Model.settle(edit self, entry: Entry, outcome: Str) {
  owner = entry.owner else return
  @record(entry, outcome)
  before = @loads[owner].reach
  @adapt(owner, outcome)
  after = @loads[owner].reach
  if after != before { @note(entry.line, owner, "reach becomes {after}") }
}

fn Model.adapt(edit self, owner: Int, outcome: Str) {
  edit load = @loads[owner]
  if @settings.is_fixed or load.reach == 0 { return }
  load.recent.push(outcome)
  if load.recent.size < load.skip + 16 { return }

  recent = copy load.recent[load.skip..]
  has_overflowed = load.overflows.any(outcomes => outcomes >= load.skip)
  (load.recent, load.skip, load.overflows) = ([], 0, [])
  late = recent.count(name => name == "late")
  harmful = recent.count(name => name == "harmful")
  useful = late + recent.count(name => name == "timely")
  if harmful >= 4 or useful < 8 or (has_overflowed and load.reach > 1) {
    load.reach /= 2
    load.back_offs.push(@now)
    if load.reach == 0 {
      load.pause = 256 << min(load.pauses_in_a_row, 6)
      load.pauses_in_a_row += 1
    }

    return
  }

  load.pauses_in_a_row = 0
  if useful >= 12 and late > harmful and load.reach < load.limit and not has_overflowed {
    load.reach = min(load.reach * 2, load.limit)
    load.skip = load.reach
  }
}

// The model runs with no idea of a warm-up, which is only struck from its records afterwards.
pub fn Model.forget_before(edit self, cycle: Int) {
  @debits.retain(debit => debit.at >= cycle)
  for edit load in @loads {
    load.history.retain(fate => fate.at >= cycle)
    load.back_offs.retain(at => at >= cycle)
  }
}

pub fn Model.finish(edit self) {
  for entry in copy @queue { @record(entry, "dropped") }
  for entry in @flying + @cache.flat_map(set => set.sorted_by(e => e.way)) {
    @record(entry, "unused")
  }
}
