// The path to memory, which real requests and guesses share. It starts one line at a time, and
// several can be on their way at once.
import ./guess_queue { GuessQueue }
import ./guesses { Guess, IssuedGuess, Origin }
import ./memory_map { Line }

pub type Cycles = Int where 1 <= it <= 1_000_000

// `origin` is none for a real request, and for a guess that a real request has caught up with.
pub data Transfer { line: Line, arrives_at: Int, origin: Origin? }

pub fn Transfer.guess(self) -> IssuedGuess? { IssuedGuess { line: @line, origin: try @origin } }

pub type Bus {
  pub readonly latency: Cycles,   // From a line's start to its arrival.
  pub readonly interval: Cycles,  // From one start to the next, at the least.
  pub readonly queue_size: Size,
  // The processor stalls on a miss, so there's never a second real request.
  pub readonly waiting_real: Line? = none,
  pub readonly queue: GuessQueue = GuessQueue(),
  pub readonly on_its_way: List<Transfer> = [],  // In order of arrival.
  pub readonly free_at: Int = 0,                 // The first cycle at which a line could start.
}
  // No line is asked for twice at once, whether by guesses or by a real request.
  claim every line: Int { @requests_for(line) <= 1 }
  claim @queue.size <= @queue_size

  // Lines start at least `interval` apart, and each takes `latency`, so they arrive in order.
  claim every later in 0..@on_its_way.size {
    every earlier in 0..later {
      @on_its_way[earlier].arrives_at + @interval <= @on_its_way[later].arrives_at
    }
  }

  claim every transfer in @on_its_way { transfer.arrives_at + @interval <= @free_at + @latency }

// How many requests for the line are waiting or on their way.
spec fn Bus.requests_for(self, line: Int) -> Int {
  Int(@waiting_real is some(real) and real == line)
    + @queue.guesses.count(guess => guess.line == line)
    + @on_its_way.count(transfer => transfer.line == line)
}

// No real request is waiting, and every line that has started did so before cycle `now`.
pub spec fn Bus.is_ready(self, now: Int) -> Bool {
  @waiting_real is none and @free_at < now + @interval
}

// A line that's asked for in cycle `now` would start at once, and nothing else is on its way.
pub spec fn Bus.is_idle(self, now: Int) -> Bool {
  not @has_waiting() and @on_its_way.is_empty() and @free_at <= now
}

// A real request for this line has the bus to itself.
pub spec fn Bus.is_only_for(self, line: Int) -> Bool {
  @queue.is_empty() and match @on_its_way {
    [] => @waiting_real == line
    [only] => @waiting_real is none
      and only.line == line
      and only.origin is none
      and @free_at <= only.arrives_at
    else => false
  }
}

// When a line arrives, if it's on its way or is the next to start.
pub spec fn Bus.arrival_of(self, line: Int) -> Int {
  at = @on_its_way.find_where(transfer => transfer.line == line) else return @free_at + @latency
  @on_its_way[at].arrives_at
}

// The processor is waiting for this line and no other, and it's due in this cycle.
pub spec fn Bus.will_bring(self, line: Int, due: Int) -> Bool {
  @arrival_of(line) == due
    and if @on_its_way.any(transfer => transfer.line == line) {
      @waiting_real is none and @free_at < due + @interval
    } else {
      @waiting_real == line
    }
}

// Guesses were offered in cycle `now`, which delays nothing that had been asked for.
pub spec fn Bus.has_only_queued_since(self, before: Bus, now: Int) -> Bool {
  @waiting_real == before.waiting_real
    and @on_its_way == before.on_its_way
    and before.free_at <= @free_at <= max(before.free_at, now)
}

// How many of a load's guesses since the warm-up are on their way with no outcome yet.
pub spec fn Bus.open_guesses(self, site: Int) -> Int {
  @on_its_way.count(transfer => transfer.origin is some(origin) and origin.counts_for(site))
}

pub spec fn Bus.has_no_guess_by(self, site: Size) -> Bool {
  (every guess in @queue.guesses { guess.site != site })
    and every transfer in @on_its_way { transfer.origin?.site != site }
}

pub fn Bus.new(latency: Cycles, interval: Cycles, queue_size: Size) -> Bus {
  Bus { latency, interval, queue_size }
}

pub fn Bus.has_waiting(self) -> Bool { @waiting_real is not none or not @queue.is_empty() }
pub fn Bus.is_busy(self) -> Bool { @has_waiting() or not @on_its_way.is_empty() }

// The load whose guess a miss of this line would wait for: the one that's bringing the line, or
// else the one that started last.
pub fn Bus.guesser_ahead_of(self, line: Line) -> Size? {
  ahead = @on_its_way.first_where(transfer => transfer.line == line) else @on_its_way.last()
  ahead?.origin?.site
}

pub type BusEvent = idle | start(Int) | arrival(Int)

// What happens next, and in which cycle. Within a cycle, an arrival comes before a start.
pub fn Bus.next_event(self) -> BusEvent {
  if @on_its_way.first() is some(transfer) {
    if not @has_waiting() or transfer.arrives_at <= @free_at {
      return :arrival(transfer.arrives_at)
    }
  }

  if @has_waiting() { :start(@free_at) } else { :idle }
}

pub type Request =
  | queued
  | replaced(Guess)         // A guess at the line was still waiting, and is dropped.
  | caught_up(IssuedGuess)  // A guess at the line is on its way, and now serves the real request.

// Asks for a line that the processor needs. It has to arrive before the next one is asked for.
pub fn Bus.request(edit self, line: Line, now: Int) -> Request {
  require @waiting_real is none

  // The request is never turned away, and it only waits if its line isn't already coming.
  claim (@waiting_real == line) == not (old @on_its_way).any(transfer => transfer.line == line)

  if @on_its_way.find_where(transfer => transfer.line == line) is some(at) {
    guess = @on_its_way[at].guess() else panic("the last real request has arrived")
    @on_its_way[at].origin = none
    return :caught_up(guess)
  }

  @free_at = max(@free_at, now)
  @waiting_real = line
  if @queue.remove(line) is some(guess) { :replaced(guess) } else { :queued }
}

pub type Offer = queued | already_requested | queue_full

pub fn Bus.offer(edit self, guess: Guess, now: Int) -> Offer {
  claim @waiting_real == old @waiting_real and @on_its_way == old @on_its_way
  claim (result is :already_requested) == ((old self).requests_for(guess.line) > 0)
  claim if result is :queue_full { @queue.size == @queue_size }
  claim @queue.guesses
    == if result is :queued { old @queue.guesses + [guess] } else { old @queue.guesses }

  is_requested = @waiting_real == guess.line
    or @queue.has(guess.line)
    or @on_its_way.any(transfer => transfer.line == guess.line)
  if is_requested { return :already_requested }
  if @queue.size >= @queue_size { return :queue_full }

  @free_at = max(@free_at, now)
  @queue.push(guess.line, guess.site)
  :queued
}

// Starts the line whose turn it is, at cycle `free_at`.
pub fn Bus.start_next(edit self) -> Transfer {
  require @has_waiting()

  claim @on_its_way == old @on_its_way + [result]

  // A waiting real request goes ahead of every waiting guess.
  claim if old @waiting_real is some(line) {
    result.line == line and result.origin is none and @queue.guesses == old @queue.guesses
  }

  // Otherwise it's the oldest guess, which still belongs to the load that made it.
  claim if old @waiting_real is none {
    result.line == (old @queue.guesses)[0].line
      and result.origin == Origin { site: (old @queue.guesses)[0].site }
      and @queue.guesses == (old @queue.guesses)[1..]
  }

  arrives_at = @free_at + @latency
  transfer = if @waiting_real.take() is some(line) {
    Transfer { line, arrives_at, origin: none }
  } else {
    guess = @queue.take_oldest()
    Transfer { line: guess.line, arrives_at, origin: Origin { site: guess.site } }
  }

  @free_at += @interval
  @on_its_way.push(transfer)
  transfer
}

pub fn Bus.take_arrival(edit self) -> Transfer {
  require not @on_its_way.is_empty()

  claim every site: Int {
    (old self).open_guesses(site)
      == @open_guesses(site) + Int(result.origin is some(origin) and origin.counts_for(site))
  }

  @on_its_way.remove(0)
}

pub fn Bus.end_warm_up(edit self) {
  for edit transfer in @on_its_way {
    if edit transfer.origin is some(origin) { origin.is_from_warm_up = true }
  }
}

pub fn Bus.take_waiting_guesses(edit self) -> List<Guess> {
  claim @queue.is_empty() and @waiting_real == old @waiting_real
  claim @on_its_way == old @on_its_way and @free_at == old @free_at

  var taken = List<Guess>()
  while not @queue.is_empty() { taken.push(@queue.take_oldest()) }
  taken
}
