// The path to memory, which real requests and guesses share. It starts one line at a time, and
// several can be on their way at once.
import ./guesses { Guess }
import ./memory_map { Line }

pub type Cycles = Int where 1 <= it <= 1_000_000

// `guessed_by` is none for a real request, and for a guess that a real request has caught up with.
pub data Transfer { line: Line, arrives_at: Int, guessed_by: Size? }

pub type Bus {
  pub readonly latency: Cycles,   // From a line's start to its arrival.
  pub readonly interval: Cycles,  // From one start to the next, at the least.
  pub readonly queue_size: Size,
  // The processor stalls on a miss, so there's never a second real request.
  pub readonly waiting_real: Line? = none,
  pub readonly waiting_guesses: List<Guess> = [],
  pub readonly on_its_way: List<Transfer> = [],  // In order of arrival.
  pub readonly free_at: Int = 0,                 // The first cycle at which a line could start.
}
  // No line is asked for twice at once, whether by guesses or by a real request.
  claim every line: Int { @requests_for(line) <= 1 }
  claim @waiting_guesses.size <= @queue_size

// How many requests for the line are waiting or on their way.
spec fn Bus.requests_for(self, line: Int) -> Int {
  Int(@waiting_real is some(real) and real == line)
    + @waiting_guesses.count(guess => guess.line == line)
    + @on_its_way.count(transfer => transfer.line == line)
}

// How many of a load's guesses are on their way with no outcome yet.
pub spec fn Bus.open_guesses(self, site: Int) -> Int {
  @on_its_way.count(transfer => transfer.guessed_by is some(owner) and owner == site)
}

pub fn Bus.new(latency: Cycles, interval: Cycles, queue_size: Size) -> Bus {
  Bus { latency, interval, queue_size }
}

pub fn Bus.has_waiting(self) -> Bool {
  @waiting_real is not none or not @waiting_guesses.is_empty()
}

pub type BusEvent = idle | start(Int) | arrival(Int)

// What happens next, and in which cycle. Within a cycle, an arrival comes before a start.
pub fn Bus.next_event(self) -> BusEvent {
  if @on_its_way.first() is some(transfer) {
    if not @has_waiting() or transfer.arrives_at <= @free_at {
      return :arrival(transfer.arrives_at)
    }
  }

  if @has_waiting() { :start(@free_at) } else { :idle }
}

pub type Request =
  | queued
  | replaced(Guess)   // A guess at the line was still waiting, and is dropped.
  | caught_up(Guess)  // A guess at the line is on its way, and now serves the real request.

// Asks for a line that the processor needs. It has to arrive before the next one is asked for.
pub fn Bus.request(edit self, line: Line, now: Int) -> Request {
  require @waiting_real is none

  // The request is never turned away, and it only waits if its line isn't already coming.
  claim (@waiting_real == line) == not (old @on_its_way).any(transfer => transfer.line == line)

  if @on_its_way.find_where(transfer => transfer.line == line) is some(at) {
    site = @on_its_way[at].guessed_by else panic("the last real request has arrived")
    @on_its_way[at].guessed_by = none
    return :caught_up(Guess { line, site })
  }

  @free_at = max(@free_at, now)
  @waiting_real = line
  at = @waiting_guesses.find_where(guess => guess.line == line) else return :queued
  :replaced(@waiting_guesses.remove(at))
}

pub type Offer = queued | already_requested | queue_full

pub fn Bus.offer(edit self, guess: Guess, now: Int) -> Offer {
  claim @waiting_real == old @waiting_real and @on_its_way == old @on_its_way
  claim (result is :already_requested) == ((old self).requests_for(guess.line) > 0)
  claim if result is :queue_full { @waiting_guesses.size == @queue_size }
  claim @waiting_guesses
    == if result is :queued { old @waiting_guesses + [guess] } else { old @waiting_guesses }

  is_requested = @waiting_real == guess.line
    or @waiting_guesses.any(waiting => waiting.line == guess.line)
    or @on_its_way.any(transfer => transfer.line == guess.line)
  if is_requested { return :already_requested }
  if @waiting_guesses.size >= @queue_size { return :queue_full }

  @free_at = max(@free_at, now)
  @waiting_guesses.push(guess)
  :queued
}

// Starts the line whose turn it is, at cycle `free_at`.
pub fn Bus.start_next(edit self) -> Transfer {
  require @has_waiting()

  claim @on_its_way == old @on_its_way + [result]

  // A waiting real request goes ahead of every waiting guess.
  claim if old @waiting_real is some(line) {
    result.line == line and result.guessed_by is none and @waiting_guesses == old @waiting_guesses
  }

  // Otherwise it's the oldest guess, which still belongs to the load that made it.
  claim if old @waiting_real is none {
    result.line == (old @waiting_guesses)[0].line
      and result.guessed_by == (old @waiting_guesses)[0].site
      and @waiting_guesses == (old @waiting_guesses)[1..]
  }

  arrives_at = @free_at + @latency
  transfer = if @waiting_real.take() is some(line) {
    Transfer { line, arrives_at, guessed_by: none }
  } else {
    guess = @waiting_guesses.remove(0)
    Transfer { line: guess.line, arrives_at, guessed_by: guess.site }
  }

  @free_at += @interval
  @on_its_way.push(transfer)
  transfer
}

pub fn Bus.take_arrival(edit self) -> Transfer {
  require not @on_its_way.is_empty()

  @on_its_way.remove(0)
}

pub fn Bus.take_waiting_guesses(edit self) -> List<Guess> { replace(edit @waiting_guesses, []) }
