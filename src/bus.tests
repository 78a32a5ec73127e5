fn small_bus() -> Bus { Bus(latency: 100, interval: 10, queue_size: 2) }
fn guess_at(line: Line) -> Guess { Guess { line, site: 3 } }

test "a real request goes ahead of guesses that were waiting before it" {
  var bus = small_bus()
  expect bus.offer(guess_at(1), now: 5) == :queued and bus.offer(guess_at(2), now: 5) == :queued
  expect bus.start_next() == Transfer { line: 1, arrives_at: 105, origin: Origin { site: 3 } }
  expect bus.request(9, now: 8) == :queued
  expect bus.start_next() == Transfer { line: 9, arrives_at: 115, origin: none }
  expect bus.start_next() == Transfer { line: 2, arrives_at: 125, origin: Origin { site: 3 } }
  expect not bus.has_waiting()
  expect bus.take_arrival().line == 1
}

test "a line that's waiting or on its way isn't guessed again" {
  var bus = small_bus()
  _ = bus.offer(guess_at(1), now: 0)
  _ = bus.start_next()
  _ = bus.offer(guess_at(2), now: 0)
  _ = bus.request(3, now: 0)
  expect bus.offer(guess_at(each(1..=3)), now: 0) == :already_requested
}

test "a real request uses a guess that's on its way, and replaces one that's waiting" {
  var bus = small_bus()
  _ = bus.offer(guess_at(1), now: 0)
  _ = bus.start_next()
  expect bus.request(1, now: 4) == :caught_up(IssuedGuess { line: 1, origin: Origin { site: 3 } })
  expect not bus.has_waiting()
  expect bus.take_arrival() == Transfer { line: 1, arrives_at: 100, origin: none }

  _ = bus.offer(guess_at(2), now: 101)
  expect bus.request(2, now: 101) == :replaced(guess_at(2))
  expect bus.start_next().origin is none and not bus.has_waiting()
}

test "a full queue turns a guess away, but never a real request" {
  var bus = small_bus()
  for line in [1, 2] { _ = bus.offer(guess_at(line), now: 0) }
  expect bus.offer(guess_at(3), now: 0) == :queue_full
  expect bus.request(3, now: 0) == :queued
  expect bus.take_waiting_guesses() == [guess_at(1), guess_at(2)]
}

test "a miss waits for the guess that's bringing its line, or else for the last to start" {
  var bus = small_bus()
  for site in [5, 6, 7] {
    expect bus.offer(Guess { line: 10 * site, site }, now: 0) == :queued
    if site < 7 { _ = bus.start_next() }
  }

  expect bus.guesser_ahead_of(50) == 5
  expect bus.guesser_ahead_of(each(60, 70, 80)) == 6
}
