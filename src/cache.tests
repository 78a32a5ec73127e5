fn issued(line: Line, site: Size) -> IssuedGuess { IssuedGuess { line, origin: Origin { site } } }

test "the least recently used line of the same set is evicted" {
  var cache = Cache(sets: 2, ways: 2)
  for line in [0, 1, 2] { _ = cache.fill(line, none) }
  expect cache.touch(0) == :hit
  _ = cache.fill(4, none)
  expect cache.has(0) and cache.has(1) and cache.has(4) and cache.touch(2) == :miss
}

test "an empty cache doesn't have line 0" { expect not Cache(sets: 1, ways: 1).has(0) }

test "a guess comes back once: when it's first used, or when it's evicted unused" {
  var cache = Cache(sets: 1, ways: 1)
  _ = cache.fill(5, Origin { site: 7 })
  expect cache.touch(5) == :first_use(issued(line: 5, site: 7))
  expect cache.touch(5) == :hit
  expect cache.fill(6, Origin { site: 8 }) is none
  expect cache.fill(9, none) == issued(line: 6, site: 8)
  expect cache.take_all_guesses().is_empty()
}

test "a set's guesses are taken oldest first, and their lines stay" {
  var cache = Cache(sets: 2, ways: 3)
  _ = cache.fill(1, Origin { site: 0 })
  _ = cache.fill(0, none)
  _ = cache.fill(2, Origin { site: 1 })
  _ = cache.fill(4, Origin { site: 2 })
  expect cache.take_oldest_guess(6) == issued(line: 2, site: 1)
  expect cache.take_oldest_guess(6) == issued(line: 4, site: 2)
  expect cache.take_oldest_guess(6) is none
  expect cache.touch(2) == :hit
  expect cache.take_all_guesses() == [issued(line: 1, site: 0)]
}

test "a harmful guess stays its load's until its line is used" {
  var cache = Cache(sets: 1, ways: 3)
  _ = cache.fill(1, Origin { site: 7 })
  _ = cache.fill(2, Origin { site: 8 })
  expect cache.crowder_of(9) == 7 and cache.take_oldest_guess(9)?.origin.site == 7
  expect cache.crowder_of(9) == 8 and cache.take_oldest_guess(9)?.origin.site == 8
  expect cache.crowder_of(9) == 7 and cache.guesser_of(1) == 7

  expect cache.touch(1) == :hit
  expect cache.crowder_of(9) == 8 and cache.guesser_of(1) is none
}
