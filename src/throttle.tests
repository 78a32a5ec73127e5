// The outcomes, whether the load has overflowed, and its reach.
test review {
  Outcomes { timely: 16 }, false, 2                      => :hold
  Outcomes { timely: 15, late: 1 }, false, 2             => :reach_further
  Outcomes { late: 12, unused: 4 }, false, 2             => :reach_further
  Outcomes { late: 11, unused: 5 }, false, 2             => :hold
  Outcomes { timely: 10, late: 3, harmful: 3 }, false, 2 => :hold
  Outcomes { late: 12, harmful: 4 }, false, 2            => :back_off
  Outcomes { timely: 8, unused: 8 }, false, 2            => :hold
  Outcomes { timely: 7, unused: 9 }, false, 2            => :back_off
  Outcomes { late: 16 }, true, 2                         => :back_off
  Outcomes { timely: 16 }, true, 2                       => :back_off
  Outcomes { late: 16 }, true, 1                         => :hold
  Outcomes { late: 12, harmful: 4 }, true, 1             => :back_off
}

// Records one review's worth of an outcome, and returns the new reach.
fn Throttle.after(edit self, outcome: Outcome) -> Int {
  for _ in 0..@to_skip + 16 { _ = @record(outcome) }
  @reach
}

fn Throttle.reads_until_resumed(edit self) -> Int {
  var reads = 0
  while @reach == 0 {
    _ = @count_read()
    reads += 1
  }

  reads
}

test "late guesses double the reach up to its limit, and harmful ones halve it" {
  var throttle = Throttle(limit: 12, is_fixed: false)
  for reach in [4, 8, 12, 12] { expect throttle.after(:late) == reach }
  for reach in [6, 3, 1, 0, 0] { expect throttle.after(:harmful) == reach }
  expect throttle.back_offs == 4
}

test "a paused load tries again, less often each time, until it does well" {
  var throttle = Throttle(limit: 1, is_fixed: false)
  for pause in [256, 512, 1024, 2048, 4096, 8192, 16_384, 16_384] {
    expect throttle.after(:unused) == 0
    expect throttle.reads_until_resumed() == pause
  }

  expect throttle.after(:timely) == 1
  expect throttle.after(:harmful) == 0
  expect throttle.reads_until_resumed() == 256
}

test "a review that reaches further also shortens the next pause" {
  var throttle = Throttle(limit: 1, is_fixed: false)
  expect throttle.after(:harmful) == 0 and throttle.reads_until_resumed() == 256
  expect throttle.after(:late) == 1
  expect throttle.after(:harmful) == 0 and throttle.reads_until_resumed() == 256
}

test "a fixed reach never changes" {
  var throttle = Throttle(limit: 5, is_fixed: true)
  expect throttle.after(each(Outcome.all)) == 5
}

test "the outcomes just after the reach grows aren't held against it" {
  var throttle = Throttle(limit: 16, is_fixed: false)
  for _ in 0..16 + 4 { _ = throttle.record(:late) }
  for _ in 0..16 { _ = throttle.record(:timely) }
  expect throttle.reach == 4
}

test "an overflow halves the reach at the next review only, and never below 1" {
  var throttle = Throttle(limit: 4, is_fixed: false)
  expect throttle.after(:late) == 4 and throttle.after(:timely) == 4
  for reach in [2, 1, 1] {
    throttle.note_overflow()
    expect throttle.after(:late) == reach
  }

  expect throttle.back_offs == 2 and throttle.after(:late) == 2
}

test "an overflow doesn't count until the outcomes after a rise have been left out" {
  (outcomes_since_rise, reach) = each((0, 8), (3, 8), (4, 2))
  var throttle = Throttle(limit: 16, is_fixed: false)
  for _ in 0..16 + outcomes_since_rise { _ = throttle.record(:late) }
  throttle.note_overflow()
  expect throttle.after(:late) == reach
}

test "an overflow adds nothing to a back-off, and doesn't make the next pause longer" {
  var throttle = Throttle(limit: 2, is_fixed: false)
  for reach in [1, 0] {
    throttle.note_overflow()
    expect throttle.after(:harmful) == reach
  }

  expect throttle.back_offs == 2 and throttle.reads_until_resumed() == 256
  throttle.note_overflow()
  expect throttle.after(:timely) == 1
  expect throttle.after(:harmful) == 0 and throttle.reads_until_resumed() == 256
}
