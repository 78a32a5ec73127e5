// Adapts one load's reach, which is how many lines it may guess ahead, to how its guesses turn out.
import ./guesses { Outcome, Outcomes }
import ./memory_map { line_count }

pub type Reach = Int where 0 <= it <= line_count

const starting_reach = 2
const outcomes_per_review = 16

// A pause is counted in the load's reads of RAM, and doubles each time until its guesses do well.
const shortest_pause = 256
const longest_pause = 16_384

type Verdict = back_off | hold | reach_further

fn review(recent: Outcomes, has_overflowed: Bool, reach: Reach) -> Verdict {
  useful = recent.timely + recent.late
  if recent.harmful >= 4 or useful < 8 { return :back_off }

  // Backing off from a reach of 1 would pause the load, which drops alone never do.
  if has_overflowed {
    return if reach > 1 { :back_off } else { :hold }
  }

  if useful >= 12 and recent.late > recent.harmful { :reach_further } else { :hold }
}

pub type Throttle {
  pub readonly limit: Reach,  // This load's, whether that's from --reach or --reach-for.
  pub readonly is_fixed: Bool,
  pub readonly reach: Reach,
  pub readonly back_offs: Int = 0,
  recent: Outcomes = Outcomes {},  // Since the last review.
  has_overflowed: Bool = false,    // Likewise.
  to_skip: Size = 0,
  pause_left: Size = 0,
  next_pause: Size = shortest_pause,
}
  claim @reach <= @limit
  claim if @is_fixed { @reach == @limit }

  // A load that has stopped guessing is always due to try again, unless its limit is 0.
  claim (@pause_left > 0) == (@reach == 0 and @limit > 0)
  claim 256 <= @next_pause <= 16_384 and @pause_left <= 16_384

  // A review is never more than 16 outcomes away, after skipping at most the reach's worth.
  claim @recent.timely >= 0 and @recent.late >= 0 and @recent.unused >= 0 and @recent.harmful >= 0
  claim size_of(@recent) < 16 and @to_skip <= @reach

spec fn size_of(outcomes: Outcomes) -> Int {
  outcomes.timely + outcomes.late + outcomes.unused + outcomes.harmful
}

// README's rule for the review that `last` completes.
spec fn reviewed_reach(before: Throttle, last: Outcome) -> Int {
  harmful = before.recent.harmful + Int(last is :harmful)
  late = before.recent.late + Int(last is :late)
  used = late + before.recent.timely + Int(last is :timely)
  if harmful >= 4 or used < 8 { return before.reach / 2 }
  if before.has_overflowed { return max(before.reach / 2, 1) }
  if used >= 12 and late > harmful { min(2 * before.reach, before.limit) } else { before.reach }
}

// A fixed throttle stays at its limit, whatever happens.
pub fn Throttle.new(limit: Reach, is_fixed: Bool) -> Throttle {
  reach = if is_fixed { limit } else { min(starting_reach, limit) }
  Throttle { limit, is_fixed, reach }
}

// Counts one read of RAM. A paused load gets no outcomes, so only time can start it again.
// Returns the new reach, if it has changed.
pub fn Throttle.count_read(edit self) -> Reach? {
  claim @pause_left == max(old @pause_left - 1, 0)
  claim @reach == if old @pause_left == 1 { 1 } else { old @reach }

  if @pause_left == 0 { return none }
  @pause_left -= 1
  if @pause_left > 0 { return none }
  @reach = 1
  @reach
}

// Notes that a guess was dropped because the queue was full. That isn't an outcome, and only
// matters at the next review.
pub fn Throttle.note_overflow(edit self) {
  claim @has_overflowed == (old @has_overflowed or old @to_skip == 0)
  claim self == Throttle { ..old self, has_overflowed: @has_overflowed }

  if @to_skip == 0 { @has_overflowed = true }
}

// Returns the new reach, if it has changed.
pub fn Throttle.record(edit self, outcome: Outcome) -> Reach? {
  // A load that has overflowed never reaches further, and drops alone never pause a load.
  claim if old @has_overflowed { @reach <= old @reach }
  claim if old @reach > 0 and @reach == 0 {
    old @recent.harmful + Int(outcome is :harmful) >= 4
      or old (@recent.timely + @recent.late) + Int(outcome is :timely | :late) < 8
  }

  // The reach changes only at a review, and then by the rule.
  spec is_counted = old (not @is_fixed and @reach > 0 and @to_skip == 0)
  spec is_last = size_of(old @recent) == 15
  claim @reach
    == if is_counted and is_last { reviewed_reach(old self, outcome) } else { old @reach }
  claim @back_offs == old @back_offs + Int(@reach < old @reach)
  claim @has_overflowed == (old @has_overflowed and not (is_counted and is_last))
  claim if is_counted and is_last { size_of(@recent) == 0 }
  claim if is_counted and not is_last {
    size_of(@recent) == size_of(old @recent) + 1
      and @recent.timely == old @recent.timely + Int(outcome is :timely)
      and @recent.late == old @recent.late + Int(outcome is :late)
      and @recent.harmful == old @recent.harmful + Int(outcome is :harmful)
  }

  if @is_fixed or @reach == 0 { return none }
  if @to_skip > 0 {
    @to_skip -= 1
    return none
  }

  @recent.add(outcome)
  if @recent.total() < outcomes_per_review { return none }

  before = @reach
  verdict = review(@recent, @has_overflowed, @reach)
  @recent = Outcomes {}
  @has_overflowed = false
  match verdict {
    :back_off => @back_off()
    :hold => @next_pause = shortest_pause
    :reach_further => @reach_further()
  }

  if @reach == before { none } else { @reach }
}

pub fn Throttle.end_warm_up(edit self) { @back_offs = 0 }

// The next few guesses had too little head start to show whether the new reach is enough. If their
// outcomes counted, the reach would double once too often.
fn Throttle.reach_further(edit self) {
  require @reach > 0
  proved require not @is_fixed

  further = min(2 * @reach, @limit)
  if further > @reach { @to_skip = further }
  @reach = further
  @next_pause = shortest_pause
}

fn Throttle.back_off(edit self) {
  require @reach > 0
  proved require not @is_fixed and @to_skip == 0

  @back_offs += 1
  @reach /= 2
  if @reach > 0 { return }
  @pause_left = @next_pause
  @next_pause = min(2 * @next_pause, longest_pause)
}

// Whatever a load's past, it can't go on doing nothing but harm: a long enough row of harmful
// outcomes stops its guessing. This is only here to be proved.
pub fn harm_stops_guessing(start: Throttle) -> Bool {
  require not start.is_fixed

  claim terminates
  claim result

  var throttle = start
  while throttle.reach > 0 {
    decreases (
      Int(size_of(throttle.recent) > throttle.recent.harmful),
      throttle.reach,
      throttle.to_skip + 16 - size_of(throttle.recent),
    )

    _ = throttle.record(:harmful)
  }

  throttle.pause_left > 0 or throttle.limit == 0
}
