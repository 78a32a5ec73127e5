// Learns one load's pattern from the differences between its addresses, and follows it ahead. A
// pattern is a run of differences that has come twice in a row, and a stride is a run of one.
import ./memory_map { Line, RamAddress, line_of, line_size }

const max_period = 16

// A short stride takes many steps to cross a line, so this bounds the work for one load.
const max_steps_per_load = 8

// A streak this long has long since confirmed its pattern, so it's counted no further.
const max_streak = 1024

type Period = Int where 1 <= it <= max_period

// How far the pattern has been followed past the load's last address.
data Lookahead { address: Int = 0, steps: Int = 0, lines: Int = 0 }

pub type Predictor {
  last_address: RamAddress? = none,
  // Newest first. A difference is never 0, so the starting values match nothing.
  differences: [i32; max_period] = [0; max_period],
  // streaks[p - 1] is how many differences in a row have equaled the one p before them.
  streaks: [u32; max_period] = [0; max_period],
  period: Period? = none,
  ahead: Lookahead = Lookahead {},
}

// It hasn't followed its pattern past the load's last address.
pub spec fn Predictor.is_idle(self) -> Bool { @ahead.steps == 0 and @ahead.lines == 0 }

pub fn Predictor.new() -> Predictor { Predictor {} }

// Learns from the load's next address, and calls `guess` with each line that comes within `reach`
// lines of it for the first time.
pub inline fn Predictor.observe(edit self, address: RamAddress, reach: Int, guess: fn(Line)) {
  previous = replace(edit @last_address, address) else return
  if address == previous { return }

  was_expected = @learn(i32(address - previous))
  period = @period else return
  if was_expected and @ahead.steps > 0 {
    @ahead.steps -= 1
    @ahead.lines -= Int(line_of(address) != line_of(previous))
  } else {
    @ahead = Lookahead { address }
  }

  for _ in 0..max_steps_per_load {
    if @ahead.lines >= reach { break }
    from = @ahead.address
    phase = if period == 1 { 0 } else { @ahead.steps % period }  // A stride needs no division.
    @ahead.address += @differences[period - 1 - phase]
    @ahead.steps += 1
    if @ahead.address.floor_div(line_size) == from.floor_div(line_size) { continue }

    @ahead.lines += 1
    if RamAddress.of(@ahead.address) is some(in_ram) { guess(line_of(in_ram)) }
  }
}

// Returns whether the difference kept to the pattern. A pattern is kept until it's broken.
simd fn Predictor.learn(edit self, difference: i32) -> Bool {
  before = @differences
  var streaks = @streaks
  for at in 0..max_period {
    streaks[at] = if before[at] == difference { min(streaks[at], max_streak) + 1 } else { 0 }
  }

  @streaks = streaks
  @differences[1..].copy_from(before[..max_period - 1])
  @differences[0] = difference

  if @period is some(period) and @streaks[period - 1] > 0 { return true }
  @period = @best_period()
  false
}

// The longest streak wins, so 8, 8, 8, 100 is learned whole, and not as a stride that keeps
// breaking.
fn Predictor.best_period(self) -> Period? {
  var best: Period? = none, longest = 0
  for period in 1..=max_period {
    streak = @streaks[period - 1]
    if streak >= period and streak > longest { (best, longest) = (period, streak) }
  }

  best
}

// The differences that the load is expected to repeat, beginning with the next.
pub fn Predictor.pattern(self) -> List<i32> {
  period = @period else return []
  @differences[..period].reversed()
}
