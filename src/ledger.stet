// Counts what becomes of each load's guesses, and feeds the outcomes back to that load's throttle.
import ./guesses { Guess, IssuedGuess, Outcome, Outcomes }
import ./memory_map { Line }
import ./throttle { Reach, Throttle }
import ./trace { Trace }

// A dropped guess was never issued.
pub data Tally { issued: Int = 0, dropped: Int = 0, outcomes: Outcomes = Outcomes {} }

// Both lists have an item for each site.
pub type Ledger {
  pub readonly tallies: List<Tally>,
  pub readonly throttles: List<Throttle>,
  pub trace: Trace,
}

// How many of a load's guesses have been issued since the warm-up, and not yet given an outcome.
pub spec fn Ledger.open_guesses(self, site: Int) -> Int {
  tally = @tallies.get(site) else return 0
  outcomes = tally.outcomes
  tally.issued - (outcomes.timely + outcomes.late + outcomes.unused + outcomes.harmful)
}

pub fn Ledger.new(take throttles: List<Throttle>, take trace: Trace) -> Ledger {
  Ledger { tallies: List.filled(throttles.size, Tally {}), throttles, trace }
}

// Counts a load's read of this line of RAM, and returns how far it may guess ahead.
pub inline fn Ledger.count_read(edit self, site: Size, line: Line) -> Reach {
  if @throttles[site].count_read() is some(reach) { @trace.note(:reach_changed(reach), line, site) }
  @throttles[site].reach
}

pub fn Ledger.drop(edit self, guess: Guess) {
  @tallies[guess.site].dropped += 1
  @trace.note(:guess_dropped, guess.line, guess.site)
}

// Drops a guess because the queue is full, which is the only drop that its load's review hears of.
pub fn Ledger.overflow(edit self, guess: Guess) {
  @drop(guess)
  @throttles[guess.site].note_overflow()
}

pub fn Ledger.issue(edit self, guess: IssuedGuess) {
  @tallies[guess.origin.site].issued += 1
  @trace.note(:guess_issued, guess.line, guess.origin.site)
}

pub fn Ledger.settle(edit self, guess: IssuedGuess, outcome: Outcome) {
  // No load is credited or held back for another's guess.
  claim every other in 0..@throttles.size {
    other == guess.origin.site or @throttles[other] == (old @throttles)[other]
  }

  claim every other in 0..@tallies.size {
    other == guess.origin.site or @tallies[other] == (old @tallies)[other]
  }

  @count(guess, outcome)
  if @throttles[guess.origin.site].record(outcome) is some(reach) {
    @trace.note(:reach_changed(reach), guess.line, guess.origin.site)
  }
}

// Settles a guess that the program has asked for. If the line would have been a hit with no
// guessing, the guess only brought back what guesses had pushed out. That's left out of the review,
// or a load could earn its reach by mending its own harm.
pub fn Ledger.settle_used(edit self, guess: IssuedGuess, outcome: Outcome, is_plain_hit: Bool) {
  if is_plain_hit { @count(guess, outcome) } else { @settle(guess, outcome) }
}

// Settles a guess that's left when the run ends. That isn't its load's fault, so the reach stays.
pub fn Ledger.write_off(edit self, guess: IssuedGuess) {
  claim every site: Int {
    @open_guesses(site) == (old self).open_guesses(site) - Int(guess.origin.counts_for(site))
  }

  @count(guess, :unused)
}

pub fn Ledger.end_warm_up(edit self) {
  @tallies = List.filled(@tallies.size, Tally {})
  for edit throttle in @throttles { throttle.end_warm_up() }
}

fn Ledger.count(edit self, guess: IssuedGuess, outcome: Outcome) {
  if not guess.origin.is_from_warm_up { @tallies[guess.origin.site].outcomes.add(outcome) }
  @trace.note(:settled(outcome), guess.line, guess.origin.site)
}
