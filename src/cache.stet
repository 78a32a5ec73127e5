// A set-associative cache that evicts the least recently used line. It holds no data, only which
// lines are present and which of those are guesses that the program hasn't used. A guess is open
// until it has an outcome. Whenever a method closes one, it returns it, so that it can be counted.
import ./guesses { Guess }
import ./memory_map { Line, line_count }

pub type SetCount = Int
  where 1 <= it <= line_count and it.is_power_of_two(), "has to be a power of two, up to 262144"

pub type WayCount = Int where 1 <= it <= line_count

// An empty slot was used at 0, so it's filled before anything is evicted. `guessed_by` stays until
// the program uses the line, even after the guess has been counted as harmful.
data Slot {
  line: Line? = none,
  used_at: Int = 0,
  guessed_by: Size? = none,
  is_open: Bool = false,
  is_from_warm_up: Bool = false,
} where guessed_by is none or line is not none, not is_open or guessed_by is not none

pub type Cache {
  pub readonly sets: SetCount,
  pub readonly ways: WayCount,
  slots: List<Slot>,
  uses: Int = 0,
} where slots.size == sets * ways

// How many of a load's guesses since the warm-up are in the cache with no outcome yet.
pub spec fn Cache.open_guesses(self, site: Int) -> Int {
  @slots.count(slot => {
    slot.is_open and not slot.is_from_warm_up and slot.guessed_by is some(owner) and owner == site
  })
}

pub spec fn Cache.has_no_guesses(self) -> Bool {
  every slot in @slots { slot.guessed_by is none }
}

pub spec fn Cache.has_no_guess_by(self, site: Size) -> Bool {
  every slot in @slots { slot.guessed_by != site }
}

pub fn Cache.new(sets: SetCount, ways: WayCount) -> Cache {
  Cache { sets, ways, slots: List.filled(sets * ways, Slot {}) }
}

fn Cache.first_slot(self, line: Line) -> Size { (line & (@sets - 1)) * @ways }

inline fn Cache.find(self, line: Line) -> Size? {
  first = @first_slot(line)
  for at in first..first + @ways {
    if @slots[at].line == line { return at }
  }

  none
}

pub fn Cache.has(self, line: Line) -> Bool { @find(line) is not none }

// The load whose guess brought this line, if the program hasn't used it since.
pub fn Cache.guesser_of(self, line: Line) -> Size? { @slots[try @find(line)].guessed_by }

pub type Lookup = miss | hit | first_use(Guess)

// Looks a line up for a real request.
pub inline fn Cache.touch(edit self, line: Line) -> Lookup {
  at = @find(line) else return :miss
  @uses += 1
  @slots[at].used_at = @uses
  if @slots[at].guessed_by is none { return :hit }

  open = @take_guess(at)
  @slots[at].guessed_by = none
  if open is some(guess) { :first_use(guess) } else { :hit }
}

// Adds a line that isn't present, and returns the unused guess that it evicted, if any.
pub fn Cache.fill(
  edit self,
  line: Line,
  guessed_by: Size?,
  is_from_warm_up: Bool = false,
) -> Guess? {
  first = @first_slot(line)
  var oldest = first
  for at in first + 1..first + @ways {
    if @slots[at].used_at < @slots[oldest].used_at { oldest = at }
  }

  evicted = @take_guess(oldest)
  @uses += 1
  is_open = guessed_by is not none
  @slots[oldest] = Slot {
    line,
    used_at: @uses,
    guessed_by,
    is_open,
    is_from_warm_up: is_open and is_from_warm_up,
  }

  evicted
}

// Returns the open guess that has sat unused for longest in this line's set. Its own line stays.
pub fn Cache.take_oldest_guess(edit self, line: Line) -> Guess? {
  @take_guess(try @find_oldest(line, slot => slot.is_open))
}

// The load to charge for crowding this line out: the one whose guess `take_oldest_guess` would
// return, or else the one whose harmful guess has sat unused for longest in the set.
pub fn Cache.crowder_of(self, line: Line) -> Size? {
  open = @find_oldest(line, slot => slot.is_open)
  at = try (open else @find_oldest(line, slot => slot.guessed_by is not none))
  @slots[at].guessed_by
}

inline fn Cache.find_oldest(self, line: Line, is_wanted: fn(Slot) -> Bool) -> Size? {
  first = @first_slot(line)
  var oldest: Size? = none
  for at in first..first + @ways {
    if not is_wanted(@slots[at]) { continue }
    if oldest is some(older) and @slots[older].used_at < @slots[at].used_at { continue }
    oldest = at
  }

  oldest
}

pub fn Cache.take_all_guesses(edit self) -> List<Guess> {
  claim every site: Int {
    @open_guesses(site) == 0
      and result.count(guess => guess.counts_for(site)) == (old self).open_guesses(site)
  }

  claim if (old self).has_no_guesses() { self == old self }

  var taken = List<Guess>()
  for at in 0..@slots.size {
    invariant every site: Int {
      @open_guesses(site) + taken.count(guess => guess.counts_for(site))
        == (old self).open_guesses(site)
    }

    if @take_guess(at) is some(guess) { taken.push(guess) }
  }

  taken
}

pub fn Cache.end_warm_up(edit self) {
  for edit slot in @slots {
    if slot.is_open { slot.is_from_warm_up = true }
  }
}

inline fn Cache.take_guess(edit self, at: Size) -> Guess? {
  if not @slots[at].is_open { return none }
  site = try @slots[at].guessed_by
  line = try @slots[at].line
  @slots[at].is_open = false
  Guess { line, site, is_from_warm_up: @slots[at].is_from_warm_up }
}
