// A set-associative cache that evicts the least recently used line. It holds no data, only which
// lines are present and which of those are guesses that the program hasn't used. A guess is open
// until it has an outcome. Whenever a method closes one, it returns it, so that it can be counted.
import ./guesses { IssuedGuess, Origin }
import ./memory_map { Line, line_count }

pub type SetCount = Int
  where 1 <= it <= line_count and it.is_power_of_two(), "has to be a power of two, up to 262144"

pub type WayCount = Int where 1 <= it <= line_count

// Whether a slot's line is a guess that the program hasn't used.
type SlotGuess =
  | no_guess
  | open(Origin)
  | harmful(Size)  // It has had its outcome, but this load is still charged for what it does.

fn SlotGuess.guesser(self) -> Size? {
  match self {
    :no_guess => none
    :open(origin) => origin.site
    :harmful(site) => site
  }
}

// An empty slot was used at 0, so it's filled before anything is evicted.
data Slot { line: Line? = none, used_at: Int = 0, guess: SlotGuess = :no_guess }
  where guess is :no_guess or line is not none

fn Slot.open_guess(self) -> IssuedGuess? {
  :open(origin) = @guess else return none
  IssuedGuess { line: try @line, origin }
}

pub type Cache {
  pub readonly sets: SetCount,
  pub readonly ways: WayCount,
  slots: List<Slot>,
  uses: Int = 0,
} where slots.size == sets * ways

// How many of a load's guesses since the warm-up are in the cache with no outcome yet.
pub spec fn Cache.open_guesses(self, site: Int) -> Int {
  @slots.count(slot => slot.guess is :open(origin) and origin.counts_for(site))
}

pub spec fn Cache.has_no_guesses(self) -> Bool {
  every slot in @slots { slot.guess is :no_guess }
}

pub spec fn Cache.has_no_guess_by(self, site: Size) -> Bool {
  every slot in @slots {
    slot.guess != :harmful(site) and if slot.guess is :open(origin) { origin.site != site }
  }
}

pub fn Cache.new(sets: SetCount, ways: WayCount) -> Cache {
  Cache { sets, ways, slots: List.filled(sets * ways, Slot {}) }
}

fn Cache.first_slot(self, line: Line) -> Size { (line & (@sets - 1)) * @ways }

inline fn Cache.find(self, line: Line) -> Size? {
  first = @first_slot(line)
  for at in first..first + @ways {
    if @slots[at].line == line { return at }
  }

  none
}

pub fn Cache.has(self, line: Line) -> Bool { @find(line) is not none }

// The load whose guess brought this line, if the program hasn't used it since.
pub fn Cache.guesser_of(self, line: Line) -> Size? { @slots[try @find(line)].guess.guesser() }

pub type Lookup = miss | hit | first_use(IssuedGuess)

// Looks a line up for a real request.
pub inline fn Cache.touch(edit self, line: Line) -> Lookup {
  at = @find(line) else return :miss
  @uses += 1
  @slots[at].used_at = @uses
  if @slots[at].guess is :no_guess { return :hit }

  open = @slots[at].open_guess()
  @slots[at].guess = :no_guess
  if open is some(guess) { :first_use(guess) } else { :hit }
}

// Adds a line that isn't present, and returns the open guess that it evicted, if any.
pub fn Cache.fill(edit self, line: Line, origin: Origin?) -> IssuedGuess? {
  first = @first_slot(line)
  var oldest = first
  for at in first + 1..first + @ways {
    if @slots[at].used_at < @slots[oldest].used_at { oldest = at }
  }

  evicted = @slots[oldest].open_guess()
  @uses += 1
  guess: SlotGuess = if origin is some(issued) { :open(issued) } else { :no_guess }
  @slots[oldest] = Slot { line, used_at: @uses, guess }
  evicted
}

// Returns the open guess that has sat unused for longest in this line's set, which is now harmful.
// Its own line stays.
pub fn Cache.take_oldest_guess(edit self, line: Line) -> IssuedGuess? {
  claim every site: Int {
    (old self).open_guesses(site)
      == @open_guesses(site) + Int(result is some(guess) and guess.origin.counts_for(site))
  }

  at = try @find_oldest(line, slot => slot.guess is :open(_))
  harmful = try @slots[at].open_guess()
  @slots[at].guess = :harmful(harmful.origin.site)
  harmful
}

// The load to charge for crowding this line out: the one whose guess `take_oldest_guess` would
// return, or else the one whose harmful guess has sat unused for longest in the set.
pub fn Cache.crowder_of(self, line: Line) -> Size? {
  open = @find_oldest(line, slot => slot.guess is :open(_))
  at = try (open else @find_oldest(line, slot => slot.guess is :harmful(_)))
  @slots[at].guess.guesser()
}

inline fn Cache.find_oldest(self, line: Line, is_wanted: fn(Slot) -> Bool) -> Size? {
  first = @first_slot(line)
  var oldest: Size? = none
  for at in first..first + @ways {
    if not is_wanted(@slots[at]) { continue }
    if oldest is some(older) and @slots[older].used_at < @slots[at].used_at { continue }
    oldest = at
  }

  oldest
}

pub fn Cache.take_all_guesses(edit self) -> List<IssuedGuess> {
  claim every site: Int {
    @open_guesses(site) == 0
      and result.count(guess => guess.origin.counts_for(site)) == (old self).open_guesses(site)
  }

  claim if (old self).has_no_guesses() { self == old self }

  var taken = List<IssuedGuess>()
  for at in 0..@slots.size {
    invariant every site: Int {
      @open_guesses(site) + taken.count(guess => guess.origin.counts_for(site))
        == (old self).open_guesses(site)
    }

    taken.push(@slots[at].open_guess() else continue)
    @slots[at].guess = :no_guess
  }

  taken
}

pub fn Cache.end_warm_up(edit self) {
  for edit slot in @slots {
    if edit slot.guess is :open(origin) { origin.is_from_warm_up = true }
  }
}
