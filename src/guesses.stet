// A guess, and what can become of it.
import ./memory_map { Line }

// A guess that hasn't been issued. `site` is the number of the load that made it. The program's
// loads and stores are its sites, and are numbered from 0.
pub data Guess { line: Line, site: Size }

// Where an issued guess came from. Its line carries this over the bus and into the cache for as
// long as the guess is open, which is until it has an outcome. A guess that was issued in the
// warm-up still gets an outcome, but that's left out of the counts.
pub data Origin { site: Size, is_from_warm_up: Bool = false }

pub spec fn Origin.counts_for(self, site: Int) -> Bool { @site == site and not @is_from_warm_up }

// An open guess that the bus or the cache has given up, to be given its outcome.
pub data IssuedGuess { line: Line, origin: Origin }

pub type Outcome =
  | timely   // It had arrived when the program asked for its line.
  | late     // It was still on its way then.
  | unused   // It was evicted, or the program ended, before anything asked for it.
  | harmful  // It sat unused in a set while the program missed a line that it had crowded out.

pub data Outcomes { timely: Int = 0, late: Int = 0, unused: Int = 0, harmful: Int = 0 }

pub fn Outcomes.add(edit self, outcome: Outcome) {
  match outcome {
    :timely => @timely += 1
    :late => @late += 1
    :unused => @unused += 1
    :harmful => @harmful += 1
  }
}

pub fn Outcomes.total(self) -> Int { @timely + @late + @unused + @harmful }
