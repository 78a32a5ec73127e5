// A record of what the memory unit did, in order, for a stretch of the run.
import ./guesses { Outcome }
import ./memory_map { Line }

pub type Happening =
  | missed
  | crowded_out  // A miss that would have been a hit with no guessing.
  | real_started
  | guess_queued
  | guess_dropped
  | guess_issued
  | arrived
  | settled(Outcome)
  | reach_changed(Int)

pub fn Happening.description(self) -> Text {
  match self {
    :missed => "miss"
    :crowded_out => "miss, crowded out by guesses"
    :real_started => "real request starts"
    :guess_queued => "guess waits for the bus"
    :guess_dropped => "guess is dropped"
    :guess_issued => "guess is issued"
    :arrived => "line arrives"
    :settled(outcome) => "guess is {outcome.name}"
    :reach_changed(reach) => "reach becomes {reach}"
  }
}

pub data Event { cycle: Int, happening: Happening, line: Line, site: Size? }

pub type Trace {
  first_cycle: Int,
  room: Size,
  cycle: Int = 0,
  pub readonly events: List<Event> = [],
}

// Keeps the first `max_events` events from `first_cycle` on.
pub fn Trace.new(max_events: Size, first_cycle: Int = 0) -> Trace {
  Trace { first_cycle, room: max_events }
}

// Sets the cycle of the events that follow.
pub fn Trace.move_to(edit self, cycle: Int) { @cycle = cycle }

pub inline fn Trace.note(edit self, happening: Happening, line: Line, site: Size?) {
  if @room == 0 or @cycle < @first_cycle { return }
  @room -= 1
  @events.push(Event { cycle: @cycle, happening, line, site })
}
