// What sources and coordinators say to each other. Each message carries the whole state that it's
// about, so the newest one makes up for any that were lost.

import bytes { Bytes }
import json { Json }

// The distance from the low end of a range to its high end.
pub type Width = Int where it >= 0

// Both ends are included. They're wider than an Int so that no band or sum can overflow.
pub data Range { low: i128, high: i128 }

pub fn Range.has(self, value: i128) -> Bool {
  claim result == (@low <= value and value <= @high)

  @low <= value <= @high
}

pub fn Range.width(self) -> i128 {
  claim result == @high - @low

  @high - @low
}

// Puts one sender's messages in order, so long as each of its restarts is later than the last.
pub data Stamp { started: Moment, number: Size }

pub fn Stamp.is_after(self, other: Stamp) -> Bool {
  @started > other.started or (@started == other.started and @number > other.number)
}

pub fn Stamp.next(self) -> Stamp { Stamp { started: @started, number: @number + 1 } }

// Puts a source after a run that superseded it, whose `started` it has taken on.
pub data Recovery {
  // One more than that run's count, which is 0 if it had no recovery.
  count: Size,
  // What the source's own clock said when it started. A source saves nothing, so two of its starts
  // may recover from the same run, and only this tells them apart.
  clock: Moment,
}

// A run of a source lasts until it restarts or recovers. No two are equal unless its clock repeats.
pub data Run { started: Moment, recovery: Recovery? }

// The `started` that its source was made with.
pub fn Run.clock(self) -> Moment { @recovery?.clock else @started }

pub fn Run.is_after(self, other: Run) -> Bool {
  if @started != other.started { return @started > other.started }
  ours = @recovery else return false
  theirs = other.recovery else return true
  (ours.count, ours.clock) > (theirs.count, theirs.clock)
}

// Goes from a source to the coordinator, and says which band the source is now keeping to.
pub data Report is Json, Bytes {
  source: Text,
  stamp: Stamp,
  // The stamp of the last Resize that the source obeyed.
  acknowledges: Stamp?,
  value: Int,
  width: Width,
  // Whether it was sent because the value left its band. A wider band saves only these.
  is_update: Bool,
  recovery: Recovery? = none,
}

pub fn Report.run(self) -> Run { Run { started: @stamp.started, recovery: @recovery } }

// Whether it's from a later run of its source, or from later in the same one.
pub fn Report.is_after(self, other: Report) -> Bool {
  @run().is_after(other.run()) or (@run() == other.run() and @stamp.number > other.stamp.number)
}

// An odd width has its extra unit above the value.
pub fn Report.band(self) -> Range {
  claim result.low <= @value <= result.high and result.high - result.low == @width

  // Each end comes from the value. Finding `high` from `low` made Stet's prover fail now and then.
  below = @width / 2
  above = @width - below
  Range { low: i128(@value) - i128(below), high: i128(@value) + i128(above) }
}

// Goes from the coordinator to a source, and gives it a new width.
pub data Resize is Json, Bytes {
  source: Text,
  // Which run of the source this is for, or none if the coordinator hasn't heard from any. Without
  // it, a late copy could give a restarted source width that has since gone to another.
  source_started: Moment?,
  stamp: Stamp,
  width: Width,
  source_recovery: Recovery? = none,
}

// The run that it's for.
pub fn Resize.run(self) -> Run? {
  Run { started: try @source_started, recovery: @source_recovery }
}
