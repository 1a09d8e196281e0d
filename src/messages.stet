// What sources and coordinators say to each other. Each message carries the whole state that it's
// about, so the newest one makes up for any that were lost.

import bytes { Bytes }
import json { Json }

// The distance from the low end of a range to its high end.
pub type Width = Int where it >= 0

// Both ends are included. They're wider than an Int so that no band or sum can overflow.
pub data Range { low: i128, high: i128 }

pub fn Range.has(self, value: i128) -> Bool {
  claim result == (@low <= value and value <= @high)

  @low <= value <= @high
}

pub fn Range.width(self) -> i128 {
  claim result == @high - @low

  @high - @low
}

// Puts one sender's messages in order, even across its restarts.
pub data Stamp { started: Moment, number: Size }

pub fn Stamp.is_after(self, other: Stamp) -> Bool {
  @started > other.started or (@started == other.started and @number > other.number)
}

pub fn Stamp.next(self) -> Stamp { Stamp { started: @started, number: @number + 1 } }

// Goes from a source to the coordinator, and says which band the source is now keeping to.
pub data Report is Json, Bytes {
  source: Text,
  stamp: Stamp,
  // The stamp of the last Resize that the source obeyed.
  acknowledges: Stamp?,
  value: Int,
  width: Width,
  // Whether it was sent because the value left its band. A wider band saves only these.
  is_update: Bool,
}

// An odd width has its extra unit above the value.
pub fn Report.band(self) -> Range {
  claim result.low <= @value <= result.high and result.high - result.low == @width

  // Each end comes from the value. Finding `high` from `low` made Stet's prover fail now and then.
  below = @width / 2
  above = @width - below
  Range { low: i128(@value) - i128(below), high: i128(@value) + i128(above) }
}

// Goes from the coordinator to a source, and gives it a new width.
pub data Resize is Json, Bytes {
  source: Text,
  // Which run of the source this is for, or none if the coordinator hasn't heard from any. Without
  // it, a late copy could give a restarted source width that has since gone to another.
  source_started: Moment?,
  stamp: Stamp,
  width: Width,
}
