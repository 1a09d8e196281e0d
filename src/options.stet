// The settings that a coordinator is started with.

import ./policy { Percent }

pub type Interval = Duration where it > 0s

// Sums that share a source, directly or through other sums, are a group, and each group has its own
// period. These options apply to all of them.
pub data Options {
  // How often the bands are adjusted. That takes about two messages for each source.
  period: Interval = 1m,
  // Stretches a group's period until its updates have cost as much as this many from each of its
  // sources would, so that it doesn't spend more on adjusting than on updates. At 0, none is
  // stretched.
  min_updates_per_source: u32 = 4,
  // How much of each band is taken to be shared out again. At 0, the end of a period shares out
  // only spare width.
  shrink_percent: Percent = 10,
  // How long to wait for an acknowledgment before sending a Resize again.
  retry: Interval = 5s,
}
