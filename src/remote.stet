// What a coordinator knows of a source, apart from its link: what its updates cost, and when to
// repeat its Resize. None of it bears on whether an answer is right.

import ./link { Link }
import ./quotas { Weight }

pub data Remote {
  cost: u32 = 1,
  updates_this_period: Size = 0,
  send_at: MonotonicTime = MonotonicTime.distant_past(),
  // Whether an earlier run has reported since the source was last sent a Resize.
  is_prompted: Bool = false,
}

pub fn Remote.spent(self) -> Weight { i128(@cost) * @updates_this_period }

pub fn Remote.is_resize_due(self, link: Link, now: MonotonicTime) -> Bool {
  (@is_prompted or not link.is_settled()) and not link.is_replaced() and now >= @send_at
}

pub fn Remote.mark_sent(edit self, retry_at: MonotonicTime) {
  @send_at = retry_at
  @is_prompted = false
}

// The next Resize will be news to the source, so it needn't wait as a repeat does.
pub fn Remote.skip_wait(edit self) { @send_at = MonotonicTime.distant_past() }
