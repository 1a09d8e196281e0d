// The coordinator's half of the conversation with one source. It works out how much width that
// source may still be using, whichever messages are on their way.

import ./messages { Range, Report, Resize, Stamp, Width }

pub type Link {
  // Resizes with lower numbers were sent before the source was last retired.
  pub readonly first_number: Size,
  // The newest Resize, which the source may not have seen yet.
  pub readonly stamp: Stamp,
  pub readonly assigned: Width,
  // The widest band that the source may have. This is what counts against an allowance.
  pub readonly held: Width,
  pub readonly latest: Report?,
  // Whether the source has acknowledged this coordinator, and hasn't reported another's band since.
  // One that restarts forgets whom it obeyed, so an earlier coordinator can still give it a band.
  pub readonly is_confirmed: Bool,
}
  claim @assigned <= @held and @first_number <= @stamp.number
  claim if @is_confirmed { @latest is some(report) and report.width <= @held }
  claim if @latest?.acknowledges == @stamp { @is_confirmed and @held == @assigned }

  // No report acknowledges a Resize that this coordinator has yet to make.
  claim if @latest?.acknowledges is some(stamp) and stamp.started == @stamp.started {
    stamp.number <= @stamp.number
  }

// A report that answers no other coordinator, and can't be a reply to anything that this one sent.
pub data NotAssigned {}

// `stamp` has to be after that of any Resize that this coordinator has sent the source.
pub fn Link.new(stamp: Stamp) -> Link {
  claim result.held == 0 and result.band() is none

  Link {
    first_number: stamp.number,
    stamp,
    assigned: 0,
    held: 0,
    latest: none,
    is_confirmed: false,
  }
}

// Where the source last said that its value would stay.
pub fn Link.band(self) -> Range? {
  if @is_confirmed { @latest?.band() } else { none }
}

// Whether the source has acknowledged the newest Resize. One that restarts has to do so again.
pub fn Link.is_settled(self) -> Bool { @latest is some(report) and report.acknowledges == @stamp }

// Whether a report is of a band that this coordinator gave since the source last joined.
pub fn Link.is_obeyed_in(self, report: Report) -> Bool {
  report.acknowledges is some(stamp)
    and stamp.started == @stamp.started
    and stamp.number >= @first_number
}

// Whether a report is of a band that a later coordinator gave.
pub fn Link.is_replaced_in(self, report: Report) -> Bool {
  report.acknowledges is some(stamp) and stamp.started > @stamp.started
}

// Whether the source has gone over to a later coordinator, and so would ignore a Resize.
pub fn Link.is_replaced(self) -> Bool { @latest is some(report) and @is_replaced_in(report) }

// How many updates a report shows that the source has sent since the latest. Its number tells of
// those that were lost or overtaken too.
pub fn Link.updates_in(self, report: Report) -> Size {
  if @latest is some(latest) and latest.run() == report.run() and @is_obeyed_in(latest) {
    // A source is sent one Resize at a time, so at most one of those reports was an answer.
    answers = if report.acknowledges == latest.acknowledges { 0 } else { 1 }
    return max(report.stamp.number - latest.stamp.number - answers, 0)
  }

  // There's no telling when it got its band. Until then it reports every change, which says nothing
  // of its needs.
  if report.is_update and report.acknowledges is not none { 1 } else { 0 }
}

pub fn Link.resize(self, source: Str) -> Resize {
  Resize {
    source,
    source_started: @latest?.stamp.started,
    source_recovery: @latest?.recovery,
    stamp: @stamp,
    width: @assigned,
  }
}

// A wider band is held from the moment that it's offered, and a narrower one frees nothing yet.
pub fn Link.assign(edit self, width: Width) {
  claim @assigned == width and @held == max(old @held, width)
  claim @band() == (old self).band()
  claim is_reassigned(old self, self) and not @is_settled()

  @stamp = @stamp.next()
  @assigned = width
  @held = max(@held, width)
}

// Takes in a report, and returns false if it's no newer than one that came before.
pub fn Link.receive(edit self, report: Report) -> Bool fails NotAssigned {
  // Width is freed only by an acknowledgment of the newest Resize, and only down to its width.
  claim @held == old @held
    or (@held < old @held and report.acknowledges == @stamp and report.width == @held)
  claim if succeeds and result { @latest == report } else { self == old self }
  claim @stamp == old @stamp and @assigned == old @assigned

  if @latest is some(latest) and not report.is_after(latest) { return false }

  // Another coordinator's band is never relied on, but it shows that the last one here is stale.
  // The same goes for one from before the source was retired.
  is_foreign = report.acknowledges is not none and not @is_obeyed_in(report)
  if not is_foreign and not @could_have_caused(report) { fail NotAssigned {} }
  @latest = report
  if report.acknowledges == @stamp {
    @held = @assigned
    @is_confirmed = true
  } else if is_foreign {
    @is_confirmed = false
  }

  true
}

fn Link.could_have_caused(self, report: Report) -> Bool {
  if report.acknowledges == @stamp { return report.width == @assigned }
  if report.acknowledges is some(stamp) and stamp.is_after(@stamp) { return false }
  report.width <= @held
}

// The claims are written in terms of these definitions.

// The link has made one new Resize, and has given up none of what it held.
pub spec fn is_reassigned(was: Link, now: Link) -> Bool {
  now.stamp.started == was.stamp.started
    and now.stamp.number == was.stamp.number + 1
    and now.held == max(was.held, now.assigned)
    and now.latest == was.latest
    and now.is_confirmed == was.is_confirmed
}

// What a link becomes when it's given a report, since a claim can't call a method that edits.
pub fn after_report(link: Link, report: Report) -> Link {
  var changed = copy link
  _ = changed.receive(report) catch _ { false }
  changed
}
