// The side that runs next to a value, and decides which of its changes are worth sending.

import ./messages { Range, Recovery, Report, Resize, Run, Stamp }

pub type Source {
  pub readonly value: Int,
  // Send this when the source starts, and again whenever a report may have been lost.
  pub readonly latest_report: Report,
}
  // The value is always within the band that was last reported.
  claim @latest_report.band().has(@value)

// Why a source refused a Resize. One that's superseded is told the `started` that the coordinator
// has heard, and has to `recover`.
pub type SourceError = meant_for(source: Text) | superseded(started: Moment)

SourceError is Shown {
  fn text(self) -> Text {
    match self {
      :meant_for(source) => "this resize is meant for the source {source}"
      :superseded(_) => "the coordinator has heard from a source with this name that started later"
    }
  }
}

// `started` has to be different each time that a source with this name starts, and should be later.
// Its band has no width until the coordinator gives it some.
pub fn Source.new(name: Str, value: Int, started: Moment) -> Source {
  claim result.value == value and result.band().width() == 0

  stamp = Stamp { started, number: 0 }
  Source {
    value,
    latest_report: Report {
      source: name,
      stamp,
      acknowledges: none,
      value,
      width: 0,
      is_update: false,
    },
  }
}

pub fn Source.band(self) -> Range { @latest_report.band() }

// Takes a new reading, and returns a report to send if it's outside the band.
pub fn Source.observe(edit self, value: Int) -> Report? {
  claim @value == value

  // It's silent exactly when the value is within the band, which then stays where it is.
  claim (result is none) == ((old self).band().low <= value <= (old self).band().high)
  claim @latest_report == (result else old @latest_report)
  claim @latest_report.width == old @latest_report.width

  @value = value
  if @latest_report.band().has(value) { return none }
  @latest_report.stamp = @latest_report.stamp.next()
  @latest_report.value = value
  @latest_report.is_update = true
  @latest_report
}

// Obeys a Resize, unless it's out of date, and returns the report to send back. It answers one
// that's out of date too, since the coordinator repeats itself when an answer is lost.
pub fn Source.receive(edit self, resize: Resize) -> Report fails SourceError {
  claim @value == old @value
  claim if succeeds { result == @latest_report } else { self == old self }

  // It's superseded exactly when the Resize is for a later run of it, and learns when that started.
  spec was = old @latest_report
  claim if resize.source == was.source
      and resize.run() is some(heard)
      and heard.is_after(was.run()) {
    fails :superseded(told) and told == heard.started
  } else {
    never fails :superseded(_)
  }

  if resize.source != @latest_report.source { fail :meant_for(resize.source) }
  if superseding_run(resize, @latest_report) is some(heard) { fail :superseded(heard.started) }

  if is_new_to(resize, @latest_report) {
    @latest_report = Report {
      ..@latest_report,
      stamp: @latest_report.stamp.next(),
      acknowledges: resize.stamp,
      value: @value,
      width: resize.width,
      is_update: false,
    }
  }

  @latest_report
}

// Starts again, just after the run that a Resize is for, and returns the report to send. Its band
// has no width until the coordinator answers. A Resize that doesn't supersede it changes nothing.
pub fn Source.recover(edit self, resize: Resize) -> Report {
  claim @value == old @value and result == @latest_report

  // It keeps its own clock, so it can't become a run that another start of this source has been.
  spec was = old @latest_report
  claim result.run().clock() == was.run().clock()
  claim result == was or result.run().is_after(was.run())

  // That Resize no longer supersedes it.
  claim superseding_run(resize, result) is none or resize.source_recovery?.count == Size.largest()

  heard = superseding_run(resize, @latest_report) else return @latest_report

  // Only a forged Resize could have the largest count, and no run can come after that.
  count = Size.of((heard.recovery?.count else 0) + 1) else return @latest_report
  recovery = Recovery { count, clock: @latest_report.run().clock() }
  self = Source.new(resize.source, @value, heard.started)
  @latest_report.recovery = recovery
  @latest_report
}

fn superseding_run(resize: Resize, latest: Report) -> Run? {
  heard = try resize.run()
  if resize.source == latest.source and heard.is_after(latest.run()) { heard } else { none }
}

fn is_new_to(resize: Resize, latest: Report) -> Bool {
  if resize.run() != latest.run() { return false }
  obeyed = latest.acknowledges else return true
  resize.stamp.is_after(obeyed)
}
