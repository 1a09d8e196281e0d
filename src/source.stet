// The side that runs next to a value, and decides which of its changes are worth sending.

import ./messages { Range, Report, Resize, Stamp }

pub type Source {
  pub readonly value: Int,
  // Send this when the source starts, and again whenever a report may have been lost.
  pub readonly latest_report: Report,
}
  // The value is always within the band that was last reported.
  claim @latest_report.band().has(@value)

// Why a source refused a Resize. One that's superseded has to start again, later than the `started`
// that the coordinator has heard.
pub type SourceError = meant_for(source: Text) | superseded(started: Moment)

SourceError is Shown {
  fn text(self) -> Text {
    match self {
      :meant_for(source) => "this resize is meant for the source {source}"
      :superseded(_) => "the coordinator has heard from a source with this name that started later"
    }
  }
}

// `started` has to be later each time that a source with this name starts. Its band has no width
// until the coordinator gives it some.
pub fn Source.new(name: Str, value: Int, started: Moment) -> Source {
  claim result.value == value and result.band().width() == 0

  stamp = Stamp { started, number: 0 }
  Source {
    value,
    latest_report: Report {
      source: name,
      stamp,
      acknowledges: none,
      value,
      width: 0,
      is_update: false,
    },
  }
}

pub fn Source.band(self) -> Range { @latest_report.band() }

// Takes a new reading, and returns a report to send if it's outside the band.
pub fn Source.observe(edit self, value: Int) -> Report? {
  claim @value == value

  // It's silent exactly when the value is within the band, which then stays where it is.
  claim (result is none) == ((old self).band().low <= value <= (old self).band().high)
  claim @latest_report == (result else old @latest_report)
  claim @latest_report.width == old @latest_report.width

  @value = value
  if @latest_report.band().has(value) { return none }
  @latest_report.stamp = @latest_report.stamp.next()
  @latest_report.value = value
  @latest_report.is_update = true
  @latest_report
}

// Obeys a Resize, unless it's out of date, and returns the report to send back. It answers one
// that's out of date too, since the coordinator repeats itself when an answer is lost.
pub fn Source.receive(edit self, resize: Resize) -> Report fails SourceError {
  claim @value == old @value
  claim if succeeds { result == @latest_report } else { self == old self }

  // It's superseded exactly when the Resize is for a later run of it, and learns when that started.
  spec was = old @latest_report
  claim if resize.source == was.source
      and resize.source_started is some(heard)
      and heard > was.stamp.started {
    fails :superseded(told) and told == heard
  } else {
    never fails :superseded(_)
  }

  if resize.source != @latest_report.source { fail :meant_for(resize.source) }
  if resize.source_started is some(started) and started > @latest_report.stamp.started {
    fail :superseded(started)
  }

  if is_new_to(resize, @latest_report) {
    @latest_report = Report {
      source: resize.source,
      stamp: @latest_report.stamp.next(),
      acknowledges: resize.stamp,
      value: @value,
      width: resize.width,
      is_update: false,
    }
  }

  @latest_report
}

fn is_new_to(resize: Resize, latest: Report) -> Bool {
  if resize.source_started != latest.stamp.started { return false }
  obeyed = latest.acknowledges else return true
  resize.stamp.is_after(obeyed)
}
