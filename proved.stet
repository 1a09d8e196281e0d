// This file is only here for its proofs, and the package's users can't import it.
//
// It joins real Sources to a real Coordinator, through the calls that a user makes, by the worst
// network there could be: any message that was ever sent may arrive anywhere, at any time, any
// number of times, or never. Other coordinators, earlier or later, may send whatever they like. The
// sums may change at any time, and a source that's retired runs on. A source's clock may be set
// back, but never gives the same time twice. A Deployment's methods are all that can happen, so its
// claims hold after any history.

import ./src/coordinator { Coordinator, fresh_stamp_of, link_to }
import ./src/link { Link }
import ./src/messages { Range, Report, Resize, Run, Stamp, Width }
import ./src/options { Options }
import ./src/roster { Sum }
import ./src/source { Source }

// What each source's clock said at its earlier starts, and whether any clock has been set back.
data Clocks { past: List<(Text, Moment)> = [], is_any_set_back: Bool = false }

pub type Deployment {
  started: Moment,
  coordinator: Coordinator,
  sources: Map<Text, Source>,
  // Every message that was ever sent, and the reports that have been passed to the coordinator.
  reports: List<Report>,
  resizes: List<Resize> = [],
  delivered: List<Report> = [],
  clocks: Clocks = Clocks {},
  has_rivals: Bool = false,
  has_changed: Bool = false,
  // The sources that have obeyed a Resize that was sent since they last joined.
  enrolled: ProofOnly<List<Text>> = proof_only([]),
}
  claim every sum in @coordinator.sums {
    every name in sum.sources { @sources.has(name) }
  }

  // Only a change can put a sum out of force.
  claim @has_changed or every sum in @coordinator.sums { @coordinator.is_in_force(sum) }

  // Why the protocol works: what stays true between the sources, their links and their messages.
  claim fresh_stamp_of(@coordinator).started == @started
  claim every name: Text {
    if link_to(@coordinator, name) is some(link) {
      @sources.has(name)
        and link.stamp.started == @started
        and link.stamp.number <= fresh_stamp_of(@coordinator).number
        and (link.stamp != fresh_stamp_of(@coordinator) or link.assigned == 0)
        and (@has_changed or link.first_number == 0)
    }
  }
  claim every name, source in @sources {
    source.latest_report.source == name
      and is_stale(source.latest_report.acknowledges, fresh_stamp_of(@coordinator))
      and (if source.latest_report.acknowledges is none { source.latest_report.width == 0 })
      and (@has_rivals or not obeys_rival(source.latest_report, @started))
  }
  claim every name, source in @sources {
    if link_to(@coordinator, name) is some(link) {
      is_covered(source.latest_report, link)
        and (if link.latest is some(heard) { is_in_past(heard, source.latest_report, @clocks) })
    }
  }
  claim every report in @reports {
    was_sent(report, @sources, @clocks)
      and is_stale(report.acknowledges, fresh_stamp_of(@coordinator))
  }
  claim every report in @delivered { was_sent(report, @sources, @clocks) }
  claim every resize in @resizes {
    if resize.stamp.started == @started {
      is_stale(resize.stamp, fresh_stamp_of(@coordinator))
        and @sources.get(resize.source) is some(source)
        and if resize.run() is some(run) { has_begun(run, source.latest_report, @clocks) }
    }
  }
  claim every resize in @resizes {
    if resize.stamp.started == @started
        and @sources.get(resize.source) is some(source)
        and link_to(@coordinator, resize.source) is some(link) {
      if is_lapsed(resize.stamp, link) {
        is_ignored(resize, source.latest_report) or not @enrolled.has(resize.source)
      } else {
        is_harmless(resize, source.latest_report, link)
      }
    }
  }
  claim @has_rivals or every resize in @resizes { resize.stamp.started == @started }

  // A source that returns may have an old band, and reports that went unheard. That's behind it
  // once it's enrolled, and until then no report can get it a band in any answer.
  claim every name, source in @sources {
    if link_to(@coordinator, name) is some(link) {
      if @enrolled.has(name) {
        not is_lapsed(source.latest_report.acknowledges, link)
          and if @delivered.has(source.latest_report) {
            link.latest == source.latest_report or is_superseded(source.latest_report, link)
          }
      } else {
        not link.is_confirmed and not link.is_obeyed_in(source.latest_report)
      }
    }
  }
  claim every report in @reports {
    if link_to(@coordinator, report.source) is some(link) and link.is_obeyed_in(report) {
      @enrolled.has(report.source) and has_heard_of(link, report.run())
    }
  }

  // A run that has ended may come after the live one. If it had a band, then the link had heard of
  // it first and so has given the live one none. So its late acknowledgment can safely free width.
  claim every report in @reports {
    if @sources.get(report.source) is some(source)
        and link_to(@coordinator, report.source) is some(link)
        and link.is_obeyed_in(report)
        and report.run().is_after(source.latest_report.run()) {
      not link.is_obeyed_in(source.latest_report)
        and every resize in @resizes { not is_offered(resize, source.latest_report, link) }
    }
  }

// A source that starts later, or with another value, is one that restarts before it's heard from.
pub fn Deployment.new(
  sums: [Sum],
  options: Options,
  started: Moment,
  sources_started: Moment,
) -> Deployment {
  claim if succeeds { result.coordinator.sums == sums }

  coordinator = Coordinator.new(sums, started, options)
  var sources = Map<Text, Source>()
  for at, sum in sums {
    invariant every name, source in sources { source == Source.new(name, 0, sources_started) }
    invariant every done in sums[..at] {
      every name in done.sources { sources.has(name) }
    }

    invariant every name, _ in sources { link_to(coordinator, name) is not none }

    for name in sum.sources {
      invariant every each, source in sources { source == Source.new(each, 0, sources_started) }
      invariant every done in sums[..at] {
        every each in done.sources { sources.has(each) }
      }

      invariant every each, _ in sources { link_to(coordinator, each) is not none }

      sources[name] = Source.new(name, 0, sources_started)
    }
  }

  Deployment { started, coordinator, sources, reports: [] }
}

// A source may run for any time before it's first listed.
pub fn Deployment.start_source(edit self, name: Str, value: Int, started: Moment) {
  if not @sources.has(name) { @sources[name] = Source.new(name, value, started) }
}

pub fn Deployment.set_sums(edit self, sums: [Sum]) {
  proved require every sum in sums {
    every name in sum.sources { @sources.has(name) }
  }

  spec before = @coordinator
  @coordinator.set_sums(sums)
  @has_changed = true
  @enrolled = proof_only(@enrolled.filter(name => link_to(before, name) is not none))
  prove every name: Text {
    @enrolled.has(name) == ((old @enrolled).has(name) and link_to(before, name) is not none)
  }
}

pub fn Deployment.observe(edit self, name: Str, value: Int) {
  edit source = @sources.get(name) else return
  if source.observe(value) is some(report) { @reports.push(report) }
}

pub fn Deployment.restart_source(edit self, name: Str, value: Int, started: Moment) {
  edit source = @sources.get(name) else return
  ended = source.latest_report.run()
  fresh = Source.new(name, value, started)
  if started == ended.clock() or @clocks.past.has((fresh.latest_report.source, started)) { return }
  @clocks.past.push((fresh.latest_report.source, ended.clock()))
  if started <= ended.started { @clocks.is_any_set_back = true }
  source = fresh
}

pub fn Deployment.recover(edit self, name: Str, pick: Size) {
  require pick < @resizes.size

  edit source = @sources.get(name) else return
  _ = source.recover(@resizes[pick])
}

pub fn Deployment.send_latest_report(edit self, name: Str) {
  source = @sources.get(name) else return
  @reports.push(source.latest_report)
}

pub fn Deployment.set_cost(edit self, name: Str, cost: u32) { @coordinator.set_cost(name, cost) }

pub fn Deployment.set_floor(edit self, name: Str, floor: Width) {
  @coordinator.set_floor(name, floor)
}

pub fn Deployment.tick(edit self, now: MonotonicTime) {
  // No source is ever sent a width that's narrower than its last and is below its floor.
  claim every name: Text {
    if link_to(old @coordinator, name) is some(was) and link_to(@coordinator, name) is some(link) {
      link.assigned >= min(was.assigned, (old @coordinator).floor(name))
    }
  }

  @resizes.append(@coordinator.tick(now))
}

pub fn Deployment.send_rival_resize(edit self, resize: Resize) {
  require resize.stamp.started != @started

  @has_rivals = true
  @resizes.push(resize)
}

pub fn Deployment.deliver_resize(edit self, name: Str, pick: Size) {
  require pick < @resizes.size

  edit source = @sources.get(name) else return
  answer = source.receive(@resizes[pick]) catch _ { return }
  spec has_enrolled = link_to(@coordinator, name) is some(link) and link.is_obeyed_in(answer)
  @enrolled = proof_only(if has_enrolled { @enrolled + [answer.source] } else { @enrolled })
  @reports.push(answer)
}

pub fn Deployment.deliver_report(edit self, pick: Size) {
  require pick < @reports.size

  // A source's latest report is turned away only if it's in no sum, or a later coordinator has it.
  spec report = (old @reports)[pick]
  claim if @sources.get(report.source)?.latest_report == report {
    fails
      == (link_to(@coordinator, report.source) is none
        or (report.acknowledges is some(stamp) and stamp.started > @started))
  }

  @delivered.push(@reports[pick])
  @coordinator.receive(@reports[pick])
}

// While a sum is in force, the widths that its sources are really using never total more than its
// allowance, leaving out any that another coordinator gave or that are from before a retirement.
pub proof fn widths_fit_the_allowance(deployment: Deployment, at: Size) {
  require at < deployment.coordinator.sums.size

  spec sum = deployment.coordinator.sums[at]
  claim if deployment.coordinator.is_in_force(sum) {
    sum.sources.sum(name => deployment.current_width(name)) <= sum.allowance
  }

  claim deployment.has_changed
    or sum.sources.sum(name => deployment.given_width(name)) <= sum.allowance
  claim deployment.has_changed
    or deployment.has_rivals
    or sum.sources.sum(name => deployment.true_width(name)) <= sum.allowance

  prove every name in sum.sources {
    deployment.current_width(name) <= deployment.coordinator.held(name)
  }
}

pub fn Deployment.answer(self, name: Str) -> Range? {
  // A sum is answered only while the widths that its sources are really using fit its allowance,
  // leaving out only those that another coordinator gave.
  claim every sum in @coordinator.sums {
    if sum.name == name and succeeds and result is not none {
      sum.sources.sum(each => @given_width(each)) <= sum.allowance
        and (@has_rivals or sum.sources.sum(each => @true_width(each)) <= sum.allowance)
    }
  }

  // Once the latest report of each of a sum's sources has arrived, the true sum is in the answer.
  claim every sum in @coordinator.sums {
    if sum.name == name and succeeds and result is some(range) and @is_up_to_date(sum) {
      range.low <= sum.sources.sum(each => @true_value(each)) <= range.high
    }
  }

  // There is an answer then, if it's in force and each of those reports acknowledges the newest
  // Resize.
  claim every sum in @coordinator.sums {
    if sum.name == name
        and @coordinator.is_in_force(sum)
        and @is_up_to_date(sum)
        and sum.sources.all(each => @has_obeyed(each)) {
      succeeds and result is not none
    }
  }

  @coordinator.range(name)
}

spec fn Deployment.true_value(self, name: Str) -> Int { @sources.get(name)?.value else 0 }

spec fn Deployment.true_width(self, name: Str) -> Int {
  @sources.get(name)?.latest_report.width else 0
}

spec fn Deployment.given_width(self, name: Str) -> Int {
  source = @sources.get(name) else return 0
  if obeys_rival(source.latest_report, @started) { 0 } else { source.latest_report.width }
}

// The same, but leaving out a band from before the source was last retired.
spec fn Deployment.current_width(self, name: Str) -> Int {
  source = @sources.get(name) else return 0
  link = link_to(@coordinator, name) else return 0
  if is_lapsed(source.latest_report.acknowledges, link) { 0 } else { @given_width(name) }
}

// Each source's latest report has arrived, and none has yet to recover from a clock that's set
// back.
spec fn Deployment.is_up_to_date(self, sum: Sum) -> Bool {
  every name in sum.sources {
    @sources.get(name) is some(source)
      and @delivered.has(source.latest_report)
      and if @clocks.is_any_set_back and link_to(@coordinator, name) is some(link) {
        not is_superseded(source.latest_report, link)
      }
  }
}

spec fn Deployment.has_obeyed(self, name: Str) -> Bool {
  @sources.get(name) is some(source)
    and link_to(@coordinator, name) is some(link)
    and source.latest_report.acknowledges == link.stamp
}

spec fn obeys_rival(report: Report, started: Moment) -> Bool {
  report.acknowledges is some(stamp) and stamp.started != started
}

// No link that's made from now on can take this stamp for one of its own.
spec fn is_stale(stamp: Stamp?, fresh: Stamp) -> Bool {
  if stamp is some(sent) and sent.started == fresh.started {
    sent.number < fresh.number
  } else {
    true
  }
}

// The stamp is this coordinator's, but from before the source was last retired.
spec fn is_lapsed(stamp: Stamp?, link: Link) -> Bool {
  stamp is some(sent) and sent.started == link.stamp.started and sent.number < link.first_number
}

// The link holds at least the width that the source is using, unless a rival or an older link gave
// it.
spec fn is_covered(latest: Report, link: Link) -> Bool {
  if obeys_rival(latest, link.stamp.started) or is_lapsed(latest.acknowledges, link) { return true }
  latest.width <= link.held
    and (latest.acknowledges is none or has_heard_of(link, latest.run()))
    and (if latest.acknowledges is some(stamp) { not stamp.is_after(link.stamp) })
    and (if latest.acknowledges == link.stamp { latest.width == link.assigned })
}

spec fn was_sent(report: Report, sources: Map<Text, Source>, clocks: Clocks) -> Bool {
  sources.get(report.source) is some(source) and is_in_past(report, source.latest_report, clocks)
}

// The report is the source's latest, or one that it sent before that.
spec fn is_in_past(report: Report, latest: Report, clocks: Clocks) -> Bool {
  if report.run() != latest.run() { return has_begun(report.run(), latest, clocks) }
  (report == latest or latest.stamp.number > report.stamp.number)
    and if report.acknowledges is some(stamp) {
      latest.acknowledges is some(obeyed) and not stamp.is_after(obeyed)
    }
}

// The run is the source's live one, or else one that no restart or recovery can begin again.
spec fn has_begun(run: Run, latest: Report, clocks: Clocks) -> Bool {
  if run.clock() == latest.run().clock() { return not run.is_after(latest.run()) }
  clocks.past.has((latest.source, run.clock()))
    and (clocks.is_any_set_back or not run.is_after(latest.run()))
}

// The link has heard from a later run, so its next Resize would fail with `superseded`.
spec fn is_superseded(latest: Report, link: Link) -> Bool {
  link.latest is some(heard) and heard.run().is_after(latest.run())
}

// The link sent this Resize to the source's live run.
spec fn is_offered(resize: Resize, latest: Report, link: Link) -> Bool {
  resize.source == latest.source
    and resize.run() == latest.run()
    and resize.stamp.started == link.stamp.started
    and not is_lapsed(resize.stamp, link)
}

spec fn is_ignored(resize: Resize, latest: Report) -> Bool {
  resize.run() != latest.run()
    or (latest.acknowledges is some(obeyed) and not resize.stamp.is_after(obeyed))
}

// The source would ignore this Resize, or else the link holds its width.
spec fn is_harmless(resize: Resize, latest: Report, link: Link) -> Bool {
  (is_ignored(resize, latest) or resize.width <= link.held)
    and not resize.stamp.is_after(link.stamp)
    and (if resize.stamp == link.stamp { resize.width == link.assigned })
    and if resize.run() is some(run) { has_heard_of(link, run) }
}

// The link has heard from this run, or from a later one.
spec fn has_heard_of(link: Link, run: Run) -> Bool {
  link.latest is some(heard) and not run.is_after(heard.run())
}
