// This file is only here for its proofs, and the package's users can't import it.
//
// It joins real Sources to a real Ledger by the worst network there could be: any message that was
// ever sent may arrive at any time, any number of times, or never. A Deployment's methods are all
// that can happen, so its claims hold after any history, whatever widths a policy asks for.

import ./src/ledger { Ledger, SumList }
import ./src/link { Link }
import ./src/messages { Range, Report, Resize, Width }
import ./src/source { Source }

// A source, with every message that it has sent or been sent, in all of its runs.
pub data Peer { source: Source, reports: List<Report>, resizes: List<Resize> }

pub type Deployment { coordinator_started: Moment, ledger: Ledger, peers: List<Peer> }
  claim @peers.size == @ledger.members.size
  claim every at, peer in @peers { is_in_step(peer, @ledger.members[at].link) }

pub fn Deployment.new(allowances: [Width], coordinator_started: Moment) -> Deployment {
  Deployment { coordinator_started, ledger: Ledger.new(allowances), peers: [] }
}

pub fn Deployment.add(edit self, take sums: SumList, name: Str, value: Int, started: Moment) {
  source = Source.new(name, value, started)
  @ledger.add(sums, @coordinator_started)
  @peers.push(Peer { reports: [source.latest_report], source, resizes: [] })
}

pub fn Deployment.observe(edit self, at: Size, value: Int) {
  require at < @peers.size

  edit peer = @peers[at]
  if peer.source.observe(value) is some(report) { peer.reports.push(report) }
}

pub fn Deployment.restart_source(edit self, at: Size, value: Int, started: Moment) {
  require at < @peers.size and started > @peers[at].source.latest_report.stamp.started

  edit peer = @peers[at]
  peer.source = Source.new(peer.source.latest_report.source, value, started)
  peer.reports.push(peer.source.latest_report)
}

pub fn Deployment.assign(edit self, at: Size, wanted: Width) {
  require at < @peers.size

  _ = @ledger.assign(at, wanted)
}

pub fn Deployment.send_resize(edit self, at: Size) {
  require at < @peers.size

  edit peer = @peers[at]
  peer.resizes.push(@ledger.members[at].link.resize(peer.source.latest_report.source))
}

pub fn Deployment.deliver_resize(edit self, at: Size, pick: Size) {
  require at < @peers.size and pick < @peers[at].resizes.size

  edit peer = @peers[at]
  answer = peer.source.receive(peer.resizes[pick]) catch _ { return }
  peer.reports.push(answer)
}

pub fn Deployment.deliver_report(edit self, at: Size, pick: Size) {
  require at < @peers.size and pick < @peers[at].reports.size

  // A source's latest report is never turned away, and no older one displaces it.
  claim if @peers[at].reports[pick] == @peers[at].source.latest_report { @has_arrived(at) }
  claim if (old self).has_arrived(at) { @has_arrived(at) }

  _ = @ledger.receive(at, @peers[at].reports[pick]) catch _ { return }
}

// The widths that a sum's sources are really using never total more than its allowance.
pub proof fn widths_fit_the_allowance(deployment: Deployment, sum: Size) {
  require sum < deployment.ledger.allowances.size

  claim deployment.true_width(sum) <= deployment.ledger.allowances[sum]
}

// Once the latest report of each of a sum's sources has arrived, the true sum is within the answer.
pub fn Deployment.answer(self, sum: Size) -> Range? {
  require sum < @ledger.allowances.size

  claim if result is some(range) and @is_up_to_date(sum) {
    range.low <= @true_total(sum) <= range.high
  }

  @ledger.range(sum)
}

spec fn Deployment.is_in(self, at: Int, sum: Int) -> Bool {
  @ledger.members.get(at) is some(member) and member.sums.has(sum)
}

spec fn Deployment.true_width(self, sum: Int) -> Int {
  range_list(0, @peers.size)
    .sum(at => if @is_in(at, sum) { @peers[at].source.latest_report.width } else { 0 })
}

spec fn Deployment.true_total(self, sum: Int) -> Int {
  range_list(0, @peers.size).sum(at => if @is_in(at, sum) { @peers[at].source.value } else { 0 })
}

spec fn Deployment.has_arrived(self, at: Int) -> Bool {
  @ledger.members[at].link.latest == @peers[at].source.latest_report
}

spec fn Deployment.is_up_to_date(self, sum: Int) -> Bool {
  every at in 0..@peers.size {
    if @is_in(at, sum) { @has_arrived(at) }
  }
}

// Why the protocol works: what stays true between a source, its link and their messages.
spec fn is_in_step(peer: Peer, link: Link) -> Bool {
  latest = peer.source.latest_report
  is_covered(latest, link)
    and (if link.latest is some(heard) { is_in_past(heard, latest) })
    and (every report in peer.reports { is_in_past(report, latest) })
    and every resize in peer.resizes { is_harmless(resize, latest, link) }
}

// The link holds at least the width that the source is using.
spec fn is_covered(latest: Report, link: Link) -> Bool {
  latest.width <= link.held
    and (latest.width == 0 or has_heard_of(link, latest.stamp.started))
    and (if latest.acknowledges is some(stamp) { not stamp.is_after(link.stamp) })
    and (if latest.acknowledges == link.stamp { latest.width == link.assigned })
}

// The report is the source's latest, or one that it sent before that.
spec fn is_in_past(report: Report, latest: Report) -> Bool {
  (report == latest or latest.stamp.is_after(report.stamp))
    and if report.stamp.started == latest.stamp.started and report.acknowledges is some(stamp) {
      latest.acknowledges is some(obeyed) and not stamp.is_after(obeyed)
    }
}

// The source would ignore this Resize, or else the link holds its width.
spec fn is_harmless(resize: Resize, latest: Report, link: Link) -> Bool {
  is_ignored = resize.source_started != latest.stamp.started
    or (latest.acknowledges is some(obeyed) and not resize.stamp.is_after(obeyed))

  (is_ignored or resize.width <= link.held)
    and not resize.stamp.is_after(link.stamp)
    and (if resize.stamp == link.stamp { resize.width == link.assigned })
    and if resize.source_started is some(started) { has_heard_of(link, started) }
}

// The link has heard from the run that started then, or from a later one.
spec fn has_heard_of(link: Link, started: Moment) -> Bool {
  link.latest is some(heard) and heard.stamp.started >= started
}
