// One end of a session. It spreads what it sends over the paths, and merges what they bring. The
// relay and its callers both use it. sending.stet decides when each frame goes.
part copies, sending

import ./ack { Ack, window }
import ./groups { Grouper, Rebuilder }
import ./meter { likely_end, report_interval }
import ./outbox { Kept, Outbox, Sending }
import ./paths { Label, PathId, Route, Start, may_carry_data }
import ./reorder { Reorder }
import ./signing { Key }
import ./stream { Count, Gap, History, Item, Packet, Unnumbered, max_count }
import ./tally { Serial }
import ./wire { Body, Frame, Report, SessionId }

// How often `tick` and `release` should be called.
pub const tick_interval = 10ms

// The relay stops reporting on a path that's been silent this long, until it's heard from again.
const quiet_after = 10s

const end_of_time = 1us * (1 << 60)  // the longest Duration

pub type End = caller | relay
pub data Outgoing { path: PathId, bytes: List<u8> }

pub type Link {
  pub readonly session: SessionId,
  end: End,
  own_key: Key,
  pub readonly far_key: Key,
  start: Start,
  pub readonly sends_twice: Bool,  // Each new packet goes by two paths.
  pub readonly routes: List<Route> = [],
  next_report_at: Duration = 0s,
  hold: Hold? = none,             // why a kept packet is waiting, if one is
  allowance: Int = window,        // how many more kept packets may be sent before the next tick
  far_wait: Duration = 0s,        // the far end's `max_wait`, which comes before any path is up
  paired_with: u64? = none,       // as of the latest tick
  pub readonly count: Count = 0,  // how many packets have been numbered
  grouper: Grouper = Grouper(),
  pub readonly outbox: Outbox,
  rebuilder: Rebuilder = Rebuilder(),
  pub readonly reorder: Reorder,
  pub readonly sent: ProofOnly<History> = proof_only(History { count: 0, payloads: SpecMap() }),
  numbered_at: ProofOnly<SpecMap<Int, Duration>> = proof_only(SpecMap()),
}
  claim @sent.count == @count and @grouper.is_true_to(@sent)
  claim every number: Int {
    if @sent.payloads.has(number) { number < @count }
  }

  claim every each in @outbox.kept {
    @sent.has(each.packet) and @numbered_at.get(each.packet.number) == each.numbered_at
  }

  // No method reuses a number, in either direction, or begins the session again.
  claim every method {
    @sent.extends(old @sent) and @reorder.next >= old @reorder.next and @start == old @start
  }

  claim every method { @sends_twice == old @sends_twice }

pub fn Link.new(
  end: End,
  pair_key: Key,
  session: SessionId,
  max_wait: Duration,
  resend_for: Duration,
  now: Duration,
  sends_twice: Bool = false,
) -> Link {
  claim result.reorder.max_wait == max_wait and result.reorder.next == 0
  claim result.outbox.resend_for == resend_for and result.outbox.kept.is_empty()
  claim result.sends_twice == sends_twice
  claim result.start.at == now and result.start.knows_every_path == (end is :caller)
  claim result.sent.count == 0 and every far: History {
    if far.count >= 0 { result.has_heard_only(far) }
  }

  far_end: End = if end is :caller { :relay } else { :caller }
  Link {
    session,
    end,
    own_key: session_key(pair_key, session, end),
    far_key: session_key(pair_key, session, far_end),
    start: Start { at: now, knows_every_path: end is :caller },
    sends_twice,
    outbox: Outbox(resend_for),
    reorder: Reorder(max_wait),
  }
}

// Each end has its own key, so that a frame can't be reflected back to its sender.
pub fn session_key(pair_key: Key, session: SessionId, signer: End) -> Key {
  pair_key.derive(concat([signer.name, session.ticket.be_bytes(), session.nonce.be_bytes()]))
}

// Returns the path's position. A path that's already known keeps its label.
pub fn Link.add_path(edit self, label: Label) -> Int {
  claim 0 <= result < @routes.size

  if @routes.find_where(route => route.label.id == label.id) is some(at) { return at }
  @routes.push(Route { label })
  @routes.size - 1
}

pub fn Link.route(self, path: PathId) -> read Route? {
  @routes.first_where(route => route.label.id == path)
}

// The path that would be chosen for a datagram of this size.
fn Link.best_route(self, size: u16, now: Duration) -> read Route? {
  @routes[try paths.choose(@routes, @start, size, now)]
}

pub fn Link.is_up(self, now: Duration) -> Bool { @routes.any(route => route.meter.is_up(now)) }

// Whether some path may carry data. That takes longer than being up, if only a backup has answered.
pub fn Link.can_send(self, now: Duration) -> Bool {
  paths.choose(@routes, @start, wire.max_datagram_size, now) is not none
}

pub fn Link.is_authentic(self, datagram: [u8]) -> Bool { @far_key.has_signed(datagram) }

// Whether all that this end has kept of the far end's frames is true to what that end sent.
pub spec fn Link.has_heard_only(self, far: History) -> Bool {
  @rebuilder.is_true_to(far) and @reorder.is_within(far.count) and every number: Int {
    if @reorder.holds(number) is some(:packet(packet)) { far.has(packet) }
  }
}

// Sending leaves alone all that has been received.
pub spec fn Link.receives_as(self, earlier: Link) -> Bool {
  identical(@reorder, earlier.reorder) and identical(@rebuilder, earlier.rebuilder)
}

// Whether a frame was accepted, and if so, whether it's the newest on its path.
pub type Verdict = forged | newest | older

// Takes a frame, with the datagram that it was read from. Call `release` next.
pub fn Link.receive(edit self, take frame: Frame, datagram: [u8], now: Duration) -> Verdict {
  spec body = (old frame).body
  spec deadline = now + old @reorder.max_wait
  claim (result is :forged) == not (old self).is_authentic(datagram)
  claim if result is :forged { identical(self, old self) }
  claim every far: History {
    if (old self).has_heard_only(far) and body.is_true_to(far) { @has_heard_only(far) }
  }

  // Nothing that has come is dropped, and a packet that's still wanted is kept, even a rebuilt one.
  claim @reorder.next == old @reorder.next and @reorder.max_wait == old @reorder.max_wait
  claim every number: Int {
    if (old @reorder).holds(number) is some(item) { @reorder.holds(number) == item }
  }

  claim if result is not :forged {
    match body {
      :item(:packet(packet)) =>
        @reorder.has_had(packet.number) and Rebuilder.add_packet(packet: packet) called
      :item(:gap(gap)) => @reorder.has_had(gap.first)
      :parity(parity) => Rebuilder.add_parity(parity: parity) called
      :report(report) => if report.ack is some(ack) {
        Outbox.acknowledge(ack: ack, written_at: report.written_at) called
      }
    }
  }

  claim every Rebuilder.add_packet returned rebuilt {
    if rebuilt is some(each) { @reorder.has_had(each.number) }
  }

  claim every Rebuilder.add_parity returned rebuilt {
    if rebuilt is some(each) { @reorder.has_had(each.number) }
  }

  // A path that answers is up, and a frame changes no other path, nor which ones are backups.
  claim every at, route in old @routes {
    @routes.get(at) is some(after)
      and after.label == route.label
      and if route.label.id != (old frame).path.id { identical(after, route) }
  }

  claim if result is not :forged
      and body is :report(report)
      and (old self).route((old frame).path.id) is some(route)
      and route.meter.awaits(report.receipt.newest) {
    any after in @routes {
      after.label == route.label and paths.is_working(after, now + 980ms)
    }
  }

  // The wait for what this frame shows to be missing is no longer than `max_wait`, and no shorter.
  claim if result is not :forged and body is not :item(:gap(_)) and (old @reorder).is_current(now) {
    @reorder.is_due(body.count(), deadline)
  }

  claim if (old @reorder).is_current(now) { @reorder.is_current(now) }
  claim every count: Int, time: Duration {
    if (old @reorder).is_due(count, time) { @reorder.is_due(count, time) }
  }

  claim every number: Int, time: Duration {
    if @reorder.has_expired(number, time) {
      (old @reorder).has_expired(number, time) or time >= deadline
    }
  }

  if not @is_authentic(datagram) { return :forged }
  at = @add_path(frame.path)
  is_newest = @routes[at].tally.add(frame.serial, wire.datagram_size(frame.body), now)
  if is_newest { @routes[at].meter.hear(frame.body is :report(_), now) }
  match take frame.body {
    :item(item) => {
      if item is :packet(packet) and @rebuilder.add_packet(packet) is some(rebuilt) {
        @reorder.offer(:packet(rebuilt), now)
      }

      @reorder.offer(item, now)
    }
    :parity(parity) => {
      @reorder.expect_count(parity.first + parity.count, now)
      if @rebuilder.add_parity(parity) is some(rebuilt) { @reorder.offer(:packet(rebuilt), now) }
    }
    :report(report) => {
      if is_newest and @routes[at].meter.is_overdue(now) { @routes[at].is_just_back = true }
      @routes[at].meter.confirm(report.receipt, report.written_at, now)
      @far_wait = report.max_wait
      @reorder.expect_count(report.count, now)
      if report.ack is some(ack) { @outbox.acknowledge(ack, report.written_at) }
    }
  }

  if is_newest { :newest } else { :older }
}

// Returns the packets and gaps that are next in order.
pub fn Link.release(edit self, now: Duration) -> List<Item> {
  // Each item begins where the one before it ended, in this call or an earlier one.
  claim stream.runs_between(result, old @reorder.next, @reorder.next)

  // They're all that are due, and no more.
  claim every item in result { (old @reorder).may_release(item, now) }
  claim @reorder.is_waiting(now) and @reorder.carries_on_from(old @reorder)

  // Each packet is the one that was sent with its number, and no gap goes past what was sent.
  claim every far: History {
    if (old self).has_heard_only(far) {
      @has_heard_only(far) and every item in result {
        item.last() < far.count and if item is :packet(packet) { far.has(packet) }
      }
    }
  }

  // What could still rebuild a packet is kept.
  claim every Rebuilder.forget_before(_, next) returned _ { next == @reorder.next }

  var items = List<Item>()
  while @reorder.pop(now) is some(item) {
    invariant @reorder.carries_on_from(old @reorder)

    items.push(item)
  }

  @rebuilder.forget_before(@reorder.next)
  items
}

// Ends the session, and returns what it was holding back.
pub fn Link.finish(take self) -> List<Item> {
  spec end = if result.last() is some(last) { last.last() + 1 } else { old @reorder.next }
  claim stream.runs_between(result, old @reorder.next, end)
  claim every item in result { (old @reorder).may_release(item, end_of_time) }
  claim every number: Int {
    if number >= end { (old @reorder).holds(number) is none }
  }

  @release(end_of_time)
}

// After an outage the far end may have a backlog too, which it can't send until it gets a report.
// So that report mustn't queue behind this end's backlog.
fn Link.answer_returns(edit self, now: Duration, edit out: List<Outgoing>) {
  for at in 0..@routes.size {
    if @routes[at].is_just_back and @routes[at].meter.is_up(now) {
      @send_report(at, 0, @reorder.ack(), now, edit out)
    }
  }
}

spec fn Link.is_new(self, packet: Packet, now: Duration) -> Bool {
  packet.number == @count - 1 and @numbered_at.get(packet.number) == now
}

// A packet may go at the moment when it's numbered, or else while it's kept and is young enough.
spec fn Link.may_send(self, body: Body, now: Duration) -> Bool {
  :item(:packet(packet)) = body else return true
  time = @numbered_at.get(packet.number) else return false
  @is_new(packet, now) or now - time < @outbox.resend_for and @outbox.holds(packet, time)
}

// Returns the sending on the best path, whose fate alone decides on copies. To wait for news of a
// slower second path could use up the far end's wait.
fn Link.send_new(edit self, packet: Packet, now: Duration, edit out: List<Outgoing>) -> Sending? {
  proved require @sent.has(packet) and @is_new(packet, now)

  // It goes by two different paths just when the session asks for that, and two may carry data.
  spec has_one = any route in old @routes { may_carry_data(old @routes, route, old @start, now) }
  claim if @sends_twice and paths.two_may_carry_data(old @routes, @start, now) {
    out.size == old out.size + 2 and out[out.size - 2].path != out[out.size - 1].path
  } else {
    out.size == old out.size + if has_one { 1 } else { 0 }
  }

  claim before Link.send_data(_, body, _, _) { body == :item(:packet(packet)) }

  best = try @send_data(:item(:packet(packet)), now, edit out)
  if @sends_twice {
    _ = @send_data(:item(:packet(packet)), now, edit out, taken: best.path)
  }

  best
}

// Sends the packet at this position in the outbox.
fn Link.send_kept(edit self, at: Int, now: Duration, edit out: List<Outgoing>) {
  require 0 <= at < @outbox.kept.size
  proved require now - @outbox.kept[at].numbered_at < @outbox.resend_for

  @answer_returns(now, edit out)
  sending = @send_data(:item(:packet(@outbox.kept[at].packet)), now, edit out) else return
  @outbox.note_sent(at, sending)
  @allowance -= 1
}

// Returns none if no path may carry it, other than the one that it has already `taken`.
fn Link.send_data(
  edit self,
  take body: Body,
  now: Duration,
  edit out: List<Outgoing>,
  taken: PathId? = none,
) -> Sending? {
  proved require body.is_true_to(@sent) and @may_send(body, now)
  proved require taken is none
    or @sends_twice and body is :item(:packet(packet)) and @is_new(packet, now)
  spec size = wire.datagram_size(old body)

  // It's sent once, by the chosen path, if there is one.
  claim before Link.transmit(_, at, each, _, _) {
    paths.choose(old @routes, old @start, size, now, taken) == at and each == old body
  }

  claim if paths.choose(old @routes, old @start, size, now, taken) is none {
    out == old out
  } else {
    last Link.transmit returned frame and out == old out + [frame]
  }

  at = try paths.choose(@routes, @start, wire.datagram_size(body), now, taken)
  is_relied_on = body is :item(:packet(_)) and taken is none
  out.push(@transmit(at, body, now))
  edit route = @routes[at]
  if is_relied_on { route.last_packet = route.meter.last_serial }
  Sending { path: route.label.id, trip: route.meter.latest_trip(now) }
}

fn Link.send_report(
  edit self,
  at: Int,
  count: Count,
  ack: Ack,
  now: Duration,
  edit out: List<Outgoing>,
) {
  require 0 <= at < @routes.size
  proved require count <= @count

  @routes[at].is_just_back = false
  report = @report_on(@routes[at], count, @paired_with, ack, now)
  out.push(@transmit(at, :report(report), now))
}

// Returns an extra report for the relay to try an address with, and its serial.
pub fn Link.probe(
  edit self,
  path: PathId,
  paired_with: u64?,
  now: Duration,
) -> (Serial, List<u8>)? {
  claim @receives_as(old self)

  // It holds no data, and no earlier frame on its path had its serial.
  claim before Link.transmit(_, _, body, _, _) { body is :report(_) }
  claim if result is some((serial, bytes)) {
    (last Link.transmit returned frame and frame.path == path and frame.bytes == bytes)
      and (old self).route(path) is some(route)
      and serial == route.meter.last_serial + 1
  }

  at = try @routes.find_where(route => route.label.id == path)
  report = @report_on(@routes[at], 0, paired_with, none, now)
  frame = @transmit(at, :report(report), now, is_probe: true)
  (try Serial.of(@routes[at].meter.last_serial), take frame.bytes)
}

fn Link.report_on(
  self,
  route: Route,
  count: Count,
  paired_with: u64?,
  take ack: Ack?,
  now: Duration,
) -> Report {
  Report {
    written_at: now,
    receipt: route.tally.receipt,
    count,
    estimate: route.meter.estimate,
    is_up: route.meter.is_up(now),
    paired_with,
    max_wait: @reorder.max_wait,
    ack,
  }
}

// Every frame is sent from here.
fn Link.transmit(
  edit self,
  at: Int,
  take body: Body,
  now: Duration,
  is_probe: Bool = false,
) -> Outgoing {
  require 0 <= at < @routes.size
  proved require body is :report(_) or may_carry_data(@routes, @routes[at], @start, now)
  proved require body.is_true_to(@sent)
  proved require @may_send(body, now)

  edit route = @routes[at]
  serial = route.meter.send(wire.datagram_size(body), now, is_probe)
  frame = Frame { session: @session, path: route.label, sends_twice: @sends_twice, serial, body }
  Outgoing { path: route.label.id, bytes: @own_key.sign(wire.encode(:frame(frame))) }
}
