// The rules for one side of a pair: it joins the relay, and joins again if its session is lost.
// Nothing here waits or touches a socket.
import ./link { Link, Outgoing }
import ./pairs { Name, Pair, Side }
import ./paths { Label, PathId }
import ./signing { Key }
import ./stream { Item, Payload, Unnumbered }
import ./wire { Frame, Hello, Report, SessionId }

const hello_interval = 500ms

pub type Event =
  | joined        // A session has begun, so packets are numbered from 0 again.
  | paired(Bool)  // whether the other side can now be reached
  | stream_break  // A session was replaced, so an unknown number of packets may be missing.
  | item(Item)

pub data Effects { datagrams: List<Outgoing> = [], events: List<Event> = [] }

spec fn Effects.breaks(self) -> Int { @events.count(event => event is :stream_break) }

fn Effects.deliver(edit self, take items: List<Item>) {
  claim @events == old @events + (old items).map(item => Event.item(item))

  for item in take items { @events.push(:item(item)) }
}

// The tickets of the two sessions that carry a call. While they last, every loss is a gap.
data Pairing { own: u64, other: u64 }

pub type Caller {
  pair: Name,
  side: Side,
  key: Key,
  labels: List<Label>,
  max_wait: Duration,
  resend_for: Duration,
  sends_twice: Bool,
  nonce: u64,  // for the next session
  next_hello_at: Duration = 0s,
  pub readonly link: Link? = none,
  pub readonly reports: Map<PathId, Report> = Map(),  // the relay's latest on each path
  is_paired: Bool = false,
  last_pairing: Pairing? = none,
}

pub fn Caller.new(
  pair: Pair,
  side: Side,
  take labels: List<Label>,
  max_wait: Duration,
  resend_for: Duration,
  sends_twice: Bool = false,
) -> Caller {
  Caller {
    pair: pair.name,
    side,
    key: Key(pair.secret),
    labels,
    max_wait,
    resend_for,
    sends_twice,
    nonce: wire.random_id(),
  }
}

// Whether this has given out `count` more numbers than `earlier`, if that had a session with room.
pub spec fn Caller.has_numbered(self, count: Int, earlier: Caller) -> Bool {
  if earlier.link is some(before) and before.sent.count + count <= 1 << 62 {
    @link is some(after) and after.sent.count == before.sent.count + count
  }
}

// A packet is dropped if there's no session.
pub fn Caller.send(edit self, take payload: Payload, now: Duration, edit out: Effects) {
  // It takes the session's next number, unless those have run out.
  claim if old @link is some(before) and before.sent.count < 1 << 62 {
    @link is some(after) and after.sent == before.sent.then(:packet(old payload))
  }

  @send_item(:packet(payload), now, edit out)
}

// Gives numbers to packets that can't be sent, so that the other side is told of a gap.
pub fn Caller.skip(edit self, count: u32, now: Duration, edit out: Effects) {
  require count > 0
  claim if old @link is some(before) and before.sent.count + count <= 1 << 62 {
    @link is some(after) and after.sent == before.sent.then(:gap(count))
  }

  @send_item(:gap(count), now, edit out)
}

fn Caller.send_item(edit self, take item: Unnumbered, now: Duration, edit out: Effects) {
  edit link = @link else return
  link.send(item, now, edit out.datagrams) catch _ { @end_session(edit out) }
}

pub fn Caller.receive(edit self, datagram: [u8], now: Duration, edit out: Effects) {
  // Whoever lacks the secret changes nothing.
  claim if not (old @key).has_signed(datagram)
      and not (old @link is some(link) and link.is_authentic(datagram)) {
    identical(self, old self) and out == old out
  }

  match take wire.decode(signing.without_tag(datagram) else return) else return {
    :welcome(session) => {
      is_new = session.nonce == @nonce and session.ticket != @link?.session.ticket
      if is_new and @key.has_signed(datagram) { @begin_session(session, now, edit out) }
    }
    :frame(frame) => @receive_frame(frame, datagram, now, edit out)
    :hello(_) => {}
  }
}

fn Caller.begin_session(edit self, session: SessionId, now: Duration, edit out: Effects) {
  @end_session(edit out)
  var link = Link(:caller, @key, session, @max_wait, @resend_for, now, @sends_twice)
  for label in @labels { _ = link.add_path(label) }
  @link = link

  // With the same nonce, a recorded welcome could bring this session back and replay its packets.
  @nonce = wire.random_id()
  out.events.push(:joined)
}

fn Caller.end_session(edit self, edit out: Effects) {
  claim if old @link is not none { Link.finish called }
  claim after Link.finish returned items { Effects.deliver(items: items) called }

  link = @link.take() else return
  out.deliver(link.finish())
  @reports.clear()
}

fn Caller.receive_frame(
  edit self,
  take frame: Frame,
  datagram: [u8],
  now: Duration,
  edit out: Effects,
) {
  claim after Link.release returned items { Effects.deliver(items: items) called }
  claim after Link.receive returned :newest | :older { Link.release(now: now) called }

  if not @labels.has(frame.path) { return }
  edit link = @link else return
  path = frame.path.id
  report: Report? = if frame.body is :report(each) { each } else { none }
  match link.receive(frame, datagram, now) {
    :forged => return
    :newest => if report is some(latest) { @reports[path] = latest }
    :older => {}
  }

  out.deliver(link.release(now))
}

pub fn Caller.tick(edit self, now: Duration, edit out: Effects) {
  claim after Link.release returned items { Effects.deliver(items: items) called }
  claim if old @link is not none { @link is some(link) and link.reorder.is_waiting(now) }
  claim Caller.announce called

  if edit @link is some(link) {
    link.tick(none, now, edit out.datagrams)
    out.deliver(link.release(now))
  }

  is_up = @link is some(link) and link.is_up(now)
  if not is_up and now >= @next_hello_at {
    @next_hello_at = now + hello_interval
    @say_hello(edit out)
  }

  @announce(@pairing(now), edit out)
}

// Returns none unless both sides can be reached.
fn Caller.pairing(self, now: Duration) -> Pairing? {
  link = try @link
  if not link.can_send(now) { return none }
  other = try @reports.values().max_by(report => report.written_at)?.paired_with
  Pairing { own: link.session.ticket, other }
}

// A break waits until the two are paired again, so that it comes after all that a restart loses.
fn Caller.announce(edit self, pairing: Pairing?, edit out: Effects) {
  // There's one break for each change of sessions, however long the two were apart, and no other.
  spec has_changed =
    old @last_pairing is some(before) and pairing is some(after) and after != before
  claim out.breaks() == (old out).breaks() + if has_changed { 1 } else { 0 }
  claim @last_pairing == (pairing else old @last_pairing)

  if pairing is some(current) {
    if @last_pairing is some(last) and last != current { out.events.push(:stream_break) }
    @last_pairing = current
  }

  is_paired = pairing is not none
  if is_paired != @is_paired { out.events.push(:paired(is_paired)) }
  @is_paired = is_paired
}

fn Caller.say_hello(self, edit out: Effects) {
  current = @link?.session else wire.no_session
  bytes = @key.sign(wire.encode(:hello(Hello { pair: @pair, side: @side, nonce: @nonce, current })))
  for label in @labels { out.datagrams.push(Outgoing { path: label.id, bytes }) }
}
