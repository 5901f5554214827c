// The relay's state and rules. Nothing here waits or touches a socket. An address is a parameter,
// so that tests can make their own.
import ./ack { window }
import ./link { Link, Outgoing }
import ./locator { Locator }
import ./pairs { Name, Pair, Side }
import ./paths { PathId }
import ./signing { Key }
import ./stream { Item }
import ./wire { Frame, Hello, SessionId }

// Fewer kept packets than this take the relay under a millisecond to send.
const large_backlog = 256

pub data Datagram<Address> { to: Address, bytes: List<u8> }

// A session, and where each of its paths leads.
type Call<Address: Plain + Equal> { link: Link, locators: Map<PathId, Locator<Address>> = Map() }

// The place for one side of a pair.
type Seat<Address: Plain + Equal> {
  key: Key,
  offer: u64,  // the ticket for its next session
  call: Call<Address>? = none,
}

data SeatId { pair: Name, side: Side }

fn SeatId.opposite(self) -> SeatId {
  claim result.pair == @pair and result.side != @side

  SeatId { pair: @pair, side: if @side is :device { :partner } else { :device } }
}

pub type Relay<Address: Plain + Equal> {
  max_wait: Duration,
  resend_for: Duration,
  seats: Map<SeatId, Seat<Address>> = Map(),
  tickets: Map<u64, SeatId> = Map(),  // each seat's offer, and its session's ticket
}

pub fn Relay.new<Address: Plain + Equal>(
  pairs: [Pair],
  max_wait: Duration,
  resend_for: Duration,
) -> Relay<Address> {
  var relay = Relay<Address> { max_wait, resend_for }
  for pair in pairs {
    for side in Side.all {
      id = SeatId { pair: pair.name, side }
      offer = relay.issue_ticket(id)
      relay.seats[id] = Seat { key: Key(pair.secret), offer }
    }
  }

  relay
}

fn Relay.issue_ticket(edit self, id: SeatId) -> u64 {
  loop {
    ticket = wire.random_id()
    if @tickets.has(ticket) { continue }
    @tickets[ticket] = id
    return ticket
  }
}

fn Relay.seat(self, id: SeatId) -> edit Seat<Address> {
  @seats.get(id) else panic("both sides of each pair keep their seats")
}

// Whether this is signed with the secret of the pair that it names, or the key of the session.
spec fn Relay.is_signed(self, datagram: [u8]) -> Bool {
  unsigned = signing.without_tag(datagram) else return false
  message = wire.decode(unsigned) else return false
  match message {
    :hello(hello) => @seats.get(SeatId { pair: hello.pair, side: hello.side }) is some(seat)
      and seat.key.has_signed(datagram)
    :frame(frame) => @key_for(frame.session) is some(key) and key.has_signed(datagram)
    :welcome(_) => false
  }
}

spec fn Relay.key_for(self, session: SessionId) -> Key? {
  id = try @tickets.get(session.ticket)
  seat = try @seats.get(id)
  if session.ticket == seat.offer {
    link.session_key(seat.key, session, :caller)
  } else {
    seat.call?.link.far_key
  }
}

// Handles a datagram, and adds what should be sent to `out`. One that isn't well formed and signed
// gets no reply.
pub fn Relay.receive(
  edit self,
  sender: Address,
  datagram: [u8],
  now: Duration,
  edit out: List<Datagram<Address>>,
) {
  // Whoever lacks the secret changes nothing, and is sent nothing.
  claim if not (old self).is_signed(datagram) {
    identical(self, old self) and out.size == old out.size
  }

  match take wire.decode(signing.without_tag(datagram) else return) else return {
    :hello(hello) => {
      bytes = @welcome(hello, datagram) else return
      out.push(Datagram { to: sender, bytes })
    }
    :frame(frame) => @receive_frame(sender, frame, datagram, now, edit out)
    :welcome(_) => {}
  }
}

// This changes nothing, so a recorded hello can't disturb a call.
fn Relay.welcome(self, hello: Hello, datagram: [u8]) -> List<u8>? {
  seat = try @seats.get(SeatId { pair: hello.pair, side: hello.side })
  if not seat.key.has_signed(datagram) or seat.call?.link.session == hello.current { return none }
  seat.key.sign(wire.encode(:welcome(SessionId { ticket: seat.offer, nonce: hello.nonce })))
}

fn Relay.receive_frame(
  edit self,
  sender: Address,
  take frame: Frame,
  datagram: [u8],
  now: Duration,
  edit out: List<Datagram<Address>>,
) {
  claim if not ((old self).key_for((old frame).session) is some(key) and key.has_signed(datagram)) {
    identical(self, old self) and out.size == old out.size
  }

  claim never uses Link.release except [Relay.pass_on, Relay.begin_call]
  claim never uses Link.send except [Relay.pass_on, Relay.begin_call]
  claim after Call.receive returned :accepted | :from_elsewhere { Relay.pass_on(now: now) called }
  claim before Relay.pass_on(_, source, _, _) {
    (old @tickets).get((old frame).session.ticket) == source
  }

  id = copy (@tickets.get(frame.session.ticket) else return)
  if frame.session.ticket == @seat(id).offer {
    link =
      Link(:relay, @seat(id).key, frame.session, @max_wait, @resend_for, now, frame.sends_twice)
    if not link.is_authentic(datagram) { return }
    @begin_call(id, link, now, edit out)
  }

  path = frame.path.id
  match @call(id).receive(sender, frame, datagram, now) {
    :forged => return
    :accepted => {}
    :from_elsewhere => {
      paired_with = @paired_with(id, now)
      out.push(@call(id).probe(path, sender, paired_with, now))
    }
  }

  @pass_on(id, now, edit out)
}

fn Relay.call(self, id: SeatId) -> edit Call<Address> {
  @seat(id).call else panic("a ticket is a seat's offer, or else its session's")
}

// The ticket of the other side's session, if some path may carry data to that side.
fn Relay.paired_with(self, id: SeatId, now: Duration) -> u64? {
  other = try @seat(id.opposite()).call
  if other.link.can_send(now) { other.link.session.ticket } else { none }
}

spec fn Call.home(self, path: PathId) -> Address? { (try @locators.get(path)).home }

spec fn Call.is_home(self, address: Address) -> Bool {
  any _, locator in @locators { locator.home == address }
}

// A frame `from_elsewhere` is accepted too, and its sender is worth a probe.
type Arrival = forged | accepted | from_elsewhere

fn Call.receive(
  edit self,
  sender: Address,
  take frame: Frame,
  datagram: [u8],
  now: Duration,
) -> Arrival {
  claim (result is :forged) == not (old @link).is_authentic(datagram)
  claim if result is :forged { identical(self, old self) }

  // No frame moves a path by where it came from. Only a signed receipt for a probe does, and only
  // if the path has no home, or is down, or its home has fallen silent.
  claim every path: PathId {
    @home(path) == (old self).home(path)
      or (old frame).path.id == path
        and (old frame).body is :report(report)
        and (old @locators).get(path) is some(before)
        and before.is_in_doubt(
          (old @link).route(path) is some(route) and paths.is_working(route, now),
          now,
        )
        and before.probes.value_of(report.receipt.newest) is some(to)
        and @home(path) == to
  }

  claim Locator.add_probe never called
  claim if result is not :forged and (old self).home((old frame).path.id) == sender {
    @locators.get((old frame).path.id)?.heard_at == now
  }

  (path, serial) = (frame.path.id, frame.serial)
  confirmed: u64? = if frame.body is :report(report) { report.receipt.newest } else { none }
  was_up = @link.route(path) is some(before) and before.meter.is_up(now)
  if @link.receive(frame, datagram, now) is :forged { return :forged }

  edit locator = @locators.get_or_insert_by(path, () => Locator())
  locator.hear(sender, now)

  // Only a report earns a probe, so a forged address is never sent more than it seemed to send.
  locator.confirm(confirmed else return :accepted, was_up, now)
  route = @link.route(path) else panic("a frame adds its path")
  is_worth_probing = locator.home != sender
    and locator.is_in_doubt(route.meter.is_up(now), now)
    and route.tally.is_recent(serial, now)
  if is_worth_probing { :from_elsewhere } else { :accepted }
}

fn Call.probe(
  edit self,
  path: PathId,
  to: Address,
  paired_with: u64?,
  now: Duration,
) -> Datagram<Address> {
  // The probe is recorded with the serial that it has, and the address that it goes to.
  claim last Link.probe(_, each, _, _) returned some((serial, bytes))
    and each == path
    and result.bytes == bytes
    and result.to == to
    and @locators.get(path) is some(locator)
    and locator.probes.value_of(serial) == to
  claim every each: PathId { @home(each) == (old self).home(each) }

  (serial, bytes) = @link.probe(path, paired_with, now) else panic("a frame adds its path")
  @locators.get_or_insert_by(path, () => Locator()).add_probe(serial, to)
  Datagram { to, bytes }
}

fn Relay.begin_call(
  edit self,
  id: SeatId,
  take link: Link,
  now: Duration,
  edit out: List<Datagram<Address>>,
) {
  @forward(id, @end_call(id), now, edit out)
  offer = @issue_ticket(id)
  edit seat = @seat(id)
  seat.offer = offer
  seat.call = Call { link }
  Log.line("{id.pair}: the {id.side} has joined")
}

// Returns what the session was holding back.
fn Relay.end_call(edit self, id: SeatId) -> List<Item> {
  claim stream.is_run(result)

  call = @seat(id).call.take() else return []
  @tickets.swap_remove(call.link.session.ticket)
  (take call.link).finish()
}

spec fn Relay.link_of(self, id: SeatId) -> Link? { (try (try @seats.get(id)).call).link }

// Joins the two hops: what's due from one side's session goes into the other's.
fn Relay.pass_on(edit self, source: SeatId, now: Duration, edit out: List<Datagram<Address>>) {
  // While both sessions last, the second's numbers are the first's plus a constant. Each has the
  // packet that came from the source, or else a gap in place of one that didn't.
  claim if (old self).link_of(source) is some(inbound)
      and (old self).link_of(source.opposite()) is some(outbound)
      and @link_of(source.opposite()) is some(after) {
    @link_of(source) is some(drained)
      and drained.reorder.is_waiting(now)
      and after.sent.extends(outbound.sent)
      and after.sent.count - drained.reorder.next == outbound.sent.count - inbound.reorder.next
      and every number in inbound.reorder.next..drained.reorder.next {
        after.sent.payloads.get(number + outbound.sent.count - inbound.reorder.next)
          == if inbound.reorder.holds(number) is some(:packet(packet)) {
            packet.payload
          } else {
            none
          }
      }
  }

  edit link = @call(source).link
  spec start = link.reorder.next
  items = link.release(now)
  spec end = link.reorder.next
  prove every number in start..end {
    any item in items { item.first() <= number <= item.last() }
  } by {
    stream.a_run_has_each_number(items, start, end, number)
  }

  @forward(source, items, now, edit out)
}

// Passes what one side sent to the other, if that has joined.
fn Relay.forward(
  edit self,
  source: SeatId,
  take items: List<Item>,
  now: Duration,
  edit out: List<Datagram<Address>>,
) {
  proved require stream.is_run(items)

  // The other side's session carries on with these items, unless it runs out of numbers and ends.
  claim if (old self).link_of(source.opposite()) is some(before) {
    if @link_of(source.opposite()) is some(after) {
      after.sent.passes_on(old items, before.sent)
        and identical(@link_of(source), (old self).link_of(source))
    } else {
      Call.send returned false
    }
  }

  claim every id: SeatId {
    if id.pair != source.pair { identical(@seats.get(id), (old @seats).get(id)) }
  }

  if items.is_empty() { return }
  id = source.opposite()
  edit call = @seat(id).call else return
  if call.send(items, now, edit out) { return }
  Log.line("{id.pair}: the {id.side}'s session has run out of packet numbers")
  held = @end_call(id)

  // If this session has run out too, its next packet will end it.
  if edit @seat(source).call is some(other) { _ = other.send(held, now, edit out) }
}

// Returns false if the session has to be replaced.
fn Call.send(
  edit self,
  take items: List<Item>,
  now: Duration,
  edit out: List<Datagram<Address>>,
) -> Bool {
  proved require stream.is_run(items)
  claim if result { @link.sent.passes_on(old items, old @link.sent) }
  claim if not result {
    (old items).last() is some(last)
      and old @link.sent.count + last.last() - (old items)[0].first() >= 1 << 62
  }

  // They go nowhere but to the homes of this session's paths.
  claim identical(@locators, old @locators)
  claim every at in old out.size..out.size { @is_home(out[at].to) }

  for at, item in take items {
    invariant @link.sent.passes_on((old items)[..at], old @link.sent)

    var frames = List<Outgoing>()
    @link.send(item.unnumbered(), now, edit frames) catch _ { return false }
    @address(frames, edit out)
  }

  true
}

fn Call.address(self, take frames: List<Outgoing>, edit out: List<Datagram<Address>>) {
  // Each frame goes to its path's home, and nowhere else.
  claim every at in old out.size..out.size { @is_home(out[at].to) }
  claim out
    == old out + (old frames).filter_map(frame => if @home(frame.path) is some(to) {
      Datagram { to, bytes: frame.bytes }
    } else {
      none
    })

  for frame in take frames {
    to = @locators.get(frame.path)?.home else continue
    out.push(Datagram { to, bytes: take frame.bytes })
  }
}

// How many kept packets a session may be sent in one tick. When many devices come back together,
// sending all their backlogs at once would stop every other call for seconds.
fn Relay.allowance(self, now: Duration) -> Int {
  backlogs = @seats.count(
    (_, seat) => seat.call is some(call)
      and call.link.outbox.kept.size >= large_backlog
      and call.link.can_send(now)
  )
  window.ceil_div(max(backlogs, 1))
}

// Declares the gaps that are overdue, and sends the packets, parity and reports that are due.
pub fn Relay.tick(edit self, now: Duration, edit out: List<Datagram<Address>>) {
  claim never uses Link.release except [Relay.pass_on]
  claim never uses Link.send except [Relay.pass_on]

  allowance = @allowance(now)
  for id in @seats.filter_map((id, seat) => if seat.call is none { none } else { copy id }) {
    paired_with = @paired_with(id, now)
    edit call = @seat(id).call else continue
    var frames = List<Outgoing>()
    homeless = call.locators.filter_map((path, each) => if each.home is none { path } else { none })
    call.link.tick(paired_with, now, edit frames, homeless, allowance)
    call.address(frames, edit out)
    @pass_on(id, now, edit out)
  }
}
