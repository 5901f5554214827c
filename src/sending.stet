// When a link sends each packet, gap, parity and report.
//
// A frame that shows a number begins the far end's wait for all earlier ones. So nothing new may
// pass a packet that's waiting here, or get far ahead of one that's queued on another path.
// - A new packet goes at once, unless `hold_on_first_sending` gives a reason for it to wait.
// - A kept packet goes when copies.stet finds it due, unless `hold_on_kept` gives one.
// - A gap, a parity or a report's count goes at once or never, as `may_announce` says.
//
// Those rules change nothing, and link.stet's `send_` functions never hold anything back.
part of link

// Why a packet has to wait in the outbox. Later ones wait behind it.
type Hold = could_overtake | allowance_spent

// The session has used up its packet numbers, so it has to be replaced.
pub data OutOfNumbers {}

// Gives a packet or a gap this link's next numbers, and sends it. A packet is also kept, in case
// it's lost or can't go yet.
pub fn Link.send(edit self, take item: Unnumbered, now: Duration, edit out: List<Outgoing>)
    fails OutOfNumbers {
  spec size = if (old item) is :gap(count) { count } else { 1 }
  claim fails == (old @sent.count + size > 1 << 62)
  claim if succeeds { @sent == (old @sent).then(old item) } else { identical(self, old self) }
  claim @receives_as(old self)

  // A packet goes under its number, just if there's no hold on it.
  claim before Link.send_new(_, packet, _, _) { packet.number == old @sent.count }
  claim if succeeds and (old item) is :packet(payload) {
    last Link.hold_on_first_sending(_, packet, time, age) returned hold
      and packet == Packet { number: old @count, payload }
      and age == 0s
      and time == now
      and Link.send_new.calls.size == if hold is none { 1 } else { 0 }
  } else {
    Link.send_new never called
  }

  claim before Outbox.keep(_, _, sending, _) { sending is none or Link.send_new called }
  claim never uses Link.transmit except [Link.send_new, Link.send_kept, Link.announce]

  // Either way it joins a group, and it's kept.
  claim if succeeds and (old item) is :packet(_) {
    any Grouper.add(_, packet, _) returned _ { packet.number == old @sent.count }
  }

  claim if succeeds and (old item) is :packet(_) and @outbox.resend_for > 0s {
    any each in @outbox.kept {
      each.packet.number == old @sent.count and each.numbered_at == now
    }
  }

  // A gap is announced under its numbers, and so is the parity of a group that closes.
  claim if succeeds and (old item) is :gap(_) {
    any Link.announce(_, body, _, _) returned _ {
      body is :item(each) and each.first() == old @sent.count and each.last() + 1 == @sent.count
    }
  }

  claim after Grouper.add returned some(parity) { Link.announce(body: :parity(parity)) called }

  first = @count
  if item.count() > max_count - first { fail OutOfNumbers {} }

  // A backlog goes as soon as it can. If this overtook it, the far end's wait for it would begin.
  @outbox.expire(@count, now)
  if @outbox.kept.first() is some(oldest) and @is_due(oldest, now) {
    @hold = @hold_on_kept(oldest, now)
    if @hold is none {
      @send_kept(0, now, edit out)
      @catch_up(now, edit out)
    }
  }

  @count = first + item.count()
  @sent = proof_only(@sent.then(item))
  match take item {
    :gap(_) => @announce(:item(:gap(Gap { first, last: @count - 1 })), now, edit out)
    :packet(payload) => {
      packet = Packet { number: first, payload }
      @numbered_at = proof_only(@numbered_at.with_entry(first, now))
      hold = @hold_on_first_sending(packet, now, age: 0s)
      sending = if hold is none { @send_new(packet, now, edit out) } else { none }
      @outbox.keep(packet, sending, now)
      if @outbox.resend_for > 0s { @hold = hold }  // With 0s it isn't kept, so it holds up nothing.
      if @grouper.add(packet, now) is some(parity) { @announce(:parity(parity), now, edit out) }
    }
  }
}

// Sends the packets, parity and reports that are due. The relay skips the paths that have no
// address.
pub fn Link.tick(
  edit self,
  paired_with: u64?,
  now: Duration,
  edit out: List<Outgoing>,
  skipped: [PathId] = [],
  allowance: Int = window,
) {
  claim @receives_as(old self)
  claim Grouper.close_if_old(now: now) called
  claim after Grouper.close_if_old returned some(parity) {
    Link.announce(body: :parity(parity)) called
  }

  // However many packets are kept for an end that's out of reach, none of them is gone through.
  claim if every route in old @routes { not may_carry_data(old @routes, route, old @start, now) } {
    Link.is_due never called
  }

  @paired_with = paired_with
  @allowance = allowance
  @catch_up(now, edit out)
  if @grouper.close_if_old(now) is some(parity) { @announce(:parity(parity), now, edit out) }
  if now < @next_report_at { return }
  @next_report_at = now + report_interval

  // The count goes only where a packet would. Otherwise it could overtake them, and begin the wait.
  data_path = paths.choose(@routes, @start, wire.max_datagram_size, now)
  count = if @may_announce(wire.max_datagram_size, now) { @count } else { 0 }
  ack = @reorder.ack()
  for at in 0..@routes.size {
    route = @routes[at]
    if skipped.has(route.label.id) { continue }
    if @end is :relay and now - route.tally.receipt.arrived_at > quiet_after { continue }
    @send_report(at, if data_path == at { count } else { 0 }, ack, now, edit out)
  }
}

// Sends the kept packets that are due, oldest first, until one has to wait.
fn Link.catch_up(edit self, now: Duration, edit out: List<Outgoing>) {
  @outbox.expire(@count, now)
  @hold = none
  if @outbox.kept.is_empty() or not @can_send(now) { return }
  for at in 0..@outbox.kept.size {
    if not @is_due(@outbox.kept[at], now) { continue }
    @hold = @hold_on_kept(@outbox.kept[at], now)
    if @hold is not none { return }
    @send_kept(at, now, edit out)
  }
}

// Sends a gap or a parity. Neither is kept, so one that can't go now is dropped.
fn Link.announce(edit self, take body: Body, now: Duration, edit out: List<Outgoing>) {
  proved require body.is_true_to(@sent) and body is not :item(:packet(_))
  claim if (old self).may_announce(wire.datagram_size(old body), now) {
    Link.send_data(body: old body) called
  }

  if @may_announce(wire.datagram_size(body), now) { _ = @send_data(body, now, edit out) }
}

// A copy shows no new number, so only the allowance can make it wait.
fn Link.hold_on_kept(self, kept: Kept, now: Duration) -> Hold? {
  if @allowance <= 0 { return :allowance_spent }
  if kept.last_sending is not none { return none }
  @hold_on_first_sending(kept.packet, now, age: now - kept.numbered_at)
}

fn Link.hold_on_first_sending(self, packet: Packet, now: Duration, age: Duration) -> Hold? {
  // Nothing begins to wait unless two paths are up.
  claim result is none or @hold is not none or paths.two_are_working(@routes, now)

  if @hold is not none { return @hold }
  if @must_give_way(wire.packet_size(packet), now, age) { :could_overtake } else { none }
}

// Whether a gap, a parity or a report's count may go. Each is judged as a new packet would be.
fn Link.may_announce(self, size: u16, now: Duration) -> Bool {
  claim result or @hold is not none or paths.two_are_working(@routes, now)

  @hold is none and not @must_give_way(size, now, age: 0s)
}

// Whether something of this age has to stay back, because it could get earlier packets declared.
fn Link.must_give_way(self, size: u16, now: Duration, age: Duration) -> Bool {
  best = @best_route(size, now) else return false

  // One that can't wait for the next tick, even a late one, takes its chance. But it has no chance
  // if loss shows that the path's queue is overflowing.
  (@outbox.can_keep(age + tick_interval * 2) or best.meter.is_dropping())
    and paths.could_overtake(@routes, best, @max_lead(), now)
}

// How far a frame may arrive ahead of an earlier packet, for which it begins the wait. The other
// half of that wait is for estimates that are wrong, and for copies.
fn Link.max_lead(self) -> Duration { @far_wait / 2 }
