// When a link sends each packet, gap, parity and report.
part of link

// The session has used up its packet numbers, so it has to be replaced.
pub data OutOfNumbers {}

// Gives a packet or a gap this link's next numbers, and sends it. A packet is also kept, in case
// it's lost or can't go yet.
pub fn Link.send(edit self, take item: Item, now: Duration, edit out: List<Outgoing>)
    fails OutOfNumbers {
  spec size = (old item).last() - (old item).first() + 1
  claim fails == (old @sent.count + size > 1 << 62)
  claim if succeeds { @sent == (old @sent).then(old item) } else { identical(self, old self) }
  claim @receives_as(old self)

  // It's sent under those numbers, and a packet joins a group, whose parity is sent too.
  claim if succeeds and (old item) is :gap(_) {
    any Link.send_or_drop(_, body, _, _) returned _ {
      body is :item(each) and each.first() == old @sent.count and each.last() + 1 == @sent.count
    }
  }

  claim before Link.send_new(_, packet, _, _) { packet.number == old @sent.count }
  claim if succeeds and (old item) is :packet(_) {
    any Grouper.add(_, packet, _) returned _ { packet.number == old @sent.count }
  }

  claim Link.send_new.calls.size == if succeeds and (old item) is :packet(_) { 1 } else { 0 }

  claim if succeeds and (old item) is :packet(_) and @outbox.resend_for > 0s {
    any each in @outbox.kept {
      each.packet.number == old @sent.count and each.numbered_at == now
    }
  }

  claim after Grouper.add returned some(parity) { Link.send_or_drop(body: :parity(parity)) called }

  first = @count
  span = item.last() - item.first()
  if span >= max_count - first { fail OutOfNumbers {} }

  // A backlog goes as soon as it can. If this overtook it, the far end's wait for it would begin.
  @outbox.expire(@count, now)
  if not @outbox.kept.is_empty() and @send_kept(0, now, edit out) { @catch_up(now, edit out) }

  @count = first + span + 1
  @sent = proof_only(@sent.then(item))
  match take item {
    :gap(_) => @send_or_drop(:item(:gap(Gap { first, last: first + span })), now, edit out)
    :packet(original) => {
      packet = Packet { number: first, payload: take original.payload }
      @numbered_at = proof_only(@numbered_at.with_entry(first, now))
      sending = @send_new(packet, now, edit out)
      @outbox.keep(packet, sending, now)
      if @grouper.add(packet, now) is some(parity) { @send_or_drop(:parity(parity), now, edit out) }
    }
  }
}

// Whether a first sending has to wait, because it could get earlier packets declared.
fn Link.must_hold(self, size: u16, numbered_at: Duration, now: Duration) -> Bool {
  // Nothing begins to wait unless two paths are up.
  claim if result and not @is_holding {
    any one in @routes {
      paths.is_working(one, now) and any other in @routes {
        other.label.id != one.label.id and paths.is_working(other, now)
      }
    }
  }

  if @is_holding { return true }
  best = @routes[paths.choose(@routes, @start, size, now) else return false]

  // One that can't wait takes its chance, unless loss shows that the path's queue is overflowing.
  (@outbox.can_keep(numbered_at, now + tick_interval * 2) or best.meter.is_dropping())
    and paths.could_overtake(@routes, best, @max_lead(), now)
}

// A gap or a parity isn't kept, so one that has to wait is never sent.
fn Link.send_or_drop(edit self, take body: Body, now: Duration, edit out: List<Outgoing>) {
  proved require body.is_true_to(@sent) and body is not :item(:packet(_))
  claim (old self).must_hold(wire.datagram_size(old body), now, now)
    or Link.send_data(body: old body) called

  if not @must_hold(wire.datagram_size(body), now, now) { _ = @send_data(body, now, edit out) }
}

// Returns the sending on the best path, whose fate alone decides on copies. To wait for news of a
// slower second path could use up the far end's wait.
fn Link.send_new(edit self, packet: Packet, now: Duration, edit out: List<Outgoing>) -> Sending? {
  proved require @sent.has(packet) and @is_new(packet, now)

  // Unless it has to wait, it goes by two different paths just when the session asks for that, and
  // two may carry data.
  spec has_one = any route in old @routes { may_carry_data(old @routes, route, old @start, now) }
  claim if (old self).must_hold(wire.packet_size(packet), now, now) {
    result is none and out == old out
  } else if @sends_twice and paths.two_may_carry_data(old @routes, @start, now) {
    out.size == old out.size + 2 and out[out.size - 2].path != out[out.size - 1].path
  } else {
    out.size == old out.size + if has_one { 1 } else { 0 }
  }

  claim before Link.send_data(_, body, _, _) { body == :item(:packet(packet)) }

  if @must_hold(wire.packet_size(packet), now, now) {
    @is_holding = @outbox.resend_for > 0s
    return none
  }

  best = try @send_data(:item(:packet(packet)), now, edit out)
  if @sends_twice {
    _ = @send_data(:item(:packet(packet)), now, edit out, taken: best.path)
  }

  best
}

// Sends the kept packets that are due, oldest first.
fn Link.catch_up(edit self, now: Duration, edit out: List<Outgoing>) {
  @outbox.expire(@count, now)
  @is_holding = false
  if @outbox.kept.is_empty() or not @can_send(now) { return }
  for at in 0..@outbox.kept.size {
    _ = @send_kept(at, now, edit out)
    if @is_holding { return }
  }
}

// Sends the packet at this position in the outbox if it's due, and returns whether it did.
fn Link.send_kept(edit self, at: Int, now: Duration, edit out: List<Outgoing>) -> Bool {
  require 0 <= at < @outbox.kept.size

  kept = @outbox.kept[at]
  if not @is_due(kept, now) { return false }
  is_first = kept.last_sending is none
  size = wire.packet_size(kept.packet)
  if @allowance <= 0 or is_first and @must_hold(size, kept.numbered_at, now) {
    @is_holding = true
    return false
  }

  @answer_returns(now, edit out)
  sending = @send_data(:item(:packet(@outbox.kept[at].packet)), now, edit out) else return false
  @outbox.note_sent(at, sending)
  @allowance -= 1
  true
}

fn Link.is_due(self, kept: Kept, now: Duration) -> Bool {
  claim if result { now - kept.numbered_at < @outbox.resend_for }

  outlook = @outlook(kept, now)
  if outlook is :on_its_way or @outbox.is_too_old(kept, now) { return false }
  at = paths.choose(@routes, @start, wire.packet_size(kept.packet), now) else return false
  best = @routes[at]

  // On the same path, a copy of one that may yet come would queue behind it or be lost with it.
  if outlook is not :lost and kept.last_sending?.path == best.label.id { return false }
  if outlook is :too_slow and best.meter.is_crowded(now) { return false }
  if kept.deadline is some(deadline) and best.meter.would_miss(deadline, now) { return false }
  not best.meter.is_swamped()
}

// A packet that hasn't been sent yet counts as lost.
fn Link.outlook(self, kept: Kept, now: Duration) -> Outlook {
  last = kept.last_sending else return :lost
  route = @route(last.path) else panic("no path is ever removed")
  missing_at = @outbox.acked_at else return :on_its_way
  outlook = route.meter.outlook(last.trip, missing_at, kept.deadline, now)
  if outlook is not :on_its_way | :too_slow { return outlook }

  // Most packets are due too soon for any path to be far ahead, which spares them a choice of path.
  due_at = route.meter.due_at(last.trip.serial) else return outlook
  if due_at <= missing_at + @max_lead() { return outlook }
  size = wire.packet_size(kept.packet)
  best = @routes[paths.choose(@routes, @start, size, now) else return outlook]
  is_stuck = route.meter.is_much_slower_than(best.meter)
    and due_at > best.meter.expected_arrival(size, now) + @max_lead()
  if is_stuck { :stuck } else { outlook }
}

// How far a frame may arrive ahead of an earlier packet, for which it begins the wait. The other
// half of that wait is for estimates that are wrong, and for copies.
fn Link.max_lead(self) -> Duration { @far_wait / 2 }

// Sends the packets, parity and reports that are due. The relay skips the paths that have no
// address.
pub fn Link.tick(
  edit self,
  paired_with: u64?,
  now: Duration,
  edit out: List<Outgoing>,
  skipped: [PathId] = [],
  allowance: Int = window,
) {
  claim @receives_as(old self)
  claim Grouper.close_if_old(now: now) called
  claim after Grouper.close_if_old returned some(parity) {
    Link.send_or_drop(body: :parity(parity)) called
  }

  // However many packets are kept for an end that's out of reach, none of them is gone through.
  claim if every route in old @routes { not may_carry_data(old @routes, route, old @start, now) } {
    Link.is_due never called
  }

  @paired_with = paired_with
  @allowance = allowance
  @catch_up(now, edit out)
  if @grouper.close_if_old(now) is some(parity) { @send_or_drop(:parity(parity), now, edit out) }
  if now < @next_report_at { return }
  @next_report_at = now + report_interval

  // The count goes only where a packet would. Otherwise it could overtake them, and begin the wait.
  data_path = paths.choose(@routes, @start, wire.max_datagram_size, now)
  count = if @must_hold(wire.max_datagram_size, now, now) { 0 } else { @count }
  ack = @reorder.ack()
  for at in 0..@routes.size {
    route = @routes[at]
    if skipped.has(route.label.id) { continue }
    if @end is :relay and now - route.tally.receipt.arrived_at > quiet_after { continue }
    @send_report(at, if data_path == at { count } else { 0 }, ack, now, edit out)
  }
}
