// Parity over a stream: the sender closes groups of packets, and the receiver finds the group that
// lacks just one.
import sorted { SortedMap }
import ./parity { Parity, Sum, max_group_size, rebuilds_what_was_sent }
import ./reorder { max_held }
import ./stream { Count, History, Number, Packet, Payload, max_count }

pub const group_size = 4

// A group that's still short after this long is closed anyway, so that thin traffic is covered too.
pub const max_group_age = 50ms

data Group { first: Number, payloads: List<Payload>, deadline: Duration }
  where 1 <= payloads.size <= group_size and first <= max_count - payloads.size

fn Group.continues_with(self, number: Number) -> Bool {
  number == @first + @payloads.size and @payloads.size < group_size
}

pub type Grouper { open: Group? = none }

pub fn Grouper.new() -> Grouper { Grouper {} }

pub spec fn Grouper.is_true_to(self, sent: History) -> Bool {
  group = @open else return true
  group.first + group.payloads.size <= sent.count
    and every i, payload in group.payloads { sent.payloads.get(group.first + i) == payload }
}

// Whether this packet is waiting for its parity, which is due by `time`.
pub spec fn Grouper.owes(self, number: Int, time: Duration) -> Bool {
  @open is some(group)
    and group.first <= number < group.first + group.payloads.size
    and group.deadline <= time
}

// Returns a parity if that's due. A group's numbers run in a row, so a jump closes it.
pub fn Grouper.add(edit self, take packet: Packet, now: Duration) -> Parity? {
  claim every sent: History {
    if (old self).is_true_to(sent) and sent.has(old packet) {
      @is_true_to(sent) and if result is some(parity) { parity.is_true_to(sent) }
    }
  }

  // No packet is left out of every group.
  claim covers(result, (old packet).number)
    or @owes((old packet).number, max(now + 50ms, (old @open)?.deadline else now))
  claim every number: Int, time: Duration {
    if (old self).owes(number, time) { covers(result, number) or @owes(number, time) }
  }

  if edit @open is some(group) and group.continues_with(packet.number) {
    group.payloads.push(take packet.payload)
    return if group.payloads.size == group_size { @close() } else { none }
  }

  parity = @close()
  @open = Group { first: packet.number, payloads: [packet.payload], deadline: now + max_group_age }
  parity
}

pub spec fn covers(parity: Parity?, number: Int) -> Bool {
  parity is some(each) and each.first <= number < each.first + each.count
}

pub fn Grouper.close_if_old(edit self, now: Duration) -> Parity? {
  claim every sent: History {
    if (old self).is_true_to(sent) {
      @is_true_to(sent) and if result is some(parity) { parity.is_true_to(sent) }
    }
  }

  claim every number: Int, time: Duration {
    if (old self).owes(number, time) {
      covers(result, number) or time > now and @owes(number, time)
    }
  }

  if @open is some(group) and now >= group.deadline { @close() } else { none }
}

fn Grouper.close(edit self) -> Parity? {
  claim @open is none
  claim every sent: History {
    if (old self).is_true_to(sent) and result is some(parity) { parity.is_true_to(sent) }
  }

  claim every number: Int, time: Duration {
    if (old self).owes(number, time) { covers(result, number) }
  }

  group = try @open.take()
  prove every sent: History {
    if (old self).is_true_to(sent) {
      sent.between(group.first, group.first + group.payloads.size) == group.payloads
    }
  }

  Parity { first: group.first, count: group.payloads.size, sum: Sum.of(group.payloads) }
}

pub type Rebuilder {
  next: Count = 0,  // Nothing below this is still wanted.
  payloads: SortedMap<Int, Payload> = SortedMap(),
  parities: SortedMap<Int, Parity> = SortedMap(),  // those that can't be used yet, by first number
}
  claim @payloads.is_valid() and @parities.is_valid() and @parities.size <= 4096
  claim every first: Int {
    if @parities.value_of(first) is some(parity) { parity.first == first }
  }

pub fn Rebuilder.new() -> Rebuilder {
  claim every sent: History { result.is_true_to(sent) }

  Rebuilder {}
}

pub spec fn Rebuilder.is_true_to(self, sent: History) -> Bool {
  (every number: Int {
    if @payloads.value_of(number) is some(payload) { sent.payloads.get(number) == payload }
  })
    and every first: Int {
      if @parities.value_of(first) is some(parity) { parity.is_true_to(sent) }
    }
}

spec fn Rebuilder.keeps(self, number: Int) -> Bool { @payloads.value_of(number) is not none }

// Whether `lost` is still wanted, and is the only packet of this parity's group that isn't here.
spec fn Rebuilder.lacks_only(self, lost: Int, parity: Parity) -> Bool {
  lost >= @next
    and covers(parity, lost)
    and every number in parity.first..parity.first + parity.count {
      @keeps(number) == (number != lost)
    }
}

// Returns another packet, if this one lets it be rebuilt.
pub fn Rebuilder.add_packet(edit self, packet: Packet) -> Packet? {
  claim every sent: History {
    if (old self).is_true_to(sent) and sent.has(packet) {
      @is_true_to(sent) and if result is some(rebuilt) { sent.has(rebuilt) }
    }
  }

  // It's kept for as long as it could help, and if it leaves a kept parity one short, that's used.
  claim every number: Int {
    if (old self).keeps(number) or number == packet.number and number > @next - 8 { @keeps(number) }
  }

  claim every sent: History, first: Int, lost: Int {
    if (old self).is_true_to(sent)
        and sent.has(packet)
        and not (old self).keeps(packet.number)
        and (old @parities).value_of(first) is some(parity)
        and covers(parity, packet.number)
        and @lacks_only(lost, parity) {
      result is not none
    }
  }

  if packet.number <= @next - max_group_size or @payloads.has(packet.number) { return none }
  _ = @payloads.put(packet.number, packet.payload)
  for first in packet.number - max_group_size + 1..=packet.number {
    invariant every sent: History {
      if (old self).is_true_to(sent) and sent.has(packet) { @is_true_to(sent) }
    }

    invariant every other: Int {
      if other >= first { @parities.value_of(other) == (old @parities).value_of(other) }
    }

    invariant every sent: History, other: Int, lost: Int {
      not (other < first
        and (old self).is_true_to(sent)
        and sent.has(packet)
        and (old @parities).value_of(other) is some(parity)
        and covers(parity, packet.number)
        and @lacks_only(lost, parity))
    }

    if @parities.remove(first) is some(parity) and @add_parity(parity) is some(rebuilt) {
      return rebuilt
    }
  }

  none
}

// Returns the packet that this lets be rebuilt, if there is one.
pub fn Rebuilder.add_parity(edit self, take parity: Parity) -> Packet? {
  // What's rebuilt is the packet that was sent with that number.
  claim every sent: History {
    if (old self).is_true_to(sent) and (old parity).is_true_to(sent) {
      @is_true_to(sent) and if result is some(rebuilt) { sent.has(rebuilt) }
    }
  }

  // One loss in a group is always rebuilt.
  claim every sent: History, lost: Int {
    if (old self).is_true_to(sent)
        and (old parity).is_true_to(sent)
        and (old self).lacks_only(lost, old parity) {
      result?.number == lost
    }
  }

  // With more than one missing, it's kept until the others come, if there's room.
  claim every a: Int, b: Int {
    if a < b
        and covers(old parity, a)
        and covers(old parity, b)
        and b >= @next
        and not @keeps(a)
        and not @keeps(b)
        and old @parities.size < 4096 {
      @parities.value_of((old parity).first) == old parity
    }
  }

  claim identical(self, Rebuilder { ..old self, parities: @parities })
  claim every first: Int {
    if first != (old parity).first { @parities.value_of(first) == (old @parities).value_of(first) }
  }

  end = parity.first + parity.count
  if end <= @next { return none }

  lost = try @first_missing(parity.first, end)
  if @first_missing(lost + 1, end) is not none {
    if @parities.size < max_held { _ = @parities.put(parity.first, parity) }
    return none
  }

  others = @between(parity.first, lost) + @between(lost + 1, end)
  prove every sent: History {
    if @is_true_to(sent) and parity.is_true_to(sent) {
      parity.sum.rebuild(others) == sent.payloads.get(lost)
    }
  } by {
    rebuilds_what_was_sent(parity, sent, lost, others)
  }

  Packet { number: lost, payload: try parity.sum.rebuild(others) }
}

fn Rebuilder.first_missing(self, start: Count, end: Count) -> Number? {
  claim if result is some(number) { start <= number < end and not @keeps(number) }
  claim every number in start..(result else end) { @keeps(number) }

  for number in start..end {
    if not @payloads.has(number) { return number }
  }

  none
}

fn Rebuilder.between(self, start: Count, end: Count) -> List<Payload> {
  proved require start <= end and every number in start..end { @keeps(number) }
  claim result.size == end - start
    and every i, payload in result { @payloads.value_of(start + i) == payload }

  var payloads = List<Payload>()
  for number in start..end {
    payloads.push(@payloads.get(number) else panic("none is missing"))
  }

  payloads
}

// Drops what can't help to rebuild `next` or a later packet.
pub fn Rebuilder.forget_before(edit self, next: Count) {
  claim every sent: History {
    if (old self).is_true_to(sent) { @is_true_to(sent) }
  }

  claim @next == next
  claim every number: Int {
    @keeps(number) == ((old self).keeps(number) and number > next - 8)
  }

  claim every first: Int {
    @parities.value_of(first)
      == if first > next - 8 { (old @parities).value_of(first) } else { none }
  }

  @next = next
  oldest = next - max_group_size + 1
  while @payloads.first() is some(entry) and entry.key < oldest { _ = @payloads.pop_first() }
  while @parities.first() is some(entry) and entry.key < oldest {
    invariant every first: Int {
      @parities.value_of(first) == (old @parities).value_of(first)
        or first < oldest and @parities.value_of(first) is none
    }

    _ = @parities.pop_first()
  }
}
