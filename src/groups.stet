// Parity over a stream: the sender closes groups of packets, and the receiver finds the group that
// lacks just one.
import sorted { SortedMap }
import ./parity { Parity, Sum, max_group_size }
import ./reorder { max_held }
import ./stream { Count, History, Number, Packet, Payload, max_count }

pub const group_size = 4

// A group that's still short after this long is closed anyway, so that thin traffic is covered too.
pub const max_group_age = 50ms

data Group { first: Number, payloads: List<Payload>, deadline: Duration }
  where 1 <= payloads.size <= group_size and first <= max_count - payloads.size

fn Group.continues_with(self, number: Number) -> Bool {
  number == @first + @payloads.size and @payloads.size < group_size
}

pub type Grouper { open: Group? = none }

pub fn Grouper.new() -> Grouper { Grouper {} }

pub spec fn Grouper.is_true_to(self, sent: History) -> Bool {
  group = @open else return true
  every i, payload in group.payloads { sent.payloads.get(group.first + i) == payload }
}

// Whether this packet is waiting for its parity, which is due by `time`.
pub spec fn Grouper.owes(self, number: Int, time: Duration) -> Bool {
  @open is some(group)
    and group.first <= number < group.first + group.payloads.size
    and group.deadline <= time
}

// Returns a parity if that's due. A group's numbers run in a row, so a jump closes it.
pub fn Grouper.add(edit self, take packet: Packet, now: Duration) -> Parity? {
  claim every sent: History {
    if (old self).is_true_to(sent) and sent.has(old packet) {
      @is_true_to(sent) and if result is some(parity) { parity.is_true_to(sent) }
    }
  }

  // No packet is left out of every group.
  claim covers(result, (old packet).number)
    or @owes((old packet).number, max(now + 50ms, (old @open)?.deadline else now))
  claim every number: Int, time: Duration {
    if (old self).owes(number, time) { covers(result, number) or @owes(number, time) }
  }

  if edit @open is some(group) and group.continues_with(packet.number) {
    group.payloads.push(take packet.payload)
    return if group.payloads.size == group_size { @close() } else { none }
  }

  parity = @close()
  @open = Group { first: packet.number, payloads: [packet.payload], deadline: now + max_group_age }
  parity
}

pub spec fn covers(parity: Parity?, number: Int) -> Bool {
  parity is some(each) and each.first <= number < each.first + each.count
}

pub fn Grouper.close_if_old(edit self, now: Duration) -> Parity? {
  claim every sent: History {
    if (old self).is_true_to(sent) {
      @is_true_to(sent) and if result is some(parity) { parity.is_true_to(sent) }
    }
  }

  claim every number: Int, time: Duration {
    if (old self).owes(number, time) {
      covers(result, number) or time > now and @owes(number, time)
    }
  }

  if @open is some(group) and now >= group.deadline { @close() } else { none }
}

fn Grouper.close(edit self) -> Parity? {
  claim @open is none
  claim every sent: History {
    if (old self).is_true_to(sent) and result is some(parity) { parity.is_true_to(sent) }
  }

  claim every number: Int, time: Duration {
    if (old self).owes(number, time) { covers(result, number) }
  }

  group = try @open.take()
  prove every sent: History {
    if (old self).is_true_to(sent) {
      sent.between(group.first, group.first + group.payloads.size) == group.payloads
    }
  }

  Parity { first: group.first, count: group.payloads.size, sum: Sum.of(group.payloads) }
}

pub type Rebuilder {
  next: Count = 0,  // Nothing below this is still wanted.
  payloads: SortedMap<Int, Payload> = SortedMap(),
  parities: SortedMap<Int, Parity> = SortedMap(),  // those that can't be used yet, by first number
}

pub fn Rebuilder.new() -> Rebuilder { Rebuilder {} }

// Returns another packet, if this one lets it be rebuilt.
pub fn Rebuilder.add_packet(edit self, packet: Packet) -> Packet? {
  if packet.number <= @next - max_group_size or @payloads.has(packet.number) { return none }
  _ = @payloads.put(packet.number, packet.payload)
  for first in packet.number - max_group_size + 1..=packet.number {
    if @parities.remove(first) is some(parity) and @add_parity(parity) is some(rebuilt) {
      return rebuilt
    }
  }

  none
}

// Returns the packet that this lets be rebuilt, if there is one.
pub fn Rebuilder.add_parity(edit self, take parity: Parity) -> Packet? {
  end = parity.first + parity.count
  if end <= @next { return none }

  var missing = List<Number>()
  for number in parity.first..end {
    if not @payloads.has(number) { missing.push(number) }
  }

  match missing[..] {
    [] => none
    [number] => {
      others = @payloads.iter().at_least(parity.first).less_than(end).map((_, each) => copy each)
      Packet { number, payload: try parity.sum.rebuild(others) }
    }
    else => {
      if @parities.size < max_held { _ = @parities.put(parity.first, parity) }
      none
    }
  }
}

// Drops what can't help to rebuild `next` or a later packet.
pub fn Rebuilder.forget_before(edit self, next: Count) {
  @next = next
  oldest = next - max_group_size + 1
  while @payloads.first() is some(entry) and entry.key < oldest { _ = @payloads.pop_first() }
  while @parities.first() is some(entry) and entry.key < oldest { _ = @parities.pop_first() }
}
