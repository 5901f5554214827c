// The parity of a group of packets, from which any one of them can be rebuilt.
import ./stream { History, Number, Payload, max_count }

pub const max_group_size = 8

pub type GroupSize = Int where 1 <= it <= max_group_size

// The XOR of some payloads, with the shorter ones padded by zeros, and the XOR of their sizes.
pub data Sum { size: u16 = 0, bytes: Payload = [] }

// The sum of `count` packets in a row.
pub data Parity { first: Number, count: GroupSize, sum: Sum } where first <= max_count - count

spec fn byte_at(bytes: [u8], at: Int) -> u8 {
  if 0 <= at < bytes.size { bytes[at] } else { 0 }
}

fn Sum.add(edit self, payload: Payload) {
  claim @size == old @size ^ u16(payload.size)
  claim @bytes.size == max(old @bytes.size, payload.size)
  claim every at: Int {
    byte_at(@bytes, at) == byte_at(old @bytes, at) ^ byte_at(payload, at)
  }

  @size ^= u16(payload.size)
  @bytes.grow_to(payload.size, 0)
  for at, byte in payload { @bytes[at] ^= byte }
}

spec fn xor_of_sizes(group: [Payload]) -> u16 {
  last = group.last() else return 0
  xor_of_sizes(group[..group.size - 1]) ^ u16(last.size)
}

spec fn xor_at(group: [Payload], at: Int) -> u8 {
  last = group.last() else return 0
  xor_at(group[..group.size - 1], at) ^ byte_at(last, at)
}

fn Sum.add_all(edit self, group: [Payload]) {
  claim @size == old @size ^ xor_of_sizes(group)
  claim every at: Int {
    byte_at(@bytes, at) == byte_at(old @bytes, at) ^ xor_at(group, at)
  }

  claim @bytes.size >= old @bytes.size and every payload in group { @bytes.size >= payload.size }

  for payload in group { @add(payload) }
}

pub spec fn Sum.is_of(self, group: [Payload]) -> Bool {
  @size == xor_of_sizes(group)
    and (every at: Int { byte_at(@bytes, at) == xor_at(group, at) })
    and every payload in group { @bytes.size >= payload.size }
}

// Whether this is the parity of the packets that it names.
pub spec fn Parity.is_true_to(self, sent: History) -> Bool {
  @first + @count <= sent.count
    and (every number in @first..@first + @count { sent.payloads.has(number) })
    and @sum.is_of(sent.between(@first, @first + @count))
}

pub fn Sum.of(group: [Payload]) -> Sum {
  claim result.is_of(group)

  var sum = Sum {}
  sum.add_all(group)
  sum
}

// Returns the one payload of the sum's group that isn't among `others`, or none if they can't be
// from that group.
pub fn Sum.rebuild(self, others: [Payload]) -> Payload? {
  var rest = copy self
  rest.add_all(others)
  if rest.size > rest.bytes.size or rest.bytes[rest.size..].any(byte => byte != 0) { return none }
  rest.bytes.truncate(rest.size)
  rest.bytes
}

// Whichever of a parity's packets is lost, it's rebuilt byte for byte from the rest.
pub proof fn rebuilds_what_was_sent(parity: Parity, sent: History, lost: Int, others: [Payload]) {
  spec end = parity.first + parity.count

  require parity.is_true_to(sent) and parity.first <= lost < end
  require others == sent.between(parity.first, lost) + sent.between(lost + 1, end)

  claim parity.sum.rebuild(others) == sent.payloads.get(lost)

  (before, after) = (sent.between(parity.first, lost), sent.between(lost + 1, end))
  payload = sent.payloads.get(lost) else []
  prove sent.between(parity.first, end) == before + [payload] + after
  any_sum_rebuilds(parity.sum, before, payload, after)
}

proof fn any_sum_rebuilds(sum: Sum, before: [Payload], lost: Payload, after: [Payload]) {
  require before.size + after.size < max_group_size and sum.is_of(before + [lost] + after)
  claim sum.rebuild(before + after) == lost

  one_size_is_left(before, lost, after)
  prove every at: Int {
    xor_at(before + [lost] + after, at) == xor_at(before + after, at) ^ byte_at(lost, at)
  } by {
    one_byte_is_left(before, lost, after, at)
  }
}

proof fn one_size_is_left(before: [Payload], lost: Payload, after: [Payload]) {
  claim xor_of_sizes(before + [lost] + after) == xor_of_sizes(before + after) ^ u16(lost.size)

  if after.size > 0 { one_size_is_left(before, lost, after[..after.size - 1]) }
}

proof fn one_byte_is_left(before: [Payload], lost: Payload, after: [Payload], at: Int) {
  claim xor_at(before + [lost] + after, at) == xor_at(before + after, at) ^ byte_at(lost, at)

  if after.size > 0 { one_byte_is_left(before, lost, after[..after.size - 1], at) }
}
