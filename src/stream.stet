// What flows one way between a caller and the relay: packets, numbered from 0 in each session.

pub const max_payload_size = 1280  // With its headers, this fits in a cellular link's 1,400 bytes.
pub const max_count = 1 << 62

pub type Payload = List<u8> where it.size <= max_payload_size
pub type Number = Int where 0 <= it < max_count
pub type Count = Int where 0 <= it <= max_count

pub data Packet { number: Number, payload: Payload }

// Packets that are lost for good.
pub data Gap { first: Number, last: Number } where first <= last

pub type Item = packet(Packet) | gap(Gap)

pub fn Item.first(self) -> Number {
  match self {
    :packet(packet) => packet.number
    :gap(gap) => gap.first
  }
}

pub fn Item.last(self) -> Number {
  match self {
    :packet(packet) => packet.number
    :gap(gap) => gap.last
  }
}

pub type Span = Int where 1 <= it <= max_count

// An item that's waiting for a session to give it numbers.
pub type Unnumbered = packet(Payload) | gap(Span)

// How many numbers it takes.
pub fn Unnumbered.count(self) -> Span {
  match self {
    :packet(_) => 1
    :gap(size) => size
  }
}

// Each session has its own numbers, so an item loses them on its way from one to the next.
pub fn Item.unnumbered(take self) -> Unnumbered {
  match take self {
    :packet(packet) => :packet(take packet.payload)
    :gap(gap) => :gap(gap.last - gap.first + 1)
  }
}

// Whether the items cover each number from `start` up to `end` once, and in order.
pub spec fn runs_between(items: [Item], start: Int, end: Int) -> Bool {
  last = items.last() else return start == end
  items[0].first() == start
    and last.last() + 1 == end
    and every i in 1..items.size { items[i].first() == items[i - 1].last() + 1 }
}

// For claims: how many numbers a session's sender has used, and the payload that it gave each. A
// number that it gave to a gap has none.
pub spec data History { count: Int, payloads: SpecMap<Int, Payload> }

// The item takes the next numbers.
pub spec fn History.then(self, item: Unnumbered) -> History {
  match item {
    :packet(payload) => History {
      count: @count + 1,
      payloads: @payloads.with_entry(@count, payload),
    }
    :gap(size) => History { count: @count + size, payloads: @payloads }
  }
}

// Whether all that had been sent by `earlier` is unchanged.
pub spec fn History.extends(self, earlier: History) -> Bool {
  @count >= earlier.count and every number: Int {
    if number < earlier.count { @payloads.get(number) == earlier.payloads.get(number) }
  }
}

pub spec fn History.has(self, packet: Packet) -> Bool {
  packet.number < @count and @payloads.get(packet.number) == packet.payload
}

// The payloads from `start` up to `end`.
pub spec fn History.between(self, start: Int, end: Int) -> [Payload] {
  claim result.size == max(end - start, 0)

  range_list(start, end).map(number => @payloads.get(number) else [])
}

pub spec fn is_run(items: [Item]) -> Bool {
  last = items.last() else return true
  runs_between(items, items[0].first(), last.last() + 1)
}

// Whether this is `earlier` and then the items. All their numbers are shifted by the same amount,
// so each packet and each gap keeps its place.
pub spec fn History.passes_on(self, items: [Item], earlier: History) -> Bool {
  last = items.last() else return self == earlier
  shift = earlier.count - items[0].first()
  @extends(earlier) and @count == last.last() + 1 + shift and every item in items {
    item.last() + shift < @count and every number in item.first() + shift..=item.last() + shift {
      @payloads.get(number) == if item is :packet(packet) { packet.payload } else { none }
    }
  }
}

pub proof fn a_run_has_each_number(items: [Item], start: Int, end: Int, number: Int) {
  require runs_between(items, start, end) and start <= number < end
  claim any item in items { item.first() <= number <= item.last() }

  last = items[items.size - 1]
  if number < last.first() {
    a_run_has_each_number(items[..items.size - 1], start, last.first(), number)
  }
}
