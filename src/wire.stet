// The messages of the protocol, and their bytes. PROTOCOL.md describes them.
import cursor { Cursor }
import ./ack { Ack, Marks, Wait }
import ./meter { Estimate, PerMille, Speed }
import ./pairs { Name, Side, max_name_size }
import ./parity { GroupSize, Parity, Sum }
import ./paths { Label, PathId }
import ./signing
import ./stream { Count, Gap, History, Item, Number, Packet, Payload, max_count }
import ./tally { Receipt, Serial }

const version: u8 = 4
pub const max_datagram_size = 1400

// The relay chooses the ticket and the caller chooses the nonce, both at random. So neither can be
// fooled by a recording of an earlier session.
pub data SessionId { ticket: u64, nonce: u64 }

pub fn random_id() -> u64 { Random.bytes(8).be64(0) else panic("eight bytes make a u64") }

// `current` is the session that the caller has now, or all zeros.
pub data Hello { pair: Name, side: Side, nonce: u64, current: SessionId = no_session }

pub const no_session: SessionId = SessionId { ticket: 0, nonce: 0 }

// What one end knows of a path, which it sends on that path.
pub data Report {
  written_at: Duration,
  receipt: Receipt,
  count: Count,  // At least this many packets have been numbered.
  estimate: Estimate,
  is_up: Bool,
  paired_with: u64?,   // the ticket of the other side's session, if the relay can reach that side
  max_wait: Duration,  // how long the writer waits for a missing packet
  ack: Ack?,           // A probe has none, so it's never larger than the report that earned it.
}

pub type Body = item(Item) | parity(Parity) | report(Report)

pub data Frame {
  session: SessionId,
  path: Label,
  sends_twice: Bool = false,  // Every frame says, since any may be the first to reach the relay.
  serial: Serial,
  body: Body,
}

pub type Message = hello(Hello) | welcome(SessionId) | frame(Frame)

// How many packets this shows to have been sent.
pub spec fn Body.count(self) -> Int {
  match self {
    :item(item) => item.last() + 1
    :parity(parity) => parity.first + parity.count
    :report(report) => report.count
  }
}

// Whether all that this says of the sender's packets is so.
pub spec fn Body.is_true_to(self, sent: History) -> Bool {
  @count() <= sent.count and match self {
    :item(:packet(packet)) => sent.has(packet)
    :item(:gap(gap)) => every number in gap.first..=gap.last { not sent.payloads.has(number) }
    :parity(parity) => parity.is_true_to(sent)
    :report(_) => true
  }
}

// A frame is still true when it arrives, whatever has been sent since. NOTES.md's rules 1 and 3
// rest on this for "byte for byte". `Link.transmit` shows that a frame is true as it's sent, and
// `Link.receive` needs all of them to be true to one later history. Only the network lies between
// those two, so no code can call this.
pub proof fn stays_true(body: Body, earlier: History, later: History) {
  require body.is_true_to(earlier) and later.extends(earlier)
  claim body.is_true_to(later)
}

table Kind | code: u8 {
  hello    | 1
  welcome  | 2
  packet   | 3
  gap      | 4
  parity   | 5
  report   | 6
}

fn kind_of(message: Message) -> Kind {
  match message {
    :hello(_) => :hello
    :welcome(_) => :welcome
    :frame(frame) => match frame.body {
      :item(:packet(_)) => :packet
      :item(:gap(_)) => :gap
      :parity(_) => :parity
      :report(_) => :report
    }
  }
}

const frame_overhead = 28 + signing.tag_size

// These share a byte of a frame's header.
const backup_bit: u8 = 1
const twice_bit: u8 = 2

// The size of the signed datagram that would carry this.
pub fn datagram_size(body: Body) -> u16 {
  body_size = match body {
    :item(:packet(packet)) => return packet_size(packet)
    :item(:gap(_)) => 16
    :parity(parity) => 11 + parity.sum.bytes.size
    :report(report) => 72 + if report.ack is some(ack) { ack_size(ack) } else { 0 }
  }

  u16(frame_overhead + body_size)
}

pub fn packet_size(packet: Packet) -> u16 { u16(frame_overhead + 8 + packet.payload.size) }

fn ack_size(ack: Ack) -> Int {
  18 + ack.held.size.ceil_div(8) + if ack.wait is none { 0 } else { 16 }
}

pub fn encode(message: Message) -> List<u8> {
  var out: List<u8> = [version, kind_of(message).code]
  match message {
    :hello(hello) => put_hello(edit out, hello)
    :welcome(session) => put_session(edit out, session)
    :frame(frame) => put_frame(edit out, frame)
  }

  out
}

// The name is padded, so that a hello from a forged address never earns a reply larger than itself.
fn put_hello(edit out: List<u8>, hello: Hello) {
  out.extend(hello.pair)
  out.grow_by(max_name_size - hello.pair.size, 0)
  put_flag(edit out, hello.side is :partner)
  out.put_be64(hello.nonce)
  put_session(edit out, hello.current)
}

fn put_frame(edit out: List<u8>, frame: Frame) {
  put_session(edit out, frame.session)
  out.push(frame.path.id)
  var options: u8 = 0
  if frame.path.is_backup { options |= backup_bit }
  if frame.sends_twice { options |= twice_bit }
  out.push(options)
  out.put_be64(frame.serial)
  match frame.body {
    :item(:packet(packet)) => {
      out.put_be64(u64(packet.number))
      out.extend(packet.payload)
    }
    :item(:gap(gap)) => {
      out.put_be64(u64(gap.first))
      out.put_be64(u64(gap.last))
    }
    :parity(parity) => {
      out.put_be64(u64(parity.first))
      out.push(u8(parity.count))
      out.put_be16(parity.sum.size)
      out.extend(parity.sum.bytes)
    }
    :report(report) => put_report(edit out, report)
  }
}

fn put_report(edit out: List<u8>, report: Report) {
  put_time(edit out, report.written_at)
  out.put_be64(report.receipt.newest)
  put_time(edit out, report.receipt.arrived_at)
  out.put_be32(report.receipt.datagrams)
  out.put_be32(report.receipt.bytes)
  out.put_be64(u64(report.count))
  put_time(edit out, report.estimate.round_trip)
  out.put_be16(u16(report.estimate.loss))
  out.put_be32(u32(report.estimate.speed))
  put_flag(edit out, report.is_up)
  put_flag(edit out, report.paired_with is not none)
  out.put_be64(report.paired_with else 0)
  put_time(edit out, report.max_wait)
  if report.ack is some(ack) { put_ack(edit out, ack) }
}

fn put_ack(edit out: List<u8>, ack: Ack) {
  out.put_be64(u64(ack.next))
  out.put_be64(u64(ack.first))
  out.put_be16(u16(ack.held.size))
  var bits = List.filled(ack.held.size.ceil_div(8), u8(0))
  for at, is_held in ack.held {
    if is_held { bits[at / 8] |= u8(128) >> (at % 8) }
  }

  out.extend(bits)
  wait = ack.wait else return
  out.put_be64(u64(wait.count))
  put_time(edit out, wait.deadline)
}

// A time is signed.
fn put_time(edit out: List<u8>, time: Duration) { out.put_be64(u64.wrap(time.micros())) }

fn put_session(edit out: List<u8>, session: SessionId) {
  out.put_be64(session.ticket)
  out.put_be64(session.nonce)
}

fn put_flag(edit out: List<u8>, flag: Bool) {
  out.push(if flag { 1 } else { 0 })
}

type Malformed {}

// Returns none for anything that `encode` wouldn't write.
pub fn decode(bytes: [u8]) -> Message? {
  var input = cursor.new(bytes)
  message = read_message(edit input) catch _ { return none }
  if input.is_at_end() { message } else { none }
}

fn read_message(edit input: Cursor) -> Message {
  if input.u8() != version { fail Malformed {} }
  code = input.u8()
  kind = Kind.all.first_where(each => each.code == code) else fail Malformed {}
  match kind {
    :hello => :hello(read_hello(edit input))
    :welcome => :welcome(read_session(edit input))
    :packet => read_frame(edit input, rest => :item(:packet(read_packet(edit rest))))
    :gap => read_frame(edit input, rest => :item(:gap(read_gap(edit rest))))
    :parity => read_frame(edit input, rest => :parity(read_parity(edit rest)))
    :report => read_frame(edit input, rest => :report(read_report(edit rest)))
  }
}

fn read_hello(edit input: Cursor) -> Hello {
  padded = input.bytes(max_name_size)
  size = padded.find_or_end(0)
  if padded[size..].any(byte => byte != 0) { fail Malformed {} }
  name = padded[..size].utf8() else fail Malformed {}
  Hello {
    pair: Name.of(name) else fail Malformed {},
    side: if read_flag(edit input) { :partner } else { :device },
    nonce: input.be64(),
    current: read_session(edit input),
  }
}

fn read_frame(
  edit input: Cursor,
  read_body: fn(edit Cursor) -> Body fails Malformed | cursor.Error,
) -> Message {
  session = read_session(edit input)
  id = PathId.of(input.u8()) else fail Malformed {}
  options = input.u8()
  if options & ~(backup_bit | twice_bit) != 0 { fail Malformed {} }
  path = Label { id, is_backup: options & backup_bit != 0 }
  sends_twice = options & twice_bit != 0
  serial = Serial.of(input.be64()) else fail Malformed {}
  :frame(Frame { session, path, sends_twice, serial, body: read_body(edit input) })
}

fn read_packet(edit input: Cursor) -> Packet {
  Packet { number: read_number(edit input), payload: read_payload(edit input) }
}

fn read_gap(edit input: Cursor) -> Gap {
  first = read_number(edit input)
  last = read_number(edit input)
  if first > last { fail Malformed {} }
  Gap { first, last }
}

fn read_parity(edit input: Cursor) -> Parity {
  first = read_number(edit input)
  count = GroupSize.of(input.u8()) else fail Malformed {}
  if first > max_count - count { fail Malformed {} }
  Parity { first, count, sum: Sum { size: input.be16(), bytes: read_payload(edit input) } }
}

fn read_report(edit input: Cursor) -> Report {
  Report {
    written_at: read_time(edit input),
    receipt: Receipt {
      newest: input.be64(),
      arrived_at: read_time(edit input),
      datagrams: input.be32(),
      bytes: input.be32(),
    },
    count: read_count(edit input),
    estimate: Estimate {
      round_trip: read_time(edit input),
      loss: PerMille.of(input.be16()) else fail Malformed {},
      speed: Speed.of(input.be32()) else fail Malformed {},
    },
    is_up: read_flag(edit input),
    paired_with: read_optional_ticket(edit input),
    max_wait: read_time(edit input),
    ack: if input.is_at_end() { none } else { read_ack(edit input) },
  }
}

fn read_ack(edit input: Cursor) -> Ack {
  Ack {
    next: read_count(edit input),
    first: read_count(edit input),
    held: read_marks(edit input),
    wait: if input.is_at_end() { none } else { read_wait(edit input) },
  }
}

fn read_wait(edit input: Cursor) -> Wait {
  Wait { count: read_count(edit input), deadline: read_time(edit input) }
}

fn read_marks(edit input: Cursor) -> Marks {
  count = Int(input.be16())
  var marks = List<Bool>()
  for byte in input.bytes(count.ceil_div(8)) {
    for bit in 0..8 {
      is_set = byte & (u8(128) >> bit) != 0
      if marks.size < count { marks.push(is_set) } else if is_set { fail Malformed {} }
    }
  }

  Marks.of(marks) else fail Malformed {}
}

fn read_optional_ticket(edit input: Cursor) -> u64? {
  is_given = read_flag(edit input)
  ticket = input.be64()
  if not is_given and ticket != 0 { fail Malformed {} }
  if is_given { ticket } else { none }
}

fn read_number(edit input: Cursor) -> Number { Number.of(input.be64()) else fail Malformed {} }

fn read_count(edit input: Cursor) -> Count { Count.of(input.be64()) else fail Malformed {} }

fn read_payload(edit input: Cursor) -> Payload {
  Payload.of(copy input.bytes(input.remaining())) else fail Malformed {}
}

fn read_time(edit input: Cursor) -> Duration {
  Duration.checked_from_micros(Int.wrap(input.be64())) else fail Malformed {}
}

fn read_session(edit input: Cursor) -> SessionId {
  SessionId { ticket: input.be64(), nonce: input.be64() }
}

fn read_flag(edit input: Cursor) -> Bool {
  match input.u8() {
    0 => false
    1 => true
    else => fail Malformed {}
  }
}
