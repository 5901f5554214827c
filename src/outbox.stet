// The packets that an end has numbered, and may yet have to send.
import ./ack { Ack, Wait, window }
import ./meter { Trip }
import ./paths { PathId }
import ./stream { Count, Packet }

// A full outbox drops its oldest packet, even one that was held back and never sent. So holding
// ends while there's still room for two ticks' new packets, which is 800 at 40,000 a second.
const headroom = 1024

pub data Sending { path: PathId, trip: Trip }

pub data Kept {
  packet: Packet,
  numbered_at: Duration,
  last_sending: Sending?,
  deadline: Duration? = none,  // The far end will have given up on it by then, on its own clock.
}

pub type Outbox {
  pub readonly resend_for: Duration,
  pub readonly kept: Deque<Kept> = Deque(),  // the oldest first
  pub readonly acked_at: Duration? = none,   // when the latest ack was written, by the far clock
  pub readonly resent: u64 = 0,              // how many sendings weren't a packet's first
}
  claim @kept.size <= 4096
  claim every method { @resend_for == old @resend_for }

pub fn Outbox.new(resend_for: Duration) -> Outbox { Outbox { resend_for } }

pub spec fn Outbox.holds(self, packet: Packet, numbered_at: Duration) -> Bool {
  any each in @kept { each.packet == packet and each.numbered_at == numbered_at }
}

// Takes the packet that has just been numbered.
pub fn Outbox.keep(edit self, take packet: Packet, last_sending: Sending?, now: Duration) {
  claim if @resend_for > 0s { @holds(old packet, now) }
  claim every each in @kept {
    (old @kept).has(each) or each.packet == old packet and each.numbered_at == now
  }

  claim every at, each in old @kept { @kept.has(each) or at == 0 and old @kept.size == 4096 }

  if @resend_for == 0s { return }
  if @kept.size == window { @kept.pop_front() }
  @kept.push_back(Kept { packet, numbered_at: now, last_sending })
}

pub fn Outbox.is_too_old(self, kept: Kept, now: Duration) -> Bool {
  now - kept.numbered_at >= @resend_for
}

// Whether a packet would still be kept at that age, with room for many more behind it.
pub fn Outbox.can_keep(self, age: Duration) -> Bool {
  age < @resend_for and @kept.size < window - headroom
}

// Drops the packets that are too old to send, or too far behind the `count` numbers given out.
pub fn Outbox.expire(edit self, count: Count, now: Duration) {
  claim every each in @kept { (old @kept).has(each) }
  claim every each in old @kept {
    @kept.has(each) or now - each.numbered_at >= @resend_for or each.packet.number < count - 4096
  }

  while @kept.first() is some(oldest)
      and (@is_too_old(oldest, now) or oldest.packet.number < count - window) {
    @kept.pop_front()
  }
}

// Drops the packets that the far end no longer wants. An ack says all that earlier ones did, so
// only the latest is read.
pub fn Outbox.acknowledge(edit self, ack: Ack, written_at: Duration) {
  // One that's replayed changes nothing. Any other drops just the packets that it covers.
  claim if old @acked_at is some(latest) and written_at <= latest {
    identical(self, old self)
  } else {
    @acked_at == written_at and every each in @kept { not ack.covers(each.packet.number) }
  }

  claim every each in @kept { (old self).holds(each.packet, each.numbered_at) }
  claim every each in old @kept {
    ack.covers(each.packet.number) or @holds(each.packet, each.numbered_at)
  }

  if @acked_at is some(latest) and written_at <= latest { return }
  @acked_at = written_at
  @kept.retain(each => not ack.covers(each.packet.number))
  if ack.wait is some(wait) { @note_wait(wait) }
}

pub spec fn Outbox.has_packets_of(self, other: Outbox) -> Bool {
  @kept.size == other.kept.size and every at, each in other.kept {
    @kept[at].packet == each.packet and @kept[at].numbered_at == each.numbered_at
  }
}

// The first deadline that's reported for a packet is the closest to its own.
fn Outbox.note_wait(edit self, wait: Wait) {
  claim @has_packets_of(old self)

  for at in 0..@kept.size {
    edit each = @kept[at]
    if each.deadline is none and each.packet.number < wait.count { each.deadline = wait.deadline }
  }
}

pub fn Outbox.note_sent(edit self, at: Int, sending: Sending) {
  require 0 <= at < @kept.size
  claim @has_packets_of(old self)

  if @kept[at].last_sending is not none { @resent += 1 }
  @kept[at].last_sending = sending
}
