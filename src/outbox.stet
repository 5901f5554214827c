// The packets that an end has numbered, and may yet have to send.
import ./ack { Ack, window }
import ./meter { Trip }
import ./paths { PathId }
import ./stream { Count, Packet }

pub data Sending { path: PathId, trip: Trip }

pub data Kept {
  packet: Packet,
  numbered_at: Duration,
  last_sending: Sending?,
  deadline: Duration? = none,  // The far end will have given up on it by then, on its own clock.
}

pub type Outbox {
  pub readonly resend_for: Duration,
  pub readonly kept: Deque<Kept> = Deque(),  // the oldest first
  pub readonly acked_at: Duration? = none,   // when the latest ack was written, by the far clock
  pub readonly resent: u64 = 0,              // how many sendings weren't a packet's first
}

pub fn Outbox.new(resend_for: Duration) -> Outbox { Outbox { resend_for } }

// Takes the packet that has just been numbered.
pub fn Outbox.keep(edit self, take packet: Packet, last_sending: Sending?, now: Duration) {
  count = packet.number + 1
  @kept.push_back(Kept { packet, numbered_at: now, last_sending })
  @expire(count, now)
}

// Drops the packets that are too old to send, or too far behind the `count` numbers given out.
pub fn Outbox.expire(edit self, count: Count, now: Duration) {
  while @kept.first() is some(oldest)
      and (now - oldest.numbered_at >= @resend_for or oldest.packet.number < count - window) {
    @kept.pop_front()
  }
}

// Drops the packets that the far end no longer wants. An ack says all that earlier ones did, so
// only the latest is read.
pub fn Outbox.acknowledge(edit self, ack: Ack, written_at: Duration) {
  if @acked_at is some(latest) and written_at <= latest { return }
  @acked_at = written_at
  @kept.retain(each => not ack.covers(each.packet.number))
  wait = ack.wait else return
  for at in 0..@kept.size {
    edit each = @kept[at]
    if each.deadline is none and each.packet.number < wait.count { each.deadline = wait.deadline }
  }
}

pub fn Outbox.note_sent(edit self, at: Int, sending: Sending) {
  require 0 <= at < @kept.size

  if @kept[at].last_sending is not none { @resent += 1 }
  @kept[at].last_sending = sending
}
