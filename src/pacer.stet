// Spreads out the packets that are handed to the program, since a burst would overflow its socket.
//
// A burst may have waited at the relay or on a path, so this goes by when packets come, and not by
// what this end knows of gaps.
import ./stream { Packet }

// A program that takes 0.2 ms for each packet keeps up with this.
const usual_spacing = 300us

// A long line is spaced more closely, to clear in this time. The hold is a little longer, and both
// leave room under the promised 300 ms for a timer that's late.
const time_to_clear = 280ms
const max_hold = 290ms

// Timers are coarser than the spacing, so the turns that were missed in this time can still be
// used.
const max_catch_up = 5ms

// A stream of 1,000 a second never brings this many in a second, even after a wait on both hops.
// Beyond it, each packet that comes lets one go at once, so a fast stream doesn't stay delayed.
const max_paced_per_second = 2500

data Held { packet: Packet, since: Duration }

pub type Pacer {
  waiting: Deque<Held> = Deque(),
  spacing: Duration = usual_spacing,
  next_turn: Duration = 0s,
  arrivals: Deque<Duration> = Deque(),  // when the latest packets came
  unpaced: Int = 0,                     // how many may go without a turn
}
  claim 0 <= @unpaced <= @waiting.size and @arrivals.size <= 2500

pub fn Pacer.new() -> Pacer { Pacer {} }

pub fn Pacer.push(edit self, take packet: Packet, now: Duration) {
  // It joins the end of the line.
  claim @waiting.size == old @waiting.size + 1
    and @waiting.last() == Held { packet: old packet, since: now }
    and every at, held in old @waiting { @waiting[at] == held }

  if @waiting.is_empty() { @spacing = usual_spacing }
  @waiting.push_back(Held { packet, since: now })
  @spacing = min(@spacing, time_to_clear / @waiting.size)

  @arrivals.push_back(now)
  if @arrivals.size > max_paced_per_second and @arrivals.pop_front() is some(at) and now - at < 1s {
    @unpaced += 1
  }
}

// When the next packet should be handed on, or none if none is waiting.
pub fn Pacer.due_at(self) -> Duration? {
  first = try @waiting.first()
  if @unpaced > 0 { first.since } else { min(@next_turn, first.since + max_hold) }
}

// Returns the next packet, if it's due.
pub fn Pacer.pop(edit self, now: Duration) -> Packet? {
  // Packets leave once each, in the order they came, and the oldest isn't kept past its time.
  claim if result is some(packet) {
    (old @waiting).first()?.packet == packet
      and @waiting.size == old @waiting.size - 1
      and every at, held in @waiting { (old @waiting)[at + 1] == held }
  } else {
    identical(self, old self) and if @waiting.first() is some(first) { now < first.since + 290ms }
  }

  if now < (try @due_at()) { return none }
  if @unpaced > 0 {
    @unpaced -= 1
  } else if now >= @next_turn {
    @next_turn = max(@next_turn, now - max_catch_up) + @spacing
  }

  (try @waiting.pop_front()).packet
}
