// Spreads out the packets that are handed to the program, since a burst would overflow its socket.
//
// A burst may have waited at the relay or on a path, so this goes by when packets come, and not by
// what this end knows of gaps.
import ./stream { Packet }

// A program that takes 0.2 ms for each packet keeps up with this.
const usual_spacing = 300us

// A longer line can't be cleared in 300 ms at a pace that such a program keeps up with.
const max_small_burst = 1400

// Timers are coarser than the spacing, so the turns that were missed in this time can still be
// used.
const max_catch_up = 5ms

// A stream of 1,000 a second never brings more in this time, even with the largest backlog: the
// 4,096 that a sender keeps, and 500 that waited. Beyond it, each packet that comes lets one go at
// once, so a stream that's too fast for the usual spacing doesn't stay delayed.
const max_paced = 6600
const max_paced_within = 2s

data Held { packet: Packet, since: Duration }

pub type Pacer {
  waiting: Deque<Held> = Deque(),
  burst: Int = 0,  // the longest that the line has been since it was last empty
  next_turn: Duration = 0s,
  arrivals: Deque<Duration> = Deque(),  // when the latest packets came
  unpaced: Int = 0,                     // how many may go without a turn
}
  claim 0 <= @unpaced <= @waiting.size <= @burst and @arrivals.size <= 6600

pub fn Pacer.new() -> Pacer { Pacer {} }

pub fn Pacer.push(edit self, take packet: Packet, now: Duration) {
  // It joins the end of the line.
  claim @waiting.size == old @waiting.size + 1
    and @waiting.last() == Held { packet: old packet, since: now }
    and every at, held in old @waiting { @waiting[at] == held }
  claim @burst == if (old @waiting).is_empty() { 1 } else { max(old @burst, @waiting.size) }

  if @waiting.is_empty() { @burst = 0 }
  @waiting.push_back(Held { packet, since: now })
  @burst = max(@burst, @waiting.size)

  @arrivals.push_back(now)
  if @arrivals.size > max_paced
      and @arrivals.pop_front() is some(at)
      and now - at < max_paced_within {
    @unpaced += 1
  }
}

// Both leave room for a timer that's late, under the promised 300 ms and second.
fn Pacer.max_hold(self) -> Duration {
  if @burst <= max_small_burst { 290ms } else { 980ms }
}

// When the next packet should be handed on, or none if none is waiting.
pub fn Pacer.due_at(self) -> Duration? {
  first = try @waiting.first()
  if @unpaced > 0 { first.since } else { min(@next_turn, first.since + @max_hold()) }
}

// Returns the next packet, if it's due.
pub fn Pacer.pop(edit self, now: Duration) -> Packet? {
  // Packets leave once each, in the order they came, and the oldest isn't kept past its time.
  claim if result is some(packet) {
    (old @waiting).first()?.packet == packet
      and @waiting.size == old @waiting.size - 1
      and every at, held in @waiting { (old @waiting)[at + 1] == held }
  } else {
    identical(self, old self)
      and if @waiting.first() is some(first) {
        now < first.since + if @burst <= 1400 { 290ms } else { 980ms }
      }
  }

  if now < (try @due_at()) { return none }
  if @unpaced > 0 {
    @unpaced -= 1
  } else if now >= @next_turn {
    // A long line is spaced more closely, to clear a little before its hold is up.
    spacing = min(usual_spacing, (@max_hold() - 10ms) / @burst)
    @next_turn = max(@next_turn, now - max_catch_up) + spacing
  }

  (try @waiting.pop_front()).packet
}
