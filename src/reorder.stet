// Puts what arrives back in order, and gives up on a missing packet after a bounded wait.
//
// A time is the Duration since the program started.
import sorted { SortedMap }
import ./stream { Count, Gap, Item }

// With more than this waiting, the oldest gap is declared early.
pub const max_held = 4096

// The packets below `count` are known to have been sent, and aren't awaited past the deadline.
data Wait { count: Count, deadline: Duration }

pub type Reorder {
  max_wait: Duration,
  pub readonly next: Count = 0,  // Each number below this has been released, as a packet or a gap.
  held: SortedMap<Int, Item> = SortedMap(),
  waits: Deque<Wait> = Deque(),
}

pub fn Reorder.new(max_wait: Duration) -> Reorder { Reorder { max_wait } }

// Takes a packet, or the sender's word that some will never come. Repeats are dropped.
pub fn Reorder.offer(edit self, take item: Item, now: Duration) {
  first = item.first()
  if first < @next or @held.has(first) { return }
  @expect_count(item.last() + 1, now)
  _ = @held.put(first, item)
}

// Starts the wait for whichever of the first `count` packets are missing.
pub fn Reorder.expect_count(edit self, count: Count, now: Duration) {
  if count <= @next or @waits.last() is some(last) and count <= last.count { return }
  @waits.push_back(Wait { count, deadline: now + @max_wait })
}

// Returns the next item in order, or none if that's still worth waiting for.
pub fn Reorder.pop(edit self, now: Duration) -> Item? {
  item = try @due(now)
  @next = item.last() + 1
  while @waits.first() is some(wait) and wait.count <= @next { @waits.pop_front() }
  item
}

fn Reorder.due(edit self, now: Duration) -> Item? {
  match take @held.remove(@next) {
    some(:packet(packet)) => :packet(packet)
    some(:gap(gap)) => @gap_below(gap.last + 1)
    none => {
      wait = try @waits.first()
      if now < wait.deadline and not @is_full() { return none }
      @gap_below(wait.count)
    }
  }
}

fn Reorder.is_full(self) -> Bool { @held.size > max_held or @waits.size > max_held }

// A gap stops short of anything that has arrived.
fn Reorder.gap_below(self, count: Count) -> Item {
  end = if @held.first() is some(entry) { min(entry.key, count) } else { count }
  :gap(Gap { first: @next, last: end - 1 })
}
