// Puts what arrives back in order, and gives up on a missing packet after a bounded wait.
//
// A time is the Duration since the program started.
import sorted { SortedMap }
import ./ack { Ack, Wait, window }
import ./stream { Count, Gap, Item, Number }

// With more than this waiting, the oldest gap is declared early.
pub const max_held = 4096

pub type Reorder {
  pub readonly max_wait: Duration,
  pub readonly next: Count = 0,  // Each number below this has been released, as a packet or a gap.
  held: SortedMap<Int, Item> = SortedMap(),
  waits: Deque<Wait> = Deque(),
}
  claim @held.is_valid()
  claim every number: Int {
    if @held.value_of(number) is some(item) { item.first() == number and number >= @next }
  }

  claim if @waits.first() is some(wait) { wait.count > @next }

  // Nothing is held without a wait that will let it out.
  claim every number: Int {
    if @held.value_of(number) is some(item) {
      @waits.last() is some(wait) and item.last() < wait.count
    }
  }

pub fn Reorder.new(max_wait: Duration) -> Reorder {
  claim result.max_wait == max_wait and result.next == 0 and result.is_within(0)
  claim every number: Int { result.holds(number) is none }
  claim every number: Int, time: Duration { not result.has_expired(number, time) }
  claim every time: Duration { result.is_current(time) }

  Reorder { max_wait }
}

// The packet with this number, or the sender's gap that begins with it.
pub spec fn Reorder.holds(self, number: Int) -> Item? { @held.value_of(number) }

pub spec fn Reorder.has_had(self, number: Int) -> Bool {
  number < @next or @holds(number) is not none
}

pub spec fn Reorder.has_room(self) -> Bool { @held.size <= 4096 and @waits.size <= 4096 }

// Whether this packet is known to have been sent, and some wait for it has ended by `time`.
pub spec fn Reorder.has_expired(self, number: Int, time: Duration) -> Bool {
  any wait in @waits { number < wait.count and wait.deadline <= time }
}

// Whether it has released and awaited only numbers below `count`.
pub spec fn Reorder.is_within(self, count: Int) -> Bool {
  @next <= count and every wait in @waits { wait.count <= count }
}

// Whether the sender has said that all of these will never come.
pub spec fn Reorder.was_told_of(self, gap: Gap) -> Bool {
  @holds(gap.first) is some(:gap(told)) and gap.last <= told.last
}

// The only three reasons to give up on packets.
pub spec fn Reorder.may_declare(self, gap: Gap, now: Duration) -> Bool {
  @has_expired(gap.last, now) or @was_told_of(gap) or not @has_room()
}

// A packet has to be the one that arrived, and a gap mustn't hide one that did.
pub spec fn Reorder.may_release(self, item: Item, now: Duration) -> Bool {
  match item {
    :packet(packet) => @holds(packet.number) == item
    :gap(gap) => @may_declare(gap, now)
      and every number in gap.first..=gap.last { @holds(number) is not some(:packet(_)) }
  }
}

// Whether the next packet is neither here nor overdue, so that there's nothing to release.
pub spec fn Reorder.is_waiting(self, now: Duration) -> Bool {
  @holds(@next) is none and not @is_due(@next + 1, now) and @has_room()
}

// Whether it holds the same later items as `earlier` did, and each wait is as long as it was.
pub spec fn Reorder.carries_on_from(self, earlier: Reorder) -> Bool {
  @max_wait == earlier.max_wait
    and @next >= earlier.next
    and (every number: Int {
      if number >= @next { @holds(number) == earlier.holds(number) }
    })
    and (every count: Int, time: Duration {
      if earlier.is_due(count, time) { @is_due(count, time) }
    })
    and (every number: Int, time: Duration {
      if @has_expired(number, time) { earlier.has_expired(number, time) }
    })
    and (every time: Duration {
      if earlier.is_current(time) { @is_current(time) }
    })
    and (every count: Int {
      if earlier.is_within(count) { @is_within(count) }
    })
    and if earlier.has_room() { @has_room() }
}

// Whether the wait for the first `count` packets is over by `time`.
pub spec fn Reorder.is_due(self, count: Int, time: Duration) -> Bool {
  if count <= @next { return true }
  last = @waits.last() else return false
  count <= last.count and every i in 0..@waits.size {
    if i == 0 or @waits[i - 1].count < count { @waits[i].deadline <= time }
  }
}

// Whether a wait that begins now would be the last to end, as it is unless the clock goes backward.
pub spec fn Reorder.is_current(self, now: Duration) -> Bool {
  every i in 0..@waits.size { @waits[i].deadline <= now + @max_wait }
}

// Takes a packet, or the sender's word that some will never come. Repeats are dropped.
pub fn Reorder.offer(edit self, take item: Item, now: Duration) {
  spec is_new = (old item).first() >= old @next and (old @held).value_of((old item).first()) is none
  claim @next == old @next and @max_wait == old @max_wait
  claim every number: Int {
    if is_new and number == (old item).first() {
      @held.value_of(number) == old item
    } else {
      @held.value_of(number) == (old @held).value_of(number)
    }
  }

  claim if (old self).is_current(now) { @is_current(now) }
  claim if (is_new or (old item) is :packet(_)) and (old self).is_current(now) {
    @is_due((old item).last() + 1, now + @max_wait)
  }

  claim every count: Int, time: Duration {
    if (old self).is_due(count, time) { @is_due(count, time) }
  }

  claim every number: Int, time: Duration {
    if @has_expired(number, time) and not (old self).has_expired(number, time) {
      number <= (old item).last() and time >= now + @max_wait
    }
  }

  claim every count: Int {
    if (old self).is_within(count) and (old item).last() < count { @is_within(count) }
  }

  first = item.first()
  if first < @next or @held.has(first) { return }
  @expect_count(item.last() + 1, now)
  _ = @held.put(first, item)
}

// Starts the wait for whichever of the first `count` packets are missing.
pub fn Reorder.expect_count(edit self, count: Count, now: Duration) {
  claim identical(self, Reorder { ..old self, waits: @waits })
  claim if (old self).is_current(now) { @is_current(now) and @is_due(count, now + @max_wait) }
  claim every other: Int, time: Duration {
    if (old self).is_due(other, time) { @is_due(other, time) }
  }

  // A new wait lasts its whole length, and is only for packets that were sent.
  claim every number: Int, time: Duration {
    if @has_expired(number, time) and not (old self).has_expired(number, time) {
      number < count and time >= now + @max_wait
    }
  }

  claim every other: Int {
    if (old self).is_within(other) and count <= other { @is_within(other) }
  }

  if count <= @next or @waits.last() is some(last) and count <= last.count { return }
  @waits.push_back(Wait { count, deadline: now + @max_wait })
}

pub fn Reorder.ack(self) -> Ack {
  // No packet that's still wanted is acknowledged, and of the sender's latest 4,096, all others
  // are.
  claim every number: Number {
    if result.covers(number) { @has_had(number) }
  }

  claim every number: Number {
    if @has_had(number) and @is_within(number + 4096) { result.covers(number) }
  }

  wait = copy @waits.last()
  (some(oldest), some(newest)) = (@held.first()?.key, @held.last()?.key)
    else return Ack { next: @next, first: @next, held: [], wait }
  first = max(oldest, newest + 1 - window)
  Ack {
    next: @next,
    first,
    held: List.filled_by(newest + 1 - first, at => @held.has(first + at)),
    wait,
  }
}

// Returns the next item in order, or none if that's still worth waiting for.
pub fn Reorder.pop(edit self, now: Duration) -> Item? {
  // No number is repeated, out of order or passed over in silence.
  claim if result is some(item) { item.first() == old @next and @next == item.last() + 1 }
  claim if result is none { @next == old @next }

  // Nothing is given up on early, and nothing is kept back once it's due.
  claim if result is some(item) { (old self).may_release(item, now) } else { @is_waiting(now) }
  claim @carries_on_from(old self)

  item = try @due(now)
  @next = item.last() + 1
  while @waits.first() is some(wait) and wait.count <= @next {
    invariant every count: Int, time: Duration {
      if (old self).is_due(count, time) { @is_due(count, time) }
    }

    invariant every each in @waits { (old @waits).has(each) }

    @waits.pop_front()
  }

  item
}

fn Reorder.due(edit self, now: Duration) -> Item? {
  match take @held.remove(@next) {
    some(:packet(packet)) => :packet(packet)
    some(:gap(gap)) => @gap_below(gap.last + 1)
    none => {
      wait = try @waits.first()
      if now < wait.deadline and not @is_full() { return none }
      @gap_below(wait.count)
    }
  }
}

fn Reorder.is_full(self) -> Bool { @held.size > max_held or @waits.size > max_held }

// A gap stops short of anything that has arrived.
fn Reorder.gap_below(self, count: Count) -> Item {
  proved require count > @next and @held.value_of(@next) is none

  end = if @held.first() is some(entry) { min(entry.key, count) } else { count }
  :gap(Gap { first: @next, last: end - 1 })
}
