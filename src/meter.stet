// Measures one path's delay, loss and speed, from what was sent on it and the receipts that come
// back.
import ./tally { Receipt, Serial }

pub const report_interval = 100ms
const overdue_after = report_interval * 2
pub const down_after = 1s  // of silence
pub const max_round_trip = 5s

const max_samples = 30  // Delay and loss are judged over about three seconds.
const recent_samples = 5
const min_sample_interval = 20ms  // This bounds the work that a flood of receipts can cause.
pub const max_in_flight = 65_536

// A lost packet comes later by parity, or never. This is the delay that's taken to be as bad.
const cost_of_loss = 500ms

// An outage counts as a second's reports, however long it was, to tell against a path that keeps
// failing. The first doesn't count, or an idle modem would look far worse than a busy line.
const max_outage_loss = 10

// A path is taken to have this speed until it's been seen at work.
const assumed_speed = 125_000
const min_speed = 1_000
const max_speed = 4_000_000_000
const trial_after = 10s  // without being full

// A longer delay than `long_queue` is put down to a full path, and not to jitter.
const short_queue = 20ms
const long_queue = 60ms
const full_for = 1s  // after such a delay

const busy_bytes = 500  // Less in a sample may be only reports, which fill no path.

// A queue that never drains is soon taken for the path's own delay, and then only its loss shows.
const heavy_loss: PerMille = 50

pub type Speed = Int where min_speed <= it <= max_speed  // in bytes per second
pub type PerMille = Int where 0 <= it <= 1000

pub data Estimate { round_trip: Duration = 0s, loss: PerMille = 0, speed: Speed = assumed_speed }

data Sent {
  serial: Serial,
  size: u16,
  at: Duration,
  leaves_at: Duration,  // when it should be out of the path's queue
  probes: u32,          // how many have been sent so far. It wraps, as a receipt's totals do.
}

// What became of some datagrams. `lost` is negative when earlier ones come late, or probes come.
data Fate { received: u32 = 0, lost: i32 = 0, spans_outage: Bool = false }

// A receipt, its newest datagram, and the fate of those since the sample before.
data Sample { receipt: Receipt, sent: Sent, fate: Fate = Fate {} }

// The one-way delay, plus the difference between the two ends' clocks. That difference is unknown,
// but it's the same on every path, so it drops out when they're compared.
fn Sample.transit(self) -> Duration { @receipt.arrived_at - @sent.at }

// A datagram that has been sent. It has two times to arrive, both by the far end's clock.
// - Its `forecast` is fixed as it's sent, and says whether it's late or lost. That has to outlast
//   the meter's own record, which ends with the receipt for any later datagram.
// - `Meter.revised_arrival` follows the receipts, and says how far back in a queue it is. The
//   forecast can't, since a queue often comes from a speed that turns out to have been overrated.
pub data Trip { serial: u64, sent_at: Duration, forecast: Duration }

pub type Meter {
  pub readonly estimate: Estimate = Estimate {},
  pub readonly confirmed_at: Duration? = none,  // when the latest new receipt came
  pub readonly held_up: Duration = 0s,  // how long since then its reports were stuck behind data
  report_due_at: Duration = 0s,
  up_since: Duration = 0s,
  least_round_trip: Duration = max_round_trip,
  pub readonly last_serial: u64 = 0,
  probes: u32 = 0,
  in_flight: Deque<Sent> = Deque(),
  samples: Deque<Sample> = Deque(),
  base_transit: Duration = 0s,     // the transit when nothing is queued
  recent_transit: Duration = 0s,   // the same, over only the latest few samples
  busy_until: Duration = 0s,       // when all that's been sent should have left the path's queue
  last_full_at: Duration? = none,  // when a sample last showed traffic filling the path
}
  claim @in_flight.size <= 65_536 and @samples.size <= 30
  claim 0s <= @held_up <= 4s
  claim every i, sent in @in_flight { sent.serial + @in_flight.size == @last_serial + 1 + i }

pub fn Meter.new() -> Meter {
  claim result.confirmed_at is none

  Meter {}
}

// Whether a receipt for this serial would be news.
pub spec fn Meter.awaits(self, serial: Int) -> Bool {
  @last_serial - @in_flight.size < serial <= @last_serial
}

// A path is up while datagrams are known to cross it both ways.
pub fn Meter.is_up(self, now: Duration) -> Bool {
  claim result == (@confirmed_at is some(time) and now - time - @held_up < 1s)

  @silence(now) is some(length) and length < down_after
}

// How long the path has had to give a new receipt, or none if it has never given one.
fn Meter.silence(self, now: Duration) -> Duration? { now - (try @confirmed_at) - @held_up }

pub fn Meter.is_overdue(self, now: Duration) -> Bool {
  (@silence(now) else return true) > overdue_after
}

// When a datagram that's sent now should be delivered, by the far end's clock.
pub fn Meter.expected_arrival(self, size: u16, now: Duration) -> Duration {
  loss_cost = cost_of_loss * @estimate.loss / max(1000 - @estimate.loss, 1)

  // Late receipts are the first sign of an outage, well before the path is declared down. If it
  // may be slow, they count even when data has held them up, since only they can show that it's
  // full.
  held_up = if @estimate.speed <= assumed_speed { @held_up } else { 0s }
  overdue = max((@silence(now) else 0s) + held_up - overdue_after, 0s)
  max(@busy_until, now) + time_to_send(size, @best_speed(now)) + @base_transit + loss_cost + overdue
}

// A path that was slow for a while gets another chance, but only when it's idle. What it's given
// still queues at its measured speed, so if it's as slow as ever, that delays only one datagram.
fn Meter.best_speed(self, now: Duration) -> Speed {
  is_on_trial = not @was_full_within(trial_after, now) and @busy_until <= now
  if is_on_trial { max(@estimate.speed, assumed_speed) } else { @estimate.speed }
}

fn time_to_send(size: u16, speed: Speed) -> Duration { 1s * Int(size) / speed }

// Records a datagram that's being sent, and returns its serial. A probe may be going to a stranger,
// so it's no load on the path, and no loss if it doesn't arrive.
pub fn Meter.send(edit self, size: u16, now: Duration, is_probe: Bool = false) -> Serial {
  claim result == old @last_serial + 1 and result == @last_serial and @awaits(result)
  claim @confirmed_at == old @confirmed_at and @held_up == old @held_up

  // Each datagram has five seconds to be answered, if there's room to remember it.
  claim every sent in old @in_flight {
    if now - sent.at <= 5s and result - sent.serial < 65_536 { @in_flight.has(sent) }
  }

  @last_serial += 1
  if is_probe { @probes +%= 1 }
  load: u16 = if is_probe { 0 } else { size }
  @busy_until = max(@busy_until, now) + time_to_send(load, @estimate.speed)
  @in_flight.push_back(Sent {
    serial: @last_serial,
    size: load,
    at: now,
    leaves_at: @busy_until,
    probes: @probes,
  })

  if @in_flight.size > max_in_flight { @in_flight.pop_front() }
  while @in_flight.first() is some(sent) and now - sent.at > max_round_trip {
    @in_flight.pop_front()
  }

  @last_serial
}

// A report gives one deadline for all the waits that began since the last, so most end before it.
pub fn likely_end(deadline: Duration) -> Duration { deadline - report_interval / 2 }

// Whether a datagram that's sent now would miss a deadline that the far end has reported.
pub fn Meter.would_miss(self, deadline: Duration, now: Duration) -> Bool {
  var arrival = now + (@samples.last() else return false).transit()

  // Unless the path is full, it may be much quicker than its estimate, and have no queue at all.
  if @was_full_within(full_for, now) { arrival = max(arrival, @busy_until + @base_transit) }

  // Where it may push out another datagram, it needs a better than even chance.
  arrival > if @is_full_or_lossy(now) { likely_end(deadline) } else { deadline }
}

// A path is full when its traffic makes a long queue. Only then does it show its real speed.
pub fn Meter.was_ever_full(self) -> Bool { @last_full_at is not none }

fn Meter.was_full_within(self, length: Duration, now: Duration) -> Bool {
  @last_full_at is some(time) and now - time <= length
}

// On such a path, one more datagram may push out another.
pub fn Meter.is_full_or_lossy(self, now: Duration) -> Bool {
  @was_full_within(full_for, now) or @estimate.loss >= heavy_loss
}

// Whether the path is losing heavily, and that hasn't just stopped.
pub fn Meter.is_dropping(self) -> Bool {
  @estimate.loss >= heavy_loss
    and @samples.map(sample => sample.fate.lost).last_items(recent_samples).sum() > 0
}

// Whether queues have taken this path halfway to the longest round trip. It then keeps going down,
// and a backlog that was sent each time it came back would never let them drain.
pub fn Meter.has_seconds_of_queue(self) -> Bool {
  @estimate.round_trip - @least_round_trip > max_round_trip / 2
}

// Whether this has under two thirds of the speed that the other delivers. `update_speed` may raise
// an estimate almost half beyond what it has seen, so a smaller difference may not be real.
pub fn Meter.is_much_slower_than(self, other: Meter) -> Bool {
  delivered = other.estimate.speed * (1000 - other.estimate.loss) / 1000
  @estimate.speed < delivered * 2 / 3
}

// How much longer this path takes than another, when neither has a queue.
pub fn Meter.delay_beyond(self, other: Meter) -> Duration {
  max(@least_round_trip - other.least_round_trip, 0s) / 2
}

// When a datagram should arrive by the far end's clock, going by the latest receipt. That's none
// once a receipt has reached it.
pub fn Meter.revised_arrival(self, serial: u64) -> Duration? {
  at = try Int.of(try serial.checked_sub((try @in_flight.first()).serial))
  (try @in_flight.get(at)).leaves_at + @base_transit
}

// However much a path has been given, its queue may hold no more than it did for the latest sample.
// It then drops the rest, and a datagram that gets in arrives long before it's due.
pub fn Meter.could_arrive_before(self, time: Duration, now: Duration) -> Bool {
  @samples.last() is some(latest) and now + latest.transit() < time
}

// The trip of the datagram that has just been sent.
pub fn Meter.latest_trip(self, now: Duration) -> Trip {
  Trip { serial: @last_serial, sent_at: now, forecast: @busy_until + @base_transit }
}

// When a datagram should have arrived, if it can't still be queued: a later one has overtaken it,
// or the path has been down since.
pub fn Meter.passed_at(self, trip: Trip) -> Duration? {
  latest = try @samples.last()
  if latest.sent.serial <= trip.serial and trip.sent_at >= @up_since { return none }
  min(trip.forecast, trip.sent_at + latest.transit())
}

// A datagram's forecast, or later if the path itself has become slower.
pub fn Meter.cautious_forecast(self, trip: Trip) -> Duration {
  max(trip.forecast, trip.sent_at + @recent_transit)
}

// Notes that a new frame has come on this path. Reports queue with the data, so a burst can hold
// them up for seconds. While data keeps coming in their place, that doesn't count as silence.
pub fn Meter.hear(edit self, is_report: Bool, now: Duration) {
  claim identical(self, Meter { ..old self, held_up: @held_up, report_due_at: @report_due_at })

  // This never brings a path back, nor keeps one up for more than a second after the frame.
  claim @held_up == old @held_up
    or not is_report
      and (old self).is_up(now)
      and @confirmed_at is some(time)
      and old @held_up < @held_up <= now - time

  if is_report {
    @report_due_at = now + overdue_after
  } else if now > @report_due_at and @silence(now) is some(length) and 0s < length < down_after {
    @held_up = min(@held_up + min(now - @report_due_at, length), max_round_trip - down_after)
    @report_due_at = now
  }
}

// Learns from a receipt that the far end sent at `written_at`, by its own clock. A receipt with
// nothing new in it is ignored, so a recording can't keep a dead path up.
pub fn Meter.confirm(edit self, receipt: Receipt, written_at: Duration, now: Duration) {
  // An answer keeps its path up for the next second, less the 20 ms in which it may be skipped.
  claim if (old self).awaits(receipt.newest) {
    @confirmed_at is some(time) and now - time < 20ms
  } else {
    identical(self, old self)
  }

  // It counts only once.
  claim @last_serial == old @last_serial and not @awaits(receipt.newest)
  claim @confirmed_at == now and @held_up == 0s
    or @confirmed_at == old @confirmed_at and @held_up == old @held_up
  claim identical(self, old self) or every serial: u64 {
    @awaits(serial) == ((old self).awaits(serial) and serial > receipt.newest)
  }

  sent = @take_in_flight(receipt.newest) else return
  if @confirmed_at is some(time) and now - time < min_sample_interval { return }
  @update_round_trip(max(now - sent.at - (written_at - receipt.arrived_at), 0s))
  if not @is_up(now) { @up_since = now }
  @confirmed_at = now
  @held_up = 0s

  var sample = Sample { receipt, sent }
  @update_transits(sample)
  if @samples.last() is some(previous) {
    sample.fate = fate_between(previous, sample)
    @update_speed(previous, sample, now)
  }

  @samples.push_back(sample)
  if @samples.size > max_samples { @samples.pop_front() }
  @estimate.loss = loss_in(@samples)
  @update_queue(receipt)
}

fn Meter.update_round_trip(edit self, measured: Duration) {
  is_first = @confirmed_at is none
  @estimate.round_trip = if is_first { measured } else { (@estimate.round_trip * 3 + measured) / 4 }
  @least_round_trip = min(@least_round_trip, measured)
}

// Takes a sample that hasn't joined the others yet.
fn Meter.update_transits(edit self, sample: Sample) {
  @base_transit = sample.transit()
  @recent_transit = sample.transit()
  for at, each in @samples {
    @base_transit = min(@base_transit, each.transit())
    if @samples.size - at < recent_samples {
      @recent_transit = min(@recent_transit, each.transit())
    }
  }
}

// A receipt shows when its datagram really left the queue. Those in flight are behind it.
fn Meter.update_queue(edit self, receipt: Receipt) {
  @busy_until = receipt.arrived_at - @base_transit
  for edit each in @in_flight {
    @busy_until = max(@busy_until, each.at) + time_to_send(each.size, @estimate.speed)
    each.leaves_at = @busy_until
  }
}

// Removes the datagram with this serial, and those before it.
fn Meter.take_in_flight(edit self, serial: u64) -> Sent? {
  claim (result is none) == not (old self).awaits(serial)
  claim if result is none {
    identical(self, old self)
  } else {
    @in_flight.size == @last_serial - serial
  }

  claim identical(self, Meter { ..old self, in_flight: @in_flight })

  if serial > @last_serial { return none }
  var found: Sent? = none
  while @in_flight.first() is some(sent) and sent.serial <= serial {
    found = @in_flight.pop_front()
  }

  found
}

fn fate_between(earlier: Sample, later: Sample) -> Fate {
  probes = later.sent.probes -% earlier.sent.probes
  sent = u32.wrap(later.receipt.newest -% earlier.receipt.newest) -% probes
  received = later.receipt.datagrams -% earlier.receipt.datagrams
  lost = i32.wrap(sent -% received)
  spans_outage = later.sent.at - earlier.sent.at >= down_after
  Fate {
    received,
    lost: if spans_outage { min(lost, max_outage_loss) } else { lost },
    spans_outage,
  }
}

fn loss_in(samples: Deque<Sample>) -> PerMille {
  require samples.size <= max_samples

  var received = 0, lost = 0
  first_outage = samples.map(sample => sample.fate.spans_outage).find(true)
  for at, sample in samples {
    if first_outage == at { continue }
    received += sample.fate.received
    lost += sample.fate.lost
  }

  if lost <= 0 { 0 } else { lost * 1000 / (lost + received) }
}

// What a path delivers is its speed only while it has a queue. Otherwise it's a lower bound.
fn Meter.update_speed(edit self, earlier: Sample, later: Sample, now: Duration) {
  spec micros = (later.receipt.arrived_at - earlier.receipt.arrived_at).micros()
  spec carried = Int(later.receipt.bytes -% earlier.receipt.bytes)

  // A path is trusted with more only on evidence: at most half as much again as it just delivered.
  claim @estimate.speed <= old @estimate.speed
    or micros > 0 and @estimate.speed <= carried * 1_000_000 / micros * 3 / 2

  elapsed = (later.receipt.arrived_at - earlier.receipt.arrived_at).micros()
  if elapsed < min_sample_interval.micros() { return }
  bytes = Int(later.receipt.bytes -% earlier.receipt.bytes)
  delivered = bytes * 1_000_000 / elapsed
  queue = later.transit() - @base_transit

  var speed: Int = @estimate.speed
  if queue > long_queue and delivered < speed / 2 and @is_falling_behind(earlier, later) {
    speed = delivered  // An average would go on overfilling it for another second.
    @last_full_at = now
  } else if queue > long_queue and bytes >= busy_bytes {
    speed = (speed + delivered) / 2
    @last_full_at = now
  } else if delivered > speed {
    speed = delivered
  } else if delivered >= speed * 3 / 4 and queue < short_queue {
    speed = speed + speed / 16  // It keeps up, so see whether it can take more.
  }

  @estimate.speed = speed.clamp(min_speed, max_speed)
}

// A very slow path delivers little even when it's full. Jitter can make one such sample look the
// same, so it takes two in a row.
fn Meter.is_falling_behind(self, earlier: Sample, later: Sample) -> Bool {
  if not @queue_grew(earlier, later) { return false }
  later.receipt.bytes -% earlier.receipt.bytes >= busy_bytes
    or @samples.get(@samples.size - 2) is some(before) and @queue_grew(before, earlier)
}

// Whether the later datagram was sent while the earlier was still queued, and then waited longer.
// Reports alone are too far apart to count.
fn Meter.queue_grew(self, earlier: Sample, later: Sample) -> Bool {
  apart = later.sent.at - earlier.sent.at
  apart < report_interval
    and apart <= earlier.transit() - @base_transit
    and later.transit() > earlier.transit()
}
