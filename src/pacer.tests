import ./line { Quality }
import ./rig { Rig, Settings, device, partner }

// Gives the pacer a packet at each of these times, with a timer that fires on whole milliseconds.
// Returns when each was handed on.
fn pace(arrivals: [Duration], longest_hold: Duration = 300ms) -> List<Duration> {
  var pacer = Pacer(), times = List<Duration>(), now = 0s, next = 0
  while times.size < arrivals.size {
    timer = pacer.due_at().map(due => due.micros().ceil_div(1000) * 1ms) else 1h
    if arrivals.get(next) is some(at) and at <= timer {
      now = at
      pacer.push(Packet { number: next, payload: [] }, now)
      next += 1
    } else {
      now = timer
    }

    while pacer.pop(now) is some(packet) {
      expect packet.number == times.size and now - arrivals[packet.number] <= longest_hold
      times.push(now)
    }
  }

  times
}

fn steady(count: Int, per_second: Int) -> List<Duration> {
  List.filled_by(count, at => 1s + 1s * at / per_second)
}

// The most that wait in the socket of a program that takes 0.2 ms for each.
fn most_buffered(times: [Duration]) -> Int {
  var busy_until = 0s, most = 0
  for time in times {
    busy_until = max(busy_until, time) + 200us
    most = max(most, (busy_until - time) / 200us)
  }

  most
}

// After running freely for a while, the stream is held up, and what waited then comes at once.
data Stall { after_ms: Int, ms: Int } where 0 <= after_ms <= 1200 and 0 <= ms <= 1400
type Stalls = List<Stall> where it.size <= 4
type Rate = Int where 1 <= it <= 1000

fn stalled(per_second: Rate, stalls: [Stall]) -> List<Duration> {
  var arrivals = steady(6 * per_second, per_second), end = 1s
  for stall in stalls {
    start = end + stall.after_ms * 1ms
    end = start + stall.ms * 1ms
    for edit at in arrivals {
      if start < at < end { at = end }
    }
  }

  arrivals
}

// Linux's usual buffer holds 92 packets of 1,200 bytes, so this leaves the program room to be late.
test "a slow program keeps up with 1,000 a second, however they're held up" (
  rate: Rate,
  stalls: Stalls,
) {
  for per_second in [rate, 1000] {
    expect most_buffered(pace(stalled(per_second, stalls))) <= 32
  }
}

test "a slow program keeps up with one full wait after another" {
  stall = Stall { after_ms: each(0, 1, 100, 490), ms: each(510, 990, 1020, 1400) }
  expect most_buffered(pace(stalled(1000, List.filled(4, stall)))) <= 32
}

// When each of the device's packets was ready for the partner's pacer.
fn arrivals_in(rig: Rig) -> List<Duration> {
  var times = List<Duration>()
  for number, delay in rig.said[device].delays {
    times.push(rig.said[device].sent_at[number] + (delay else continue))
  }

  times
}

test "a slow program keeps up with 1,000 a second after an outage of three seconds" {
  set_time_limit(120s)
  (packet_size, kbits) = each((172, 10_000), (1200, 50_000))
  var rig = Rig([Quality { speed: kbits * 1000 / 8 }], Settings { packet_size })
  rig.stream([device], 1000, 4s)
  rig.lanes().set_cut(0, true)
  rig.stream([device], 1000, 3s)
  rig.lanes().set_cut(0, false)
  rig.stream([device], 1000, 4s)
  expect rig.lost_from(device).size <= 1400
  expect most_buffered(pace(arrivals_in(rig), 1s)) <= 32
}

data Outage { after_ms: Int, ms: Int } where 0 <= after_ms <= 3000 and 0 <= ms <= 3000

// The device's hop has the first outage, and the partner's has the second.
fn most_buffered_after(outages: [Outage; 2], speed: Int) -> Int {
  var rig = Rig([Quality { speed }], Settings { packet_size: 4 })
  for ms in 0..7000 by 10 {
    for side, outage in outages {
      rig.lanes(side).set_cut(0, 0 <= ms - outage.after_ms < outage.ms)
    }

    rig.stream([device], 1000, 10ms)
  }

  _ = rig.lost_from(device)
  most_buffered(pace(arrivals_in(rig), 1s))
}

type PathSpeed = Int where 100_000 <= it <= 10_000_000

test "a slow program keeps up with 1,000 a second, whatever outages the two hops have" (
  outages: [Outage; 2],
  speed: PathSpeed,
) {
  set_time_limit(120s)
  expect most_buffered_after(outages, speed) <= 32
}

test "a slow program keeps up when one hop's whole backlog joins the other's" {
  set_time_limit(120s)
  second = Outage { after_ms: 2900, ms: each(2000, 2400, 2600) }
  expect most_buffered_after([Outage { after_ms: 0, ms: 3000 }, second], 10_000_000) <= 32
}

test "a steady stream isn't delayed" {
  per_second = each(1, 500, 1000, 2500, 3300)
  arrivals = steady(3 * per_second, per_second)
  expect pace(arrivals) == arrivals
}

test "a faster stream is delayed only as it begins" {
  per_second = each(3500, 5000, 10_000, 40_000)
  arrivals = steady(3 * per_second, per_second)
  times = pace(arrivals, 1s)
  expect times[2 * per_second..] == arrivals[2 * per_second..]
}

test "no packet is held for over 300 ms, or over a second in a burst of over 1,400" {
  count = each(1, 1400, 1401, 6600, 6601, 20_000)
  expect pace(List.filled(count, 1s), if count <= 1400 { 300ms } else { 1s }).size == count
}

test "a small burst has its 300 ms again once a large one has cleared" {
  times = pace(List.filled(3000, 1s) + List.filled(1400, 2s), 1s)
  expect times.last() is some(last) and last <= 2.3s
}
