// Whole calls over two modems and a slower line, which mustn't make them worse.
import ./line { Quality, line_of, modems }
import ./rig { Rig, Settings, both, device, partner }

const the_line = 2

// The higher of the two speeds that the device would print for the line.
fn reported_kbits(rig: Rig) -> Int {
  sending = rig.link().routes[the_line].meter.estimate.speed
  max(sending, rig.caller().reports[the_line].estimate.speed) * 8 / 1000
}

test "a line of 24 kbit/s costs speech next to nothing, and is reported as slow" {
  set_time_limit(120s)
  paths = modems(Quality { loss: 0.03, burst: 4.0 }) + line_of(24)
  var rig = Rig(paths, Settings { packet_size: 172, seed: each(0..5) })
  rig.stream(both, 50, 1m)
  for _ in 0..600 {
    expect reported_kbits(rig) <= 100
    rig.stream(both, 50, 100ms)
  }

  for side in both { expect rig.lost_from(side).size <= 12 }
}

data Trickle { kbits: Int, packet_size: Int, per_second: Int }
  where 24 <= kbits <= 40 and 100 <= packet_size <= 1280 and 30 <= per_second <= 100

test "a line that a stream overfills is soon measured, whatever the packets' size" (
  trickle: Trickle,
  seed: u8,
) {
  set_time_limit(120s)
  settings = Settings { packet_size: trickle.packet_size, seed }

  // Beside a nearer modem, the line might be given nothing.
  var rig =
    Rig(modems().map(modem => Quality { ..modem, delay: 100ms }) + line_of(trickle.kbits), settings)
  rig.stream(both, trickle.per_second, 5s)
  expect trickle.kbits / 2 <= reported_kbits(rig) <= trickle.kbits * 3

  // Only the first traffic may be lost, from before its speed was known.
  for side in both {
    expect rig.lost_from(side).all(number => number < trickle.per_second * 2)
  }
}

// Both sides send 50 a second. All three paths are cut, and these come back together.
fn talk_through_outage(edit rig: Rig, start: Duration, length: Duration, returning: [Int]) {
  rig.stream(both, 50, start)
  rig.lanes().set_all_cut(true)
  rig.stream(both, 50, length)
  for path in returning { rig.lanes().set_cut(path, false) }
  rig.stream(both, 50, 5s)
}

test "an outage of 1.5 s loses nothing, though the line is the first to come back" {
  set_time_limit(120s)
  (packet_size, kbits) = each((1200, 300), (172, 64))
  var rig = Rig(modems() + line_of(kbits), Settings { packet_size })
  talk_through_outage(edit rig, 15s + each(0..=10) * 10ms, 1.5s, [0, 1, the_line])
  for side in both { expect rig.lost_from(side) == [] }
}

test "nor does it lose any speech if only the line comes back" {
  var rig = Rig(modems() + line_of(300), Settings { packet_size: 172, seed: each(0..4) })
  talk_through_outage(edit rig, 15s, 1.5s, [the_line])
  for side in both { expect rig.lost_from(side) == [] }
}

type LineKbits = Int where 64 <= it <= 400
type QueueMs = Int where 100 <= it <= 3000
type PacketSize = Int where 100 <= it <= 1200
type OutageMs = Int where 1200 <= it <= 1500  // long enough for the paths to go down
data Outage { kbits: LineKbits, queue_ms: QueueMs, packet_size: PacketSize, ms: OutageMs }

test "whatever the line, a short outage costs few packets once its speed is known" (
  outage: Outage,
  seed: u8,
) {
  set_time_limit(120s)
  paths = modems() + line_of(outage.kbits, outage.queue_ms * 1ms)
  var rig = Rig(paths, Settings { packet_size: outage.packet_size, seed })
  rig.stream(both, 800_000 / 8 / outage.packet_size, 2s)
  rig.run(4s)
  first = rig.said[device].sent_at.size
  talk_through_outage(edit rig, 2s, outage.ms * 1ms, [0, 1, the_line])
  for side in both {
    expect rig.lost_from(side).count(number => number >= first) <= 10
  }
}

test "the modems get the copies after an outage, though the line has carried all the traffic" {
  var rig = Rig(modems() + line_of(247, 236ms), Settings { packet_size: 235 })
  talk_through_outage(edit rig, 4s, 1.5s, [0, 1, the_line])
  for side in both { expect rig.lost_from(side) == [] }
}

fn lost_on(
  paths: [Quality],
  side: Int,
  per_second: Int,
  length: Duration,
  take settings: Settings = Settings {},
) -> Int {
  var rig = Rig(paths, Settings { ..settings, packet_size: 1200 })
  rig.stream([side], per_second, length)
  rig.run(3s)  // The longest queues take that much longer to drain.
  rig.lost_from(side).size
}

test "a slight overload loses at most 15%, though the line's queue is the shortest" {
  set_time_limit(120s)
  (max_queue, line_queue) = each((1s, 200ms), (3s, 1s))
  paths = modems(Quality { max_queue }) + line_of(300, line_queue)
  expect lost_on(paths, each(both), 250, 30s) <= 7500 * 15 / 100
}

test "packets that are too large are each declared once, even in an overload" {
  var rig = Rig(modems() + line_of(300, 200ms), Settings { packet_size: 1200 })
  for _ in 0..25 {
    rig.stream([device], 250, 400ms)
    rig.skip(device)
  }

  lost = rig.lost_from(device)
  expect rig.said[device].delays.size == 2525
  expect lost.count(number => number % 101 == 100) == 25 and lost.size <= 25 + 375
}

test "a picture of 500 packets loses at most 25" {
  paths = modems(Quality { max_queue: 3s }) + line_of(300, 200ms)
  expect lost_on(paths, each(both), 1000, 500ms, Settings { seed: each(0..10) }) <= 25
}

type Rate = Int where 200 <= it <= 300  // The modems can carry 195 with their parity.

test "whatever the queues, a line adds little to what an overload loses" (
  kbits: LineKbits,
  queues: [QueueMs; 3],
  per_second: Rate,
  is_from_device: Bool,
) {
  set_time_limit(120s)
  var paths = modems() + line_of(kbits)
  for at, edit path in paths { path.max_queue = queues[at] * 1ms }
  side = if is_from_device { device } else { partner }
  alone = lost_on(paths[..the_line], side, per_second, 10s)
  expect lost_on(paths, side, per_second, 10s) <= alone + per_second * 10 * 6 / 100
}

test "an overload loses as little with no copies, or with a short wait at just the receiver" {
  set_time_limit(120s)
  settings = each(Settings { resend_for: 0s }, Settings { max_wait: 250ms, device_max_wait: 5s })
  expect lost_on(modems() + line_of(300, 200ms), device, 250, 30s, settings) <= 7500 * 15 / 100
}

test "a steady stream that fits takes little longer than its farthest path" {
  set_time_limit(120s)
  far = Quality { delay: each(70ms, 400ms), speed: 2_000_000 / 8 }
  var rig = Rig([modems()[0], far, line_of(300)[0]], Settings { packet_size: 1200 })
  rig.stream([device], 200, 30s)
  expect rig.lost_from(device) == []
  total_ms = rig.said[device].delays.filter_map(delay => delay?.ms()).sum()
  expect total_ms / 6000 <= far.delay.ms() + 20
}

test "the start of a fast stream on fast paths isn't held back" {
  var rig = Rig(List.filled(3, Quality { speed: 100_000_000 }), Settings { packet_size: 1200 })
  rig.stream([device], 3000, 1s)
  expect rig.lost_from(device) == []
  expect rig.said[device].delays.all(delay => delay is some(time) and time <= 25ms)
}
