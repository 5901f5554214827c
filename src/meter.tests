import ./line { Line, Quality }
import ./tally { Tally }

const far_clock = 7h  // how far ahead the far end's clock is

// A meter and the far end's tally, with a line each way.
type Bench {
  out: Line<(Serial, u16)>,
  back: Line<(Receipt, Duration)> = line.new(Quality {}),
  meter: Meter = Meter(),
  tally: Tally = Tally(),
  now: Duration = 0s,
}

fn Bench.new(quality: Quality) -> Bench { Bench { out: line.new(quality) } }

fn Bench.send(edit self, size: u16) { @out.send((@meter.send(size, @now), size), Int(size), @now) }

// Sends reports, and a datagram of 1,000 bytes at each interval.
fn Bench.run(edit self, length: Duration, interval_ms: Int? = none) {
  for _ in 0..length.ms() {
    @now += 1ms
    if interval_ms is some(ms) and @now.ms() % ms == 0 { @send(1000) }
    while @out.receive(@now) is some((serial, size)) {
      _ = @tally.add(serial, size, @now + far_clock)
    }

    while @back.receive(@now) is some((receipt, time)) { @meter.confirm(receipt, time, @now) }
    if @now.ms() % report_interval.ms() == 0 {
      @send(90)
      @back.send((@tally.receipt, @now + far_clock), 90, @now)
    }
  }
}

fn Bench.expected_delay(self) -> Duration { @meter.expected_arrival(1000, @now) - @now - far_clock }

test "an idle path's delay is measured each way" {
  var bench = Bench(Quality { delay: 70ms })
  expect not bench.meter.is_up(0s)
  bench.run(1s)
  expect bench.meter.is_up(bench.now)
  expect 90ms <= bench.meter.estimate.round_trip <= 92ms
  expect 78ms <= bench.expected_delay() <= 80ms  // 8 ms is for sending at the assumed speed.
  expect bench.meter.estimate.loss == 0
}

test "loss is measured despite repeats and reordering, and makes a path look later" {
  var bench = Bench(Quality { loss: 0.2, repeats: 0.3, jitter_ms: 10 })
  bench.run(4s, 2)
  expect 170 <= bench.meter.estimate.loss <= 230
  expect bench.expected_delay() > 120ms

  bench.out.quality = Quality {}
  bench.run(4s, 2)
  expect bench.meter.estimate.loss == 0
}

test "a full path's speed is measured to within a tenth, and its queue is expected" {
  speed = each(10_000, 60_000, 800_000)
  var bench = Bench(Quality { speed })
  bench.run(2.5s, 800_000 / speed)
  expect (bench.meter.estimate.speed - speed).abs() < speed / 10

  real_delay = bench.out.queue(bench.now) + 1s * 1000 / speed + 20ms
  expect real_delay > 500ms and (bench.expected_delay() - real_delay).abs() < real_delay / 10
}

test "jitter under light traffic isn't taken for a slow path" {
  var bench = Bench(Quality { jitter_ms: 50 })
  bench.run(5s, 50)
  expect bench.meter.estimate.speed == assumed_speed
}

test "nor is any jitter on an idle one" {
  var bench = Bench(Quality { jitter_ms: each(80, 150, 400) })
  bench.run(1m)
  expect bench.meter.estimate.speed == assumed_speed
}

test "a path that was slow gets another chance" {
  var bench = Bench(Quality { speed: 10_000 })
  bench.run(2s, 50)
  bench.run(8s)
  expect bench.meter.estimate.speed < 15_000 and bench.expected_delay() > 100ms
  bench.run(4050ms)
  expect bench.meter.estimate.speed < 15_000 and bench.expected_delay() < 40ms

  // That's for one datagram, and the next would have to wait for it.
  bench.send(1000)
  expect bench.expected_delay() > 150ms
}

test "a path that breaks either way looks later, goes down, and comes back" {
  var bench = Bench(Quality {})
  bench.run(1s)
  if each(true, false) { bench.out.quality.loss = 1.0 } else { bench.back.quality.loss = 1.0 }
  bench.run(700ms)
  expect bench.meter.is_up(bench.now) and bench.expected_delay() > 400ms
  bench.run(500ms)
  expect not bench.meter.is_up(bench.now)

  bench.out.quality.loss = 0.0
  bench.back.quality.loss = 0.0
  bench.run(300ms)
  expect bench.meter.is_up(bench.now) and bench.meter.estimate.loss == 0
}

test "a path that keeps failing is taken to lose most of what it's given" {
  var bench = Bench(Quality {})
  for _ in 0..15 {
    bench.out.quality.loss = 1.0
    bench.run(1.5s)
    bench.out.quality.loss = 0.0
    bench.run(300ms)
  }

  expect bench.meter.is_up(bench.now) and bench.meter.estimate.loss > 700
}

test "a receipt for something that wasn't sent is ignored" {
  var meter = Meter()
  _ = meter.send(90, 0s)
  meter.confirm(Receipt { newest: each(u64(0), 2) }, 0s, 1ms)
  expect not meter.is_up(1ms)
}

test "a receipt that came too soon to be measured isn't measured when it's replayed" {
  var meter = Meter()
  for _ in 0..2 { _ = meter.send(90, 0s) }
  meter.confirm(Receipt { newest: 1 }, 0s, 40ms)
  meter.confirm(Receipt { newest: 2 }, 0s, 50ms)
  meter.confirm(Receipt { newest: 2 }, 0s, 900ms)
  expect meter.estimate.round_trip == 40ms and not meter.is_up(1.1s)
}

test "a path that never answers holds a bounded record" {
  var meter = Meter()
  for _ in 0..=max_in_flight { _ = meter.send(90, 0s) }
  expect meter.in_flight.size == max_in_flight
  _ = meter.send(90, 6s)
  expect meter.in_flight.size == 1
}
