import ./datagrams { frame_in }
import ./line { Line, Quality }
import ./stream { Payload }

const session: SessionId = SessionId { ticket: 1, nonce: 2 }

fn new_link(end: End, now: Duration = 0s) -> Link {
  Link(end, Key(copy "0123456789abcdef".bytes), session, 500ms, 2s, now)
}

fn Link.receive_datagram(edit self, datagram: [u8], now: Duration) -> Verdict {
  @receive(frame_in(datagram) else panic("a link only writes frames"), datagram, now)
}

fn payload(number: Int) -> Payload { List.filled_by(900 + number % 200, i => u8.wrap(number + i)) }

// A caller that sends to the relay, with a line each way for each path.
type Bench {
  caller: Link = new_link(:caller),
  relay: Link = new_link(:relay, 1h),
  up: List<Line<List<u8>>> = [],
  down: List<Line<List<u8>>> = [],
  now: Duration = 0s,
  sent_at: List<Duration> = [],
  delays: List<Duration?> = [],  // for each number that's been released, or none for a gap
  carried: List<Int> = [],       // how many frames other than reports were sent on each path
  dropped: List<Int> = [],       // the packets to lose on purpose, each time they're sent
}

fn Bench.new(qualities: [Quality], backups: [Int] = [], seed: Int = 0) -> Bench {
  var bench = Bench {}
  for at, quality in qualities {
    _ = bench.caller.add_path(Label { id: u8(at), is_backup: backups.has(at) })
    bench.up.push(line.new(quality, seed * 16 + at))
    bench.down.push(line.new(quality, seed * 16 + at + 8))
    bench.carried.push(0)
  }

  bench.run(2s)
  bench
}

// The caller sends a packet at each interval. Whatever the relay releases is checked.
fn Bench.run(edit self, length: Duration, interval_ms: Int? = none) {
  for _ in 0..length.ms() {
    @now += 1ms
    var calls = List<Outgoing>(), replies = List<Outgoing>()
    if interval_ms is some(ms) and @now.ms() % ms == 0 {
      @caller.send(:packet(payload(@sent_at.size)), @now, edit calls) catch _ {
        panic("there are numbers left")
      }

      @sent_at.push(@now)
    }

    if @now.ms() % tick_interval.ms() == 0 {
      @caller.tick(none, @now, edit calls)
      @relay.tick(3, @now + 1h, edit replies)
    }

    for call in calls { @carry(call) }
    for reply in replies { @down[reply.path].send(reply.bytes, reply.bytes.size, @now) }
    for at in 0..@up.size {
      while @up[at].receive(@now) is some(bytes) { _ = @relay.receive_datagram(bytes, @now + 1h) }

      while @down[at].receive(@now) is some(bytes) { _ = @caller.receive_datagram(bytes, @now) }
    }

    for item in @relay.release(@now + 1h) { @check(item) }
  }
}

fn Bench.carry(edit self, call: Outgoing) {
  body = frame_in(call.bytes)?.body else panic("a link only writes frames")
  if body is not :report(_) { @carried[call.path] += 1 }
  if body is :item(item) and @dropped.has(item.first()) { return }
  @up[call.path].send(call.bytes, call.bytes.size, @now)
}

fn Bench.check(edit self, item: Item) {
  expect item.first() == @delays.size and item.last() < @sent_at.size
  match item {
    :packet(packet) => {
      expect packet.payload == payload(packet.number)
      @delays.push(@now - @sent_at[packet.number])
    }
    :gap(gap) => @delays.grow_to(gap.last + 1, none)
  }
}

// Lets the last packets arrive, and returns the numbers of those that were declared lost.
fn Bench.settle(edit self) -> List<Int> {
  @run(3s)
  expect @delays.size == @sent_at.size
  List.filled_by(@delays.size, i => i).filter(i => @delays[i] is none)
}

fn Bench.worst_delay(self, start: Int = 0) -> Duration? {
  @delays[start..].filter_map(delay => delay).max()
}

test "light traffic takes the quickest path, and moves when that slows down" {
  var bench = Bench([Quality { delay: 90ms }, Quality { delay: 20ms }, Quality { delay: 50ms }])
  bench.run(1s, 20)
  expect bench.carried[0] == 0 and bench.carried[2] == 0

  bench.up[1].quality.delay = 200ms
  bench.run(4s, 20)
  before = bench.carried[1]
  bench.run(2s, 20)
  expect bench.carried[1] == before
  expect bench.settle() == [] and bench.worst_delay(250) is some(delay) and delay < 55ms
}

test "a lossy path is passed over for one that's a little slower" {
  var bench = Bench([Quality { delay: 20ms, loss: 0.4 }, Quality { delay: 60ms }])
  bench.run(3s, 20)
  expect bench.carried[0] == 0 and bench.settle() == []
}

// With parity that's 325 KB/s, on paths that have 430 KB/s between them.
test "three paths carry what none could alone" {
  var bench = Bench([
    Quality { delay: 40ms, speed: 220_000, jitter_ms: 10 },
    Quality { delay: 70ms, speed: 170_000, jitter_ms: 10 },
    Quality { delay: 15ms, speed: 40_000 },
  ])
  bench.run(12s, 4)
  expect bench.settle() == []
  expect bench.worst_delay(500) is some(delay) and delay < 250ms
}

// Two modems of 1,000 kbit/s, and a line that has less delay. Traffic has shown the line's speed.
fn Bench.in_the_field(line_speed: Int) -> Bench {
  var bench = Bench([
    Quality { delay: 50ms, speed: 125_000, jitter_ms: 10 },
    Quality { delay: 70ms, speed: 125_000, jitter_ms: 10 },
    Quality { delay: 15ms, speed: line_speed },
  ])
  bench.run(2s, 20)
  _ = bench.settle()
  bench
}

// Sends for a while, and returns how many of those packets were lost.
fn Bench.losses_in(edit self, length: Duration, interval_ms: Int) -> Int {
  first = @sent_at.size
  @run(length, interval_ms)
  @settle().count(number => number >= first)
}

test "a line of 64 kbit/s loses nothing once it's been measured" {
  var bench = Bench.in_the_field(8_000)
  expect bench.losses_in(12s, 20) == 0
}

test "a slow line that has become quick wins the traffic back" {
  var bench = Bench.in_the_field(8_000)
  bench.up[2].quality.speed = 500_000
  bench.run(14s, 20)
  before = bench.carried[0] + bench.carried[1]
  expect bench.losses_in(1s, 20) == 0 and bench.carried[0] + bench.carried[1] == before
}

// At the shortest interval it takes both modems.
data Spell { seconds: Int, interval_ms: Int } where 1 <= seconds <= 12 and 7 <= interval_ms <= 100
type Spells = List<Spell> where 1 <= it.size <= 3
type LineSpeed = Int where 4_000 <= it <= 16_000

test "a measured line never costs a packet that the modems had room for" (
  line_speed: LineSpeed,
  spells: Spells,
) {
  set_time_limit(120s)
  var bench = Bench.in_the_field(line_speed)
  for spell in spells {
    expect bench.losses_in(spell.seconds * 1s, spell.interval_ms) == 0
  }
}

fn Bench.set_loss(edit self, path: Int, loss: F64) {
  @up[path].quality.loss = loss
  @down[path].quality.loss = loss
}

// Cuts off both modems for a while, and gives them half a second to answer again.
fn Bench.drive_through_tunnel(edit self, length: Duration) {
  for path in 0..2 { @set_loss(path, 1.0) }
  @run(length)
  for path in 0..2 { @set_loss(path, 0.0) }
  @run(500ms)
}

test "modems that are back from an outage take the traffic at once" {
  // After the short one, the first answer is for a frame from before it.
  (line_speed, length, interval_ms) = each((16_000, 1m, 20), (4_000, 4s, 13))
  var bench = Bench.in_the_field(line_speed)
  bench.drive_through_tunnel(length)
  expect bench.losses_in(3s, interval_ms) == 0
}

data Outage { seconds: Int, interval_ms: Int } where 2 <= seconds <= 90 and 10 <= interval_ms <= 100

test "however long modems were away, nothing is lost once they're back" (
  line_speed: LineSpeed,
  outage: Outage,
) {
  set_time_limit(120s)
  var bench = Bench.in_the_field(line_speed)
  bench.drive_through_tunnel(outage.seconds * 1s)
  expect bench.losses_in(3s, outage.interval_ms) == 0
}

test "one loss in a group is rebuilt, and two are declared after the wait" {
  var bench = Bench([Quality {}])
  bench.dropped = [0, 7, 9, 10, 13]
  bench.run(140ms, 10)
  expect bench.settle() == [9, 10]

  // The trip takes 21 ms, and a report began the wait 10 ms before packet 11 could have.
  expect bench.delays[11] == 21ms + 500ms - 10ms
}

test "a backup carries nothing until the others are down, and nothing once one is back" {
  var bench = Bench([Quality { delay: 700ms }, Quality { delay: 5ms }, Quality {}], backups: [1])
  bench.run(1s, 20)
  bench.up[2].quality.loss = 1.0
  bench.run(2s, 20)
  bench.up[0].quality.loss = 1.0
  bench.run(2s, 20)
  expect bench.carried[1] == 0

  bench.run(1s, 20)
  expect bench.carried[1] > 0

  bench.up[2].quality.loss = 0.0
  bench.run(300ms, 20)
  before = bench.carried[1]
  bench.run(1s, 20)
  expect bench.carried[1] == before
}

test "a quick backup's reports don't make a slow path's packets look lost" {
  var bench = Bench([Quality { delay: 700ms }, Quality { delay: 5ms }], backups: [1])
  bench.run(1s, 20)
  expect bench.settle() == []
}

test "what's sent during an outage of every path is declared lost afterward, unless it's young" {
  var bench = Bench([Quality {}, Quality {}])
  bench.run(100ms, 10)
  bench.run(100ms)
  for edit each in bench.up { each.quality.loss = 1.0 }
  bench.run(15s, 100)
  bench.run(100ms)
  for edit each in bench.up { each.quality.loss = 0.0 }

  // The paths are up 120 ms later, when the last 18 are under two seconds old.
  expect bench.settle() == List.filled_by(132, i => 10 + i)
}

test "paths that lose, repeat and reorder still account for every packet, and lose few" {
  rough = Quality { loss: 0.05, repeats: 0.1, jitter_ms: 40 }
  var bench = Bench([rough, Quality { ..rough, delay: 50ms }, rough], seed: each(0..4))
  bench.run(5s, 5)
  expect bench.settle().size < 25  // Without parity it would be about 50.
}

test "a frame is refused if it's reflected, or from another session" {
  var caller = new_link(:caller), out = List<Outgoing>()
  _ = caller.add_path(Label { id: 0 })
  caller.tick(none, 0s, edit out)
  bytes = out[0].bytes
  var other =
    Link(:relay, Key(copy "0123456789abcdef".bytes), SessionId { ticket: 1, nonce: 3 }, 1s, 2s, 0s)
  var relay = new_link(:relay)
  expect caller.receive_datagram(bytes, 0s) == :forged
  expect other.receive_datagram(bytes, 0s) == :forged
  expect relay.receive_datagram(bytes, 0s) == :newest
  expect relay.receive_datagram(bytes, 0s) == :older
}
