import ./datagrams { frame_in }
import ./lanes { Lanes }
import ./line { Quality }
import ./transcript { Transcript }

const session: SessionId = SessionId { ticket: 1, nonce: 2 }

fn new_link(end: End, now: Duration = 0s) -> Link {
  Link(end, Key(copy "0123456789abcdef".bytes), session, 500ms, 2s, now)
}

fn Link.receive_datagram(edit self, datagram: [u8], now: Duration) -> Verdict {
  @receive(frame_in(datagram) else panic("a link only writes frames"), datagram, now)
}

// The two ends of one hop, with no joining or pairing around them. Only the caller sends packets.
type Bench {
  lanes: Lanes,
  caller: Link = new_link(:caller),
  relay: Link = new_link(:relay, 1h),
  said: Transcript = Transcript(900, 1099),
  now: Duration = 0s,
}

fn Bench.new(qualities: [Quality], backups: [Int] = [], seed: Int = 0) -> Bench {
  var bench = Bench { lanes: Lanes(qualities, seed) }
  for at in 0..qualities.size {
    _ = bench.caller.add_path(Label { id: u8(at), is_backup: backups.has(at) })
  }

  bench.run(2s)
  bench
}

// The caller sends a packet at each interval.
fn Bench.run(edit self, length: Duration, interval_ms: Int? = none) {
  for _ in 0..length.ms() {
    @now += 1ms
    var calls = List<Outgoing>(), replies = List<Outgoing>()
    if interval_ms is some(ms) and @now.ms() % ms == 0 {
      @caller.send(:packet(@said.say(@now)), @now, edit calls) catch _ {
        panic("there are numbers left")
      }
    }

    if @now.ms() % tick_interval.ms() == 0 {
      @caller.tick(none, @now, edit calls)
      @relay.tick(3, @now + 1h, edit replies)
    }

    for call in calls { @lanes.up[call.path].send(call.bytes, @now) }
    for reply in replies { @lanes.down[reply.path].send(reply.bytes, @now) }
    for at in 0..@lanes.up.size {
      while @lanes.up[at].receive(@now) is some(bytes) {
        _ = @relay.receive_datagram(bytes, @now + 1h)
      }

      while @lanes.down[at].receive(@now) is some(bytes) {
        _ = @caller.receive_datagram(bytes, @now)
      }
    }

    for item in @relay.release(@now + 1h) { @said.hear(item, @now) }
  }
}

// Lets the last packets arrive, and returns the numbers of those that were declared lost.
fn Bench.settle(edit self) -> List<Int> {
  @run(3s)
  @said.lost()
}

fn Bench.carried(self, path: Int) -> Int { @lanes.up[path].carried() }

fn Bench.worst_delay(self, start: Int = 0) -> Duration? {
  @said.delays[start..].filter_map(delay => delay).max()
}

test "light traffic takes the quickest path, and moves when that slows down" {
  var bench = Bench([Quality { delay: 90ms }, Quality { delay: 20ms }, Quality { delay: 50ms }])
  bench.run(1s, 20)
  expect bench.carried(0) == 0 and bench.carried(2) == 0

  bench.lanes.up[1].line.quality.delay = 200ms
  bench.run(4s, 20)
  before = bench.carried(1)
  bench.run(2s, 20)
  expect bench.carried(1) == before
  expect bench.settle() == [] and bench.worst_delay(250) is some(delay) and delay < 55ms
}

test "a lossy path is passed over for one that's a little slower" {
  var bench = Bench([Quality { delay: 20ms, loss: 0.4 }, Quality { delay: 60ms }])
  bench.run(3s, 20)
  expect bench.carried(0) == 0 and bench.settle() == []
}

// With parity that's 325 KB/s, on paths that have 430 KB/s between them.
test "three paths carry what none could alone" {
  var bench = Bench([
    Quality { delay: 40ms, speed: 220_000, jitter_ms: 10 },
    Quality { delay: 70ms, speed: 170_000, jitter_ms: 10 },
    Quality { delay: 15ms, speed: 40_000 },
  ])
  bench.run(12s, 4)
  expect bench.settle() == []
  expect bench.worst_delay(500) is some(delay) and delay < 250ms
}

// Two modems of 1,000 kbit/s, and a line that has less delay. Traffic has shown the line's speed.
fn Bench.in_the_field(line_speed: Int) -> Bench {
  var bench = Bench([
    Quality { delay: 50ms, speed: 125_000, jitter_ms: 10 },
    Quality { delay: 70ms, speed: 125_000, jitter_ms: 10 },
    Quality { delay: 15ms, speed: line_speed },
  ])
  bench.run(2s, 20)
  _ = bench.settle()
  bench
}

// Sends for a while, and returns how many of those packets were lost.
fn Bench.losses_in(edit self, length: Duration, interval_ms: Int) -> Int {
  first = @said.sent_at.size
  @run(length, interval_ms)
  @settle().count(number => number >= first)
}

test "a line of 64 kbit/s loses nothing once it's been measured" {
  var bench = Bench.in_the_field(8_000)
  expect bench.losses_in(12s, 20) == 0
}

test "a slow line that has become quick wins the traffic back" {
  var bench = Bench.in_the_field(8_000)
  bench.lanes.up[2].line.quality.speed = 500_000
  bench.run(14s, 20)
  before = bench.carried(0) + bench.carried(1)
  expect bench.losses_in(1s, 20) == 0 and bench.carried(0) + bench.carried(1) == before
}

// At the shortest interval it takes both modems.
data Spell { seconds: Int, interval_ms: Int } where 1 <= seconds <= 12 and 7 <= interval_ms <= 100
type Spells = List<Spell> where 1 <= it.size <= 3
type LineSpeed = Int where 4_000 <= it <= 16_000

test "a measured line never costs a packet that the modems had room for" (
  line_speed: LineSpeed,
  spells: Spells,
) {
  set_time_limit(120s)
  var bench = Bench.in_the_field(line_speed)
  for spell in spells {
    expect bench.losses_in(spell.seconds * 1s, spell.interval_ms) == 0
  }
}

// Cuts off both modems for a while, and gives them half a second to answer again.
fn Bench.drive_through_tunnel(edit self, length: Duration) {
  for path in 0..2 { @lanes.set_cut(path, true) }
  @run(length)
  for path in 0..2 { @lanes.set_cut(path, false) }
  @run(500ms)
}

test "modems that are back from an outage take the traffic at once" {
  // After the short one, the first answer is for a frame from before it.
  (line_speed, length, interval_ms) = each((16_000, 1m, 20), (4_000, 4s, 13))
  var bench = Bench.in_the_field(line_speed)
  bench.drive_through_tunnel(length)
  expect bench.losses_in(3s, interval_ms) == 0
}

data Outage { seconds: Int, interval_ms: Int } where 2 <= seconds <= 90 and 10 <= interval_ms <= 100

test "however long modems were away, nothing is lost once they're back" (
  line_speed: LineSpeed,
  outage: Outage,
) {
  set_time_limit(120s)
  var bench = Bench.in_the_field(line_speed)
  bench.drive_through_tunnel(outage.seconds * 1s)
  expect bench.losses_in(3s, outage.interval_ms) == 0
}

test "one loss in a group is rebuilt, and two are declared after the wait" {
  var bench = Bench([Quality {}])
  bench.lanes.up[0].doomed = [0, 7, 9, 10, 13].flat_map(number => List.filled(100, number))
  bench.run(140ms, 10)
  expect bench.settle() == [9, 10]

  // The trip takes 21 ms, and a report began the wait 10 ms before packet 11 could have.
  expect bench.said.delays[11] == 21ms + 500ms - 10ms
}

test "a backup carries nothing until the others are down, and nothing once one is back" {
  var bench = Bench([Quality { delay: 700ms }, Quality { delay: 5ms }, Quality {}], backups: [1])
  bench.run(1s, 20)
  bench.lanes.up[2].set_cut(true)
  bench.run(2s, 20)
  bench.lanes.up[0].set_cut(true)
  bench.run(2s, 20)
  expect bench.carried(1) == 0

  bench.run(1s, 20)
  expect bench.carried(1) > 0

  bench.lanes.up[2].set_cut(false)
  bench.run(300ms, 20)
  before = bench.carried(1)
  bench.run(1s, 20)
  expect bench.carried(1) == before
}

test "a quick backup's reports don't make a slow path's packets look lost" {
  var bench = Bench([Quality { delay: 700ms }, Quality { delay: 5ms }], backups: [1])
  bench.run(1s, 20)
  expect bench.settle() == []
}

test "what's sent during an outage of every path is declared lost afterward, unless it's young" {
  var bench = Bench([Quality {}, Quality {}])
  bench.run(100ms, 10)
  bench.run(100ms)
  for edit each in bench.lanes.up { each.set_cut(true) }
  bench.run(15s, 100)
  bench.run(100ms)
  for edit each in bench.lanes.up { each.set_cut(false) }

  // The paths are up 120 ms later, when the last 18 are under two seconds old.
  expect bench.settle() == List.filled_by(132, i => 10 + i)
}

test "paths that lose, repeat and reorder still account for every packet, and lose few" {
  rough = Quality { loss: 0.05, repeats: 0.1, jitter_ms: 40 }
  var bench = Bench([rough, Quality { ..rough, delay: 50ms }, rough], seed: each(0..4))
  bench.run(5s, 5)
  expect bench.settle().size < 25  // Without parity it would be about 50.
}

test "a frame is refused if it's reflected, or from another session" {
  var caller = new_link(:caller), out = List<Outgoing>()
  _ = caller.add_path(Label { id: 0 })
  caller.tick(none, 0s, edit out)
  bytes = out[0].bytes
  var other =
    Link(:relay, Key(copy "0123456789abcdef".bytes), SessionId { ticket: 1, nonce: 3 }, 1s, 2s, 0s)
  var relay = new_link(:relay)
  expect caller.receive_datagram(bytes, 0s) == :forged
  expect other.receive_datagram(bytes, 0s) == :forged
  expect relay.receive_datagram(bytes, 0s) == :newest
  expect relay.receive_datagram(bytes, 0s) == :older
}
