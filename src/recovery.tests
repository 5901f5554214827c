// Whole calls in which packets are lost or held up, and have to be sent later.
import ./line { Quality, line_of, modems }
import ./rig { Rig, Settings, both, device, partner }

// Two modems, which lose as `modem` does, and a line.
fn team_paths(modem: Quality = Quality {}) -> List<Quality> {
  modems(modem) + line_of(300, modem.max_queue)
}

test "what's numbered while no path is up is sent when one is, if it's young enough" {
  var rig = Rig([Quality {}])
  rig.lanes().set_cut(0, true)
  rig.run(1.2s)
  rig.stream(both, 10, 300ms)
  rig.run(1s)
  rig.stream(both, 10, 1s)
  rig.lanes().set_cut(0, false)
  for side in both { expect rig.lost_from(side) == [0, 1, 2] }
  expect rig.resent() == 0
}

test "a backlog goes ahead of new packets, so it may take longer than the wait" {
  var rig = Rig([Quality { speed: 125_000 }], Settings { packet_size: 100, seed: each(0..4) })
  rig.lanes().set_cut(0, true)
  rig.run(1.2s)
  rig.stream(both, 400, 1.5s)
  rig.lanes().set_cut(0, false)
  rig.stream(both, 400, 1s)
  for side in both { expect rig.lost_from(side) == [] }
}

// Each way, the device's path loses all parity, and the first sendings of packets 40 to 43.
fn losing_four(settings: Settings) -> Rig {
  var rig = Rig([Quality { delay: 40ms }], settings)
  rig.lanes().lose(0, [40, 41, 42, 43])
  rig.stream(both, 100, 1s)
  rig
}

test "four losses in a row are sent again, once each and within 400 ms" {
  var rig = losing_four(Settings { seed: each(0..10) })
  for side in both {
    expect rig.lost_from(side) == []
    expect rig.said[side].delays.all(delay => delay is some(time) and time <= 400ms)
  }

  expect rig.resent() == 4 and rig.resent(partner) == 0
}

test "an end with 0s sends nothing again, but still recovers what's sent to it" {
  var rig = losing_four(Settings { device_resend_for: 0s })
  expect rig.lost_from(device) == [40, 41, 42, 43] and rig.lost_from(partner) == []
  expect rig.resent() == 0
}

test "a last packet gets through, though its copies and the reports about them are lost" {
  var rig = Rig([Quality { delay: 40ms }], Settings { max_wait: 3s, resend_for: 4s })
  rig.lanes().up[0].loses_parity = true
  rig.lanes().up[0].doomed = [0, 0, 0]
  rig.lanes().down[0].set_cut(true)
  rig.say(device)
  rig.run(300ms)
  rig.lanes().down[0].set_cut(false)
  expect rig.lost_from(device) == [] and rig.resent() == 3
}

test "the attempts end when a packet is too old, or has been declared" {
  (settings, limit) =
    each((Settings { max_wait: 3s, resend_for: 1s }, 1s), (Settings { resend_for: 1m }, 600ms))
  var rig = Rig([Quality { delay: 40ms }], settings)
  rig.lanes().up[0].loses_parity = true
  rig.lanes().up[0].doomed = List.filled(100, 0)
  end = rig.world.now + limit
  rig.say(device)
  expect rig.lost_from(device) == [0]
  expect rig.lanes().up[0].data_sent_at.last() is some(last) and end - 300ms < last <= end
}

test "a packet that parity has rebuilt isn't sent again" {
  var rig = Rig([Quality { delay: 40ms }])
  rig.lanes().up[0].doomed = List.filled_by(40, at => at * 5)
  rig.stream([device], 100, 2s)
  expect rig.lost_from(device) == [] and rig.resent() == 0
}

test "video over modems that lose 3% in bursts loses at most 18 of 6,000" {
  set_time_limit(120s)
  var rig = Rig(team_paths(Quality { loss: 0.03, burst: 4.0 }), Settings {
    packet_size: 1200,
    seed: each(0..4),
  })

  rig.stream([device], 150, 40s)
  expect rig.lost_from(device).size <= 18
}

test "packets that are on their way by a slower path are seldom sent again" {
  paths = [
    Quality { delay: 40ms, speed: 600_000 / 8 },
    Quality { delay: 300ms, speed: 2_000_000 / 8 },
  ]
  var rig = Rig(paths, Settings { packet_size: 1200, seed: each(0..4) })
  rig.stream([device], 130, 20s)
  expect rig.lost_from(device) == [] and rig.resent() <= 52
}

test "a modem that dies costs no packets" {
  var rig = Rig(team_paths(), Settings { packet_size: 1200, seed: each(0..10) })
  rig.stream(both, 50, 5s)
  rig.lanes().set_cut(0, true)
  rig.stream(both, 50, 5s)
  for side in both { expect rig.lost_from(side) == [] }
}

test "a change to the backup loses nothing, and it gets no data before the path is down" {
  var rig = Rig([Quality { delay: 40ms }, Quality { delay: 20ms }], Settings {
    backups: [1],
    seed: each(0..10),
  })

  rig.stream(both, 50, 2s)
  rig.lanes().set_cut(0, true)

  // The path's last report set out under 100 ms before the cut, and took 40 ms.
  earliest = rig.world.now + 940ms
  rig.stream(both, 50, 4s)
  for side in both { expect rig.lost_from(side) == [] }
  expect rig.lanes().up[1].data_sent_at[0] >= earliest
  expect rig.lanes().down[1].data_sent_at[0] >= earliest
}

test "a backup that's far away, or has little room to spare, still gets all that the path lost" {
  backup = each(Quality { delay: 600ms }, Quality { speed: 125_000 })
  var rig = Rig([Quality { delay: 40ms }, backup], Settings { backups: [1], packet_size: 1200 })
  rig.stream(both, 70, 2s)
  rig.lanes().set_cut(0, true)
  rig.stream(both, 70, 4s)
  for side in both { expect rig.lost_from(side) == [] }
}

test "a short outage loses nothing, and a long one only what has grown too old" {
  var rig = Rig([Quality {}], Settings { seed: each(0..10) })
  for outage in [1.2s, 5s] {
    rig.stream([device], 50, 3s)
    rig.lanes().set_cut(0, true)
    rig.stream([device], 50, outage)
    rig.lanes().set_cut(0, false)
  }

  rig.stream([device], 50, 3s)
  lost = rig.lost_from(device)
  first = 360  // of the second outage
  expect lost[..125] == List.filled_by(125, at => first + at)
  expect lost.all(number => number < first + 200)
}

data Outage { ms: Int, per_second: Int } where 1 <= ms <= 1600 and 1 <= per_second <= 500

test "no outage of up to 1.6 s costs either side a packet, on a path with room" (
  outage: Outage,
  seed: u8,
) {
  set_time_limit(120s)
  var rig = Rig([Quality { delay: 40ms }], Settings { seed })
  rig.stream(both, outage.per_second, 500ms)
  rig.lanes().set_cut(0, true)
  rig.stream(both, outage.per_second, outage.ms * 1ms)
  rig.lanes().set_cut(0, false)
  rig.stream(both, outage.per_second, 500ms)
  for side in both { expect rig.lost_from(side) == [] }
}

fn lost_when_overfull(max_queue: Duration, resend_for: Duration, seed: Int = 0) -> Int {
  var rig = Rig(team_paths(Quality { loss: 0.02, max_queue }), Settings {
    packet_size: 1200,
    resend_for,
    seed,
  })

  rig.stream([device], 280, 20s)
  rig.lost_from(device).size
}

test "overfull paths lose no more than 15%" {
  expect lost_when_overfull(1s, 2s, each(0..4)) <= 5600 * 15 / 100
}

test "copies cost overfull paths no more than chance does, however long their queues" {
  set_time_limit(120s)
  max_queue = each(50ms, 200ms, 300ms, 400ms, 1s)
  expect lost_when_overfull(max_queue, 2s) <= lost_when_overfull(max_queue, 0s) + 5600 / 100
}

test "few copies are sent on paths so full both ways that they keep going down" {
  var rig = Rig(team_paths(Quality { loss: 0.02, max_queue: 3s }), Settings { packet_size: 1200 })
  rig.stream(both, 350, 20s)
  expect rig.resent() <= 7000 / 100
}

test "packets in a long queue are sent again when a modem that's back overtakes them" {
  var rig = Rig(team_paths(), Settings { packet_size: 1200, seed: each(0..4) })
  rig.stream([device], 150, 3s)
  rig.lanes().down[0].set_cut(true)
  rig.stream([device], 150, 1.6s)
  rig.lanes().down[0].set_cut(false)
  rig.stream([device], 150, 2s)
  expect rig.lost_from(device) == []
}

fn lossy_call(is_replayed: Bool, device_sends_twice: Bool) -> Rig {
  paths = [Quality { loss: 0.2, burst: 2.0 }, Quality { delay: 40ms, loss: 0.2, burst: 2.0 }]
  var rig = Rig(paths, Settings { device_sends_twice })
  rig.lanes().erase_recording()  // A replayed hello would be welcomed.
  for _ in 0..100 {
    if is_replayed { rig.replay() }
    rig.stream(both, 100, 30ms)
  }

  rig
}

test "someone who replays every datagram causes no extra copies" {
  sends_twice = each(false, true)
  alone = lossy_call(false, sends_twice)
  replayed = lossy_call(true, sends_twice)
  expect 0 < alone.resent() == replayed.resent()
  for path in 0..2 {
    expect alone.lanes().up[path].data_sent_at == replayed.lanes().up[path].data_sent_at
    expect alone.lanes().down[path].data_sent_at == replayed.lanes().down[path].data_sent_at
  }
}

test "a path's reported loss counts the frames whose packets were recovered" {
  var rig = Rig([Quality {}], Settings { max_wait: 2s })
  rig.lanes().up[0].line.quality.loss = 0.2
  rig.stream([device], 500, 4s)
  expect 170 <= rig.link().routes[0].meter.estimate.loss <= 230
  expect rig.lost_from(device) == []
}

data Rough { delay_ms: Int, percent_lost: Int, jitter_ms: Int }
  where 1 <= delay_ms <= 400 and 0 <= percent_lost <= 30 and 0 <= jitter_ms <= 100

type RoughPaths = List<Rough> where 1 <= it.size <= 8

test "with time enough, paths that lose, repeat and reorder cost no packets" (
  paths: RoughPaths,
  device_sends_twice: Bool,
  seed: u8,
) {
  set_time_limit(120s)
  qualities = paths.map(path => Quality {
    delay: path.delay_ms * 1ms,
    loss: F64(path.percent_lost) / 100.0,
    jitter_ms: path.jitter_ms,
    repeats: 0.1,
  })

  var rig = Rig(qualities, Settings { max_wait: 20s, resend_for: 20s, device_sends_twice, seed })
  rig.stream(both, 50, 1s)
  for side in both { expect rig.lost_from(side) == [] }
}
