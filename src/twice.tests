// Whole calls in which the device has `--twice`.
import ./caller { Effects }
import ./line { Quality, modems }
import ./rig { Rig, Settings, both, device, partner }

const speech: Settings = Settings { device_sends_twice: true, packet_size: 172 }

fn paths_of(delays: [Duration]) -> List<Quality> {
  delays.map(delay => Quality { delay, speed: 2_000_000 / 8 })
}

fn numbers(count: Int) -> List<Int> { List.filled_by(count, number => number) }

test "each packet crosses the two quickest paths once each, and each parity just one" {
  var rig = Rig(paths_of([20ms, 40ms, 200ms]), Settings { ..speech, seed: each(0..4) })
  rig.stream(both, 50, 2s)
  for side in both { expect rig.lost_from(side) == [] }
  expect rig.link().count == 100 and rig.resent() == 0

  // At this pace a group is closed with three packets.
  groups = List.filled_by(34, at => at * 3)
  for lanes in [rig.lanes().up, rig.lanes().down] {
    expect lanes.map(lane => lane.packets) == [numbers(100), numbers(100), []]
    expect lanes.flat_map(lane => lane.parities) == groups
  }
}

test "with one path, each packet goes once" {
  var rig = Rig(paths_of([40ms]), speech)
  rig.stream(both, 50, 2s)
  for side in both { expect rig.lost_from(side) == [] }
  expect rig.lanes().up[0].packets == numbers(100) and rig.lanes().down[0].packets == numbers(100)
  expect rig.link().count == 100 and rig.resent() == 0
}

test "a path that's cut delays no packet past 100 ms, even with no copies" {
  var rig = Rig(paths_of([20ms, 40ms]), Settings { ..speech, resend_for: 0s, seed: each(0..4) })
  rig.stream(both, 50, 2s)
  rig.lanes().set_cut(each(0, 1), true)
  rig.stream(both, 50, 4s)
  for side in both {
    expect rig.lost_from(side) == []
    expect rig.said[side].delays.count(delay => delay is some(time) and time <= 100ms) == 300
  }
}

test "on modems that lose 3% in bursts, at most 150 of 6,000 miss 120 ms" {
  set_time_limit(120s)
  paths = modems(Quality { loss: 0.03, burst: 4.0 })
  var rig = Rig(paths, Settings { ..speech, seed: each(0..4) })
  rig.stream(both, 50, 2m)
  for side in both {
    lost = rig.lost_from(side).size
    late = rig.said[side].delays.count(delay => delay is some(time) and time > 120ms)
    expect lost + late <= 150
  }
}

test "packets that lose both sendings are sent again by one path, however slow the second is" {
  paths = paths_of([20ms, each(40ms, 400ms, 1s)])
  var rig = Rig(paths, Settings { ..speech, seed: each(0..4) })
  for path in 0..2 { rig.lanes().lose(path, [40, 41, 42, 43]) }
  rig.stream(both, 50, 2s)
  for side in both { expect rig.lost_from(side) == [] }
  expect rig.link().count == 100 and rig.resent() == 4
  for lanes in [rig.lanes().up, rig.lanes().down] {
    expect lanes.sum(lane => lane.packets.size) == 204
  }
}

type Loss = neither | first | second
type Losses = List<Loss> where it.size <= 100
type Lag = Int where 0 <= it <= 480  // in ms, within the default wait

test "losing either sending of any packets causes no gap, even with no copies or parity" (
  losses: Losses,
  lag: Lag,
) {
  set_time_limit(120s)
  var rig = Rig(paths_of([20ms, 20ms + lag * 1ms]), Settings { ..speech, resend_for: 0s })
  for path, loss in [Loss.first, :second] {
    rig.lanes().lose(path, numbers(100).filter(number => losses.get(number) == loss))
  }

  rig.stream(both, 50, 2s)
  for side in both { expect rig.lost_from(side) == [] }
}

test "a second sending that comes after the wait needs a copy, or a longer wait" {
  (max_wait, resend_for, is_lost) = each((500ms, 2s, false), (1s, 0s, false), (500ms, 0s, true))
  var rig = Rig(paths_of([20ms, 800ms]), Settings { ..speech, max_wait, resend_for })
  rig.lanes().lose(0, [40])
  rig.stream(both, 50, 2s)
  for side in both {
    expect rig.lost_from(side) == if is_lost { [40] } else { [] }
  }
}

// What does get through by the quick path begins the wait for the rest.
test "a wait that covers the paths' difference loses nothing to a quick, very lossy second path" {
  var rig = Rig([Quality { loss: 0.6 }, Quality { delay: 600ms }], Settings {
    ..speech,
    max_wait: 700ms,
    seed: each(0..4),
  })

  rig.stream(both, 50, 10s)
  for side in both { expect rig.lost_from(side) == [] }
}

test "a packet that its second sending has brought isn't sent again" {
  var rig = Rig(paths_of([20ms, 40ms]), Settings { ..speech, seed: each(0..4) })
  rig.lanes().lose(0, numbers(100).filter(number => number % 7 == 0))
  rig.stream(both, 50, 2s)
  for side in both { expect rig.lost_from(side) == [] }
  for lane in rig.lanes().up + rig.lanes().down { expect lane.packets == numbers(100) }
}

test "a packet that was kept through an outage goes by one path" {
  var rig = Rig(paths_of([20ms, 20ms]), speech)
  rig.lanes().set_all_cut(true)
  rig.run(1.2s)
  rig.stream(both, 50, 1s)
  rig.lanes().set_all_cut(false)
  rig.run(500ms)
  rig.stream(both, 50, 1s)
  for side in both { expect rig.lost_from(side) == [] }
  for lanes in [rig.lanes().up, rig.lanes().down] {
    sent = lanes.flat_map(lane => lane.packets)
    expect sent.sorted() == (numbers(100) + numbers(100)[50..]).sorted()
  }
}

test "a gap goes by one path" {
  var rig = Rig(paths_of([20ms, 40ms]), speech), effects = Effects {}
  rig.caller().skip(1, rig.world.now, edit effects)
  expect effects.datagrams.size == 1
}

test "backups get nothing beside a path that's up, and two share the call once it's down" {
  var rig = Rig(paths_of([40ms, 10ms, 20ms]), Settings { ..speech, backups: [1, 2] })
  rig.stream(both, 50, 1s)
  rig.run(500ms)
  rig.lanes().set_cut(0, true)
  rig.run(1.2s)
  rig.stream(both, 50, 1s)
  for side in both { expect rig.lost_from(side) == [] }
  later = copy numbers(100)[50..]
  for lanes in [rig.lanes().up, rig.lanes().down] {
    expect lanes.map(lane => lane.packets) == [numbers(50), later, later]
  }
}
