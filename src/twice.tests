// Whole calls in which the device has `--twice`.
import ./line { Quality }
import ./rig { Rig, Settings, device, partner }

const both: List<Int> = [device, partner]
const speech: Settings = Settings { device_sends_twice: true, packet_size: 172 }

fn paths_of(delays: [Duration]) -> List<Quality> {
  delays.map(delay => Quality { delay, speed: 2_000_000 / 8 })
}

fn numbers(count: Int) -> List<Int> { List.filled_by(count, number => number) }

test "each packet crosses the two quickest paths once each, and each parity just one" {
  var rig = Rig(paths_of([20ms, 40ms, 200ms]), Settings { ..speech, seed: each(0..4) })
  rig.stream(both, 50, 2s)
  for side in both { expect rig.lost_from(side) == [] }
  party = rig.sides[device]
  expect party.link().count == 100 and party.resent() == 0

  // At this pace a group is closed with three packets.
  groups = List.filled_by(34, at => at * 3)
  for lanes in [party.up, party.down] {
    expect lanes.map(lane => lane.packets) == [numbers(100), numbers(100), []]
    expect lanes.flat_map(lane => lane.parities) == groups
  }
}

test "with one path, each packet goes once" {
  var rig = Rig(paths_of([40ms]), speech)
  rig.stream(both, 50, 2s)
  for side in both { expect rig.lost_from(side) == [] }
  party = rig.sides[device]
  expect party.up[0].packets == numbers(100) and party.down[0].packets == numbers(100)
  expect party.link().count == 100 and party.resent() == 0
}

test "a path that's cut delays no packet past 100 ms, even with no copies" {
  var rig = Rig(paths_of([20ms, 40ms]), Settings { ..speech, resend_for: 0s, seed: each(0..4) })
  rig.stream(both, 50, 2s)
  rig.set_cut(each(0, 1), true)
  rig.stream(both, 50, 4s)
  for side in both {
    expect rig.lost_from(side) == []
    expect rig.sides[side].heard.count(delay => delay is some(time) and time <= 100ms) == 300
  }
}

test "on modems that lose 3% in bursts, at most 150 of 6,000 miss 120 ms" {
  set_time_limit(120s)
  modem = Quality { loss: 0.03, burst: 4.0 }
  paths = [
    Quality { ..modem, delay: 40ms, speed: 1_500_000 / 8 },
    Quality { ..modem, delay: 70ms, speed: 1_000_000 / 8 },
  ]
  var rig = Rig(paths, Settings { ..speech, seed: each(0..4) })
  rig.stream(both, 50, 2m)
  for side in both {
    lost = rig.lost_from(side).size
    late = rig.sides[1 - side].heard.count(delay => delay is some(time) and time > 120ms)
    expect lost + late <= 150
  }
}
