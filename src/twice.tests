// Whole calls in which the device has `--twice`.
import ./line { Quality }
import ./rig { Rig, Settings, device, partner }

const both: List<Int> = [device, partner]
const speech: Settings = Settings { device_sends_twice: true, packet_size: 172 }

fn paths_of(delays: [Duration]) -> List<Quality> {
  delays.map(delay => Quality { delay, speed: 2_000_000 / 8 })
}

fn numbers(count: Int) -> List<Int> { List.filled_by(count, number => number) }

test "each packet crosses the two quickest paths once each, and each parity just one" {
  var rig = Rig(paths_of([20ms, 40ms, 200ms]), Settings { ..speech, seed: each(0..4) })
  rig.stream(both, 50, 2s)
  for side in both { expect rig.lost_from(side) == [] }
  party = rig.sides[device]
  expect party.link().count == 100 and party.resent() == 0

  // At this pace a group is closed with three packets.
  groups = List.filled_by(34, at => at * 3)
  expect party.up.map(lane => lane.packets) == [numbers(100), numbers(100), []]
  expect party.up.flat_map(lane => lane.parities) == groups
}

test "with one path, each packet goes once" {
  var rig = Rig(paths_of([40ms]), speech)
  rig.stream(both, 50, 2s)
  for side in both { expect rig.lost_from(side) == [] }
  party = rig.sides[device]
  expect party.up[0].packets == numbers(100) and party.down[0].packets == numbers(100)
  expect party.link().count == 100 and party.resent() == 0
}
