// Whole calls in which packets are lost or held up, and have to be sent later.
import ./line { Quality }
import ./rig { Rig, Settings, device, partner }

const both: List<Int> = [device, partner]

test "what's numbered while no path is up is sent when one is, if it's young enough" {
  var rig = Rig([Quality {}])
  rig.set_cut(0, true)
  rig.run(1.2s)
  rig.stream(both, 10, 300ms)
  rig.run(1s)
  rig.stream(both, 10, 1s)
  rig.set_cut(0, false)
  for side in both { expect rig.lost_from(side) == [0, 1, 2] }
}

test "a backlog goes ahead of new packets, so it may take longer than the wait" {
  var rig = Rig([Quality { speed: 125_000 }], Settings { packet_size: 100, seed: each(0..4) })
  rig.set_cut(0, true)
  rig.run(1.2s)
  rig.stream(both, 400, 1.5s)
  rig.set_cut(0, false)
  rig.stream(both, 400, 1s)
  for side in both { expect rig.lost_from(side) == [] }
}
