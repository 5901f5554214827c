// Whole calls whose addresses change, or whose datagrams are copied by someone with no secret.
import ./caller { Effects }
import ./datagrams { is_data, is_report }
import ./line { Quality }
import ./mishaps { Mishaps, suffer }
import ./relay { can_reach_device, device_estimates, has_homeless_path }
import ./world { Phone, Stranger, World, new_relay }

fn flooded_world(copies: Int) -> World {
  var world = World { relay: new_relay(), stranger: Stranger { flood: copies } }
  for at in 0..2 { world.phones.push(Phone(at, [Quality {}, Quality {}])) }
  world
}

test "a call carries on when a modem's address changes" {
  var world = World()
  world.phones[0].port = 1
  world.run(300ms)  // Two reports come from the new address, and the third answers a probe.
  world.say(1, "a")
  world.run(100ms)
  expect world.phones[0].heard() == ["a"]
}

test "what was sent to a modem's old address is sent again to its new one" {
  var world = World(stranger_ports: each(0, 1))
  world.phones[0].port = 1
  world.talk(1s, "a")
  world.run(1s)
  expect world.phones[0].heard() == List.filled(50, "a")
  expect not world.stranger.has_data()
}

test "a stranger whose copies come first is sent nothing, and can't divert a path that works" {
  var world = World()
  world.stranger = Stranger { ports: each(1, 5), passes_reports_on: each(true, false) }
  world.talk(4s, "a")
  world.run(200ms)
  expect world.stranger.received.size == 0
  for phone in world.phones { expect phone.heard() == List.filled(200, "a") }
}

test "a stranger gets no data as a call begins, or through an outage or a change of address" {
  var world = World(stranger_ports: each(1, 5))
  world.talk(1s, "first")
  world.run(200ms)
  match each("outage", "one way", "new address") {
    "outage" => world.phones[0].lanes.set_all_cut(true)
    "one way" => for edit each in world.phones[0].lanes.down { each.set_cut(true) }
    else => world.phones[0].port = 1
  }

  world.talk(2s, "meanwhile")
  world.phones[0].lanes.set_all_cut(false)
  world.run(500ms)
  world.talk(1s, "last")
  world.run(1s)
  expect not world.stranger.has_data()
  for phone in world.phones {
    expect phone.times_heard("first") == 50 and phone.times_heard("last") == 50
  }
}

test "a stranger gets no data when rough paths lose the originals" {
  var world = World(2, Quality { loss: 0.3, repeats: 0.1, jitter_ms: 60 }, stranger_ports: 1)
  world.run(1s)
  world.talk(20s, "a")
  world.run(2s)
  expect not world.stranger.has_data()
  expect world.phones[0].heard().size == 1000 and world.phones[0].times_heard("a") > 600
}

test "a stranger's copies of one late report don't make its path look lossy" {
  var world = World()
  world.stranger = Stranger { ports: 50 }
  world.phones[0].lanes.up[0].line.quality.delay += 100ms
  world.run(600ms)
  expect world.stranger.received.size > 0
  expect device_estimates(world)[0].loss == 0
}

test "however large the flood, a path that's up has a home" {
  set_time_limit(120s)
  copies = each(1, 1_000, 30_000, 65_535, 65_536)  // A path remembers 65,536 unanswered frames.
  var world = flooded_world(copies)
  for _ in 0..30 {
    world.run(10ms)
    expect not has_homeless_path(world)
  }

  expect can_reach_device(world)
}

test "a flood of copies as a call begins doesn't send its packets nowhere" {
  var world = flooded_world(1100)
  world.run(1s)
  world.talk(1s, "a")
  world.run(1s)
  expect world.phones[0].times_heard("a") == 50
}

test "whatever befalls a call, a stranger gets no data and the call recovers" (mishaps: Mishaps) {
  set_time_limit(120s)
  var world = World(stranger_ports: 1)
  for (mishap, tenths) in mishaps { suffer(edit world, mishap, tenths) }

  world.phones[0].lanes.set_all_cut(false)
  world.run(2s)
  world.talk(100ms, "last")
  world.run(1.2s)
  expect not world.stranger.has_data()
  for phone in world.phones { expect phone.times_heard("last") == 5 }
}

test "a call is measured and carried just the same with a stranger as without" (mishaps: Mishaps) {
  set_time_limit(120s)
  var alone = World(), watched = World(stranger_ports: 5)
  for (mishap, tenths) in mishaps {
    suffer(edit alone, mishap, tenths)
    suffer(edit watched, mishap, tenths)
    expect device_estimates(watched) == device_estimates(alone)
    expect watched.phones[0].lanes.carried() == alone.phones[0].lanes.carried()
    expect watched.phones[0].events == alone.phones[0].events
  }
}

test "a recording of a path's data doesn't keep it up" {
  var world = World()
  world.talk(1s, "a")
  recording = world.phones[0].lanes.recording().filter(bytes => is_data(bytes))
  world.phones[0].lanes.set_all_cut(true)
  for _ in 0..11 {
    var effects = Effects {}
    for bytes in recording {
      world.phones[0].caller.receive(bytes, world.now, edit effects)
    }

    world.run(100ms)
  }

  expect world.phones[0].events.last() == :paired(false)
}

test "an old recording earns no probe, even while its path is down" {
  var world = World()
  recording = world.phones[0].lanes.recording().filter(bytes => is_report(bytes))
  if each(true, false) {
    world.phones[0].lanes.set_all_cut(true)
  } else {
    for edit each in world.phones[0].lanes.down { each.set_cut(true) }
  }

  world.run(7s)
  expect recording.size > 0
  for bytes in recording { expect world.inject(bytes) == [] }
}
