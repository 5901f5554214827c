// Whole calls through outages, whose losses are gaps, and restarts, whose losses are breaks.
import ./caller { Effects }
import ./line { Quality }
import ./mishaps { Mishaps, suffer }
import ./relay { Datagram, ticket_count }
import ./world { Phone, Place, World, new_caller, new_relay, stranger_place }

// Each side sends ten packets a second, and `given` counts those since its listener's last break.
fn talk_and_count(edit world: World, tenths: Int, edit given: [Int; 2]) {
  for _ in 0..tenths {
    breaks = world.phones.map(phone => phone.breaks())
    for listener in 0..2 {
      world.say(1 - listener, "after break {breaks[listener]}")
      given[listener] += 1
    }

    world.run(100ms)
    for listener, phone in world.phones {
      if phone.breaks() > breaks[listener] { given[listener] = 0 }
    }
  }
}

test "a session outlasts either side's outage, and what was lost is declared" {
  var world = World()
  broken = each(0, 1)
  world.phones[broken].lanes.set_all_cut(true)
  for _ in 0..3 {
    world.say(0, "lost")
    world.run(5s)
  }

  world.phones[broken].lanes.set_all_cut(false)
  world.run(1s)
  world.say(0, "a")
  world.run(1s)
  expect world.phones[1].heard() == ["?", "?", "?", "a"] and world.phones[broken].joins() == 1
}

test "an outage of 13 seconds declares each lost packet, and is no break" {
  var world = World()
  world.phones[0].lanes.set_all_cut(true)
  world.talk(13s, "a")
  world.phones[0].lanes.set_all_cut(false)
  world.run(2s)

  // The paths take 140 ms to come up, when the last 93 are under two seconds old.
  for phone in world.phones {
    expect phone.heard() == List<Text>.filled(557, "?") + List<Text>.filled(93, "a")
    expect phone.breaks() == 0 and phone.events.has(:paired(false))
  }
}

test "a first pairing is no break, whatever was restarted before it" {
  var world = World()
  world.phones[0].lanes.set_all_cut(true)
  world.run(2s)
  world.phones[1] = Phone(1, [Quality {}, Quality {}])
  world.run(1s)
  if each(true, false) { world.relay = new_relay() }
  world.run(2s)
  world.phones[0] = Phone(0, [Quality {}, Quality {}])
  world.run(1s)
  for phone in world.phones {
    expect phone.events.last() == :paired(true) and phone.breaks() == 0
  }
}

test "a restart during the listener's outage is a break once it's back" {
  var world = World()
  world.phones[1].lanes.set_all_cut(true)
  suffer(edit world, each(:device_restarts, :relay_restarts), 0)
  world.run(20s)
  expect world.phones[1].breaks() == 0
  world.phones[1].lanes.set_all_cut(false)
  world.run(1s)
  expect world.phones[1].events.last_items(2) == [:stream_break, :paired(true)]
  expect world.phones[1].breaks() == 1
}

test "a device that restarts takes over its seat, and what it had sent isn't held back" {
  var world = World()
  world.phones[0].lanes.set_all_cut(true)
  world.say(0, "a")
  world.say(0, "b")
  world.phones[0].lanes.set_all_cut(false)
  world.say(0, "c")
  world.phones[0].caller = new_caller(0)
  world.run(400ms)
  expect world.phones[1].heard() == ["?", "?", "c"]
  world.say(0, "d")
  world.run(100ms)
  expect world.phones[1].heard() == ["?", "?", "c", "d"]
  expect ticket_count(world) == 6 + 2
}

test "callers join again after the relay restarts, and a recording then changes nothing" {
  var world = World()
  world.say(0, "a")
  world.run(100ms)
  if each(true, false) { world.relay = new_relay() } else { world.phones[0].caller = new_caller(0) }
  world.run(2s)
  world.say(0, "b")
  world.run(100ms)

  // Every datagram so far is played to everyone, from a stranger's address.
  var out = List<Datagram<Place>>(), effects = Effects {}
  for bytes in world.phones[0].lanes.recording() + world.phones[1].lanes.recording() {
    world.relay.receive(stranger_place, bytes, world.now, edit out)
    for edit phone in world.phones { phone.caller.receive(bytes, world.now, edit effects) }
  }

  expect effects == Effects {}
  for each in out { expect each.bytes.size == 34 }  // a welcome, which is no use without the secret

  world.say(0, "c")
  world.say(1, "z")
  world.run(1s)
  expect world.phones[1].heard() == ["a", "b", "c"] and world.phones[0].heard() == ["z"]
}

test "whatever befalls a call, each packet is heard, declared or followed by a break" (
  mishaps: Mishaps,
  is_rough: Bool,
) {
  set_time_limit(120s)
  var world = World(2, if is_rough { Quality { loss: 0.2, jitter_ms: 60 } } else { Quality {} })
  world.run(1s)
  for phone in world.phones { expect phone.events == [:joined, :paired(true)] }

  var given = [0, 0]
  for (mishap, tenths) in mishaps {
    suffer(edit world, mishap, 0)
    talk_and_count(edit world, tenths, edit given)
  }

  world.phones[0].lanes.set_all_cut(false)
  talk_and_count(edit world, 40, edit given)
  world.run(2s)

  // A device that has been restarted is another listener, so only its partner is owed anything.
  restarts = mishaps.count(((mishap, _)) => mishap is :device_restarts | :relay_restarts)
  is_device_new = mishaps.any(((mishap, _)) => mishap is :device_restarts)
  for listener in (if is_device_new { 1 } else { 0 })..2 {
    phone = world.phones[listener]
    last_break = phone.events.find_last_where(event => event is :stream_break) else 0
    since = Phone { ..phone, events: copy phone.events[last_break..] }
    accounted = since.times_heard("after break {phone.breaks()}") + since.times_heard("?")
    expect if restarts == 0 { accounted == given[listener] } else { accounted >= given[listener] }
    expect min(restarts, 1) <= phone.breaks() <= restarts
  }
}
