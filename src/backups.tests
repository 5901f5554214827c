// Whole calls in which the device has a backup, which may only be used while its main path is down.
import ./line { Quality }
import ./mishaps { Tenths }
import ./world { Phone, World, new_relay }

// A modem of 1,000 kbit/s, whose network holds a burst and drops none of it.
const deep_modem: Quality = Quality { delay: 40ms, speed: 125_000, max_queue: 5s }

// A call that's about to begin, whose device has this main path and a quick backup.
fn world_with_backup(main: Quality) -> World {
  device = Phone(0, [main, Quality { delay: 5ms }], has_backup: true)
  World { relay: new_relay(), phones: [device, Phone(1, [Quality {}, Quality {}])] }
}

// With their headers and parity, 75 of these keep that modem busy for a second.
fn say_burst(edit world: World, phone: Int, packets: Int) {
  for _ in 0..packets { world.say(phone, "x".repeat(1280)) }
}

test "a backup carries nothing as a call begins, though it answers long before the main path" {
  var world = world_with_backup(Quality { delay: each(150ms, 700ms, 1.5s) })
  world.now = each(0s, 1h)  // The programs may have been running for a while.
  world.talk(6s, "early")
  world.talk(1s, "late")
  world.run(2s)
  expect world.phones[0].lanes.carried()[1] == 0
  for phone in world.phones { expect phone.times_heard("late") == 50 }
}

test "a call with only its backup working is paired after five seconds, and then loses nothing" {
  var world = world_with_backup(Quality { loss: 1.0 })
  world.run(2.5s)
  for phone in world.phones { expect phone.events == [:joined] }

  // The relay hasn't heard of the main path, so it waits only half as long as the device.
  world.run(2.5s)
  expect world.phones[0].events == [:joined] and world.phones[1].events.last() == :paired(true)
  world.run(200ms)
  for phone in world.phones { expect phone.events == [:joined, :paired(true)] }

  // The main path is then heard from, but one that doesn't answer mustn't displace the backup.
  world.phones[0].lanes.up[0].set_cut(false)
  world.talk(1s, "a")
  world.run(200ms)
  for phone in world.phones { expect phone.heard() == List.filled(50, "a") }
}

test "a backup takes over a second after the main path fails, even early in a call" {
  var world = world_with_backup(Quality {})
  world.run(1.5s)
  world.phones[0].lanes.up[0].set_cut(true)
  world.phones[0].lanes.down[0].set_cut(true)
  world.run(1.1s)
  world.talk(1s, "a")
  world.run(200ms)
  for phone in world.phones { expect phone.heard() == List.filled(50, "a") }
}

test "a picture that's sent to the device doesn't put the device's packets on its backup" {
  var world = world_with_backup(deep_modem)
  world.run(6s)
  say_burst(edit world, 1, 150)
  world.talk(3s, "a")
  expect world.phones[0].lanes.carried()[1] == 0
}

// The two take four seconds at most, so the round trip stays under its limit of five.
data Bursts { is_device_first: Bool, first: u8, pause_tenths: Tenths, reply: u8 }
  where Int(first) + reply <= 300

test "a path that loses nothing is never given up on, however it's loaded" (
  bursts: Bursts,
  has_backup: Bool,
) {
  set_time_limit(120s)
  var world = world_with_backup(deep_modem)
  if not has_backup {
    world.phones[0] = Phone(0, [deep_modem, Quality { loss: 1.0 }])
  }

  world.run(6s)

  sender = if bursts.is_device_first { 0 } else { 1 }
  say_burst(edit world, sender, bursts.first)
  world.talk(bursts.pause_tenths * 100ms, "a")
  say_burst(edit world, 1 - sender, bursts.reply)
  world.talk(4s, "a")
  world.run(2s)

  expect world.phones[0].lanes.carried()[1] == 0
  for phone in world.phones {
    expect phone.times_heard("?") == 0 and phone.times_heard("a") == bursts.pause_tenths * 5 + 200
    expect not phone.events.has(:paired(false))
  }
}

test "a backup takes over from a path that brings data and takes none" {
  var world = world_with_backup(deep_modem)
  world.run(6s)
  world.phones[0].lanes.up[0].set_cut(true)

  // A burst hides the failure until it has arrived, since the last answer is queued with it.
  seconds = each(0, 2, 5)
  say_burst(edit world, 1, seconds * 75)
  world.talk(seconds * 1s + 1.1s, "early")
  world.talk(1s, "late")
  world.run(2s)
  expect world.phones[1].times_heard("late") == 50
}
