// Which sessions send twice, among several pairs and across restarts.
import ./datagrams { frame_in, packet_in }
import ./line { Quality }
import ./paths { PathId }
import ./world { Phone, World, new_caller, new_relay }

// Every phone has paths of 20 and 40 ms, and only the first sends twice.
fn world_with_twice(phones: Int) -> World {
  var world = World { relay: new_relay() }
  for at in 0..phones {
    world.phones.push(Phone(at, [Quality {}, Quality { delay: 40ms }]))
  }

  world.phones[0].caller = new_caller(0, sends_twice: true)
  world
}

// The paths by which a packet with this text has left the phone or reached it.
fn paths_taken(phone: Phone, text: Str) -> List<PathId> {
  phone.lanes.recording()
    .filter(datagram => packet_in(datagram) is some(packet) and packet.payload == text.bytes)
    .filter_map(datagram => frame_in(datagram)?.path.id)
}

// Everyone speaks for two seconds. It all has to arrive, by both paths on these phones' hops and by
// one on the others.
fn expect_twice_for(edit world: World, doubled: [Int]) {
  speeches = List.filled_by(
    world.phones.size,
    at => List.filled_by(100, number => "{at}:{number}".pad_end(172)),
  )
  for edit phone in world.phones {
    phone.events.clear()
    phone.lanes.erase_recording()
  }

  for number in 0..100 {
    for at, speech in speeches { world.say(at, speech[number]) }
    world.run(20ms)
  }

  world.run(1s)
  for at, phone in world.phones {
    expect phone.heard() == speeches[at ^ 1]
    for text in speeches[at] + speeches[at ^ 1] {
      taken = paths_taken(phone, text)
      expect if doubled.has(at) { taken.sorted() == [0, 1] } else { taken.size == 1 }
    }
  }
}

test "of two pairs' four hops, only the one whose caller asks has packets sent twice" {
  var world = world_with_twice(4)
  world.run(6.5s)
  expect_twice_for(edit world, [0])
}

test "each new session sends twice or once, as its caller asks" {
  var world = world_with_twice(2)
  world.run(6.5s)
  world.relay = new_relay()
  world.run(8s)
  expect_twice_for(edit world, [0])

  world.phones[0].caller = new_caller(0)
  world.run(6.5s)
  expect_twice_for(edit world, [])

  world.phones[1].caller = new_caller(1, sends_twice: true)
  world.run(6.5s)
  expect_twice_for(edit world, [1])
}

test "packets go twice from the moment when the two are paired" {
  var world = world_with_twice(2)
  while not world.phones.all(phone => phone.events.has(:paired(true))) { world.run(10ms) }
  expect_twice_for(edit world, [0])
}
