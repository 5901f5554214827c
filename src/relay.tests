// Whole calls, as the relay sees them.
import ./caller { Effects }
import ./datagrams { is_data, is_report }
import ./line { Quality }
import ./meter
import ./mishaps { Mishaps, suffer }
import ./paths { Label }
import ./stream { Gap, Packet, max_count }
import ./world { Phone, Place, Stranger, World, new_caller, new_relay, pair, stranger_place }

pub fn ticket_count(world: World) -> Int { world.relay.tickets.size }

test "a caller is told when the other side comes and goes, and gets a report on each path" {
  var world = World()
  expect world.phones[0].events == [:joined, :paired(true)]
  for path in [u8(0), 1] {
    report = world.phones[0].caller.reports[path]
    expect report.is_up and report.estimate.loss == 0 and report.estimate.round_trip == 60ms
  }

  world.phones[1].lanes.set_all_cut(true)
  world.run(1.5s)
  expect world.phones[0].events[2..] == [:paired(false)]
}

test "several pairs talk at once over rough paths, and each hears only its own, in order" {
  var world = World(6, Quality { loss: 0.1, repeats: 0.1, jitter_ms: 60 })
  world.run(1s)
  for number in 0..150 {
    for phone in 0..6 { world.say(phone, "{phone}:{number}") }
    world.run(10ms)
  }

  world.run(2s)
  for at, phone in world.phones {
    heard = phone.heard()
    expect heard.size == 150 and heard.count(text => text == "?") < 20
    for number, text in heard { expect text == "?" or text == "{at ^ 1}:{number}" }
  }
}

// Each hop takes 30 ms. The lossy one carries nothing but "c", so only a timer can end its wait.
test "a gap on either hop is declared at the tick that ends its wait" {
  var world = World()
  lossy = each(0, 1)
  c_sets_out = if lossy == 0 { 10 } else { 30 }  // The relay sends it at the end of that tick.
  for ms in 0..570 by 10 {
    expect world.phones[1].heard() == []
    world.phones[lossy].lanes.set_all_cut(ms != c_sets_out)
    if ms == 0 {
      for text in ["a", "b"] { world.say(0, text) }
    }

    if ms == 10 { world.say(0, "c") }
    world.run(10ms)
  }

  expect world.phones[1].heard() == ["?", "?", "c"]
}

test "a recording of a path's data doesn't keep it up" {
  var world = World()
  world.talk(1s, "a")
  recording = world.phones[0].lanes.recording().filter(bytes => is_data(bytes))
  world.phones[0].lanes.set_all_cut(true)
  for _ in 0..11 {
    var effects = Effects {}
    for bytes in recording {
      world.phones[0].caller.receive(bytes, world.now, edit effects)
    }

    world.run(100ms)
  }

  expect world.phones[0].events.last() == :paired(false)
}

test "a call carries on when a modem's address changes" {
  var world = World()
  world.phones[0].port = 1
  world.run(300ms)  // Two reports come from the new address, and the third answers a probe.
  world.say(1, "a")
  world.run(100ms)
  expect world.phones[0].heard() == ["a"]
}

test "what was sent to a modem's old address is sent again to its new one" {
  var world = World(stranger_ports: each(0, 1))
  world.phones[0].port = 1
  world.talk(1s, "a")
  world.run(1s)
  expect world.phones[0].heard() == List.filled(50, "a")
  expect not world.stranger.has_data()
}

test "a stranger whose copies come first is sent nothing, and can't divert a path that works" {
  var world = World()
  world.stranger = Stranger { ports: each(1, 5), passes_reports_on: each(true, false) }
  world.talk(4s, "a")
  world.run(200ms)
  expect world.stranger.received.size == 0
  for phone in world.phones { expect phone.heard() == List.filled(200, "a") }
}

test "a stranger gets no data as a call begins, or through an outage or a change of address" {
  var world = World(stranger_ports: each(1, 5))
  world.talk(1s, "first")
  world.run(200ms)
  match each("outage", "one way", "new address") {
    "outage" => world.phones[0].lanes.set_all_cut(true)
    "one way" => for edit each in world.phones[0].lanes.down { each.set_cut(true) }
    else => world.phones[0].port = 1
  }

  world.talk(2s, "meanwhile")
  world.phones[0].lanes.set_all_cut(false)
  world.run(500ms)
  world.talk(1s, "last")
  world.run(1s)
  expect not world.stranger.has_data()
  for phone in world.phones {
    expect phone.times_heard("first") == 50 and phone.times_heard("last") == 50
  }
}

// What the relay has measured of each of the device's paths.
fn World.estimates(self) -> List<meter.Estimate> {
  link = @relay.seat(SeatId { pair: "pair-0", side: :device }).call?.link else return []
  link.routes.map(route => route.meter.estimate)
}

test "a stranger's copies of one late report don't make its path look lossy" {
  var world = World()
  world.stranger = Stranger { ports: 50 }
  world.phones[0].lanes.up[0].line.quality.delay += 100ms
  world.run(600ms)
  expect world.stranger.received.size > 0
  expect world.estimates()[0].loss == 0
}

fn World.flooded(copies: Int) -> World {
  var world = World { relay: new_relay(), stranger: Stranger { flood: copies } }
  for at in 0..2 { world.phones.push(Phone(at, [Quality {}, Quality {}])) }
  world
}

test "however large the flood, a path that's up has a home" {
  set_time_limit(120s)
  copies = each(1, 1_000, 30_000, 65_535, 65_536)  // A path remembers 65,536 unanswered frames.
  var world = World.flooded(copies)
  for _ in 0..30 {
    world.run(10ms)
    call = world.relay.seat(SeatId { pair: "pair-0", side: :device }).call else continue
    for route in call.link.routes {
      if route.meter.is_up(world.now) { expect call.locators[route.label.id].home is not none }
    }
  }

  expect world.relay.paired_with(SeatId { pair: "pair-0", side: :partner }, world.now) is not none
}

test "a flood of copies as a call begins doesn't send its packets nowhere" {
  var world = World.flooded(1100)
  world.run(1s)
  world.talk(1s, "a")
  world.run(1s)
  expect world.phones[0].times_heard("a") == 50
}

test "whatever befalls a call, a stranger gets no data and the call recovers" (mishaps: Mishaps) {
  set_time_limit(120s)
  var world = World(stranger_ports: 1)
  for (mishap, tenths) in mishaps { suffer(edit world, mishap, tenths) }

  world.phones[0].lanes.set_all_cut(false)
  world.run(2s)
  world.talk(100ms, "last")
  world.run(1.2s)
  expect not world.stranger.has_data()
  for phone in world.phones { expect phone.times_heard("last") == 5 }
}

test "a call is measured and carried just the same with a stranger as without" (mishaps: Mishaps) {
  set_time_limit(120s)
  var alone = World(), watched = World(stranger_ports: 5)
  for (mishap, tenths) in mishaps {
    suffer(edit alone, mishap, tenths)
    suffer(edit watched, mishap, tenths)
    expect watched.estimates() == alone.estimates()
    expect watched.phones[0].lanes.carried() == alone.phones[0].lanes.carried()
    expect watched.phones[0].events == alone.phones[0].events
  }
}

test "a stranger gets no data when rough paths lose the originals" {
  var world = World(2, Quality { loss: 0.3, repeats: 0.1, jitter_ms: 60 }, stranger_ports: 1)
  world.run(1s)
  world.talk(20s, "a")
  world.run(2s)
  expect not world.stranger.has_data()
  expect world.phones[0].heard().size == 1000 and world.phones[0].times_heard("a") > 600
}

// The device's frame, signed with the secret of any pair.
fn signed(take frame: Frame, by_pair: Int) -> List<u8> {
  purpose = concat(["caller", frame.session.ticket.be_bytes(), frame.session.nonce.be_bytes()])
  Key(pair(by_pair).secret).derive(purpose).sign(wire.encode(:frame(frame)))
}

fn World.inject(edit self, datagram: [u8]) -> List<Datagram<Place>> {
  var out = List<Datagram<Place>>()
  @relay.receive(stranger_place, datagram, @now, edit out)
  out
}

fn World.device_session(self) -> SessionId {
  @phones[0].caller.link?.session else panic("the device has joined")
}

test "an old recording earns no probe, even while its path is down" {
  var world = World()
  recording = world.phones[0].lanes.recording().filter(bytes => is_report(bytes))
  if each(true, false) {
    world.phones[0].lanes.set_all_cut(true)
  } else {
    for edit each in world.phones[0].lanes.down { each.set_cut(true) }
  }

  world.run(7s)
  expect recording.size > 0
  for bytes in recording { expect world.inject(bytes) == [] }
}

test "another pair's secret can't add to a call, or take its seat" {
  var world = World()
  offer = SessionId {
    ticket: world.relay.seat(SeatId { pair: "pair-0", side: :device }).offer,
    nonce: 1,
  }

  session = each(world.device_session(), offer)
  body: wire.Body = :item(:packet(Packet { number: 0, payload: ['x'] }))
  frame = Frame { session, path: Label { id: 0 }, serial: 999, body }
  expect world.inject(signed(frame, by_pair: 1)) == []

  world.say(0, "a")
  world.say(1, "z")
  world.run(100ms)
  expect world.phones[1].heard() == ["a"] and world.phones[0].heard() == ["z"]
}

test "a session that runs out of numbers is replaced" {
  var world = World()
  body: wire.Body = :item(:gap(Gap { first: 0, last: max_count - 1 }))
  _ = world.inject(
    signed(Frame { session: world.device_session(), path: Label { id: 0 }, serial: 1, body }, 0)
  )
  world.phones[0].caller = new_caller(0)
  world.run(1s)
  world.say(0, "a")
  world.run(2s)
  expect world.phones[1].joins() == 2

  world.phones[1].events.clear()
  world.say(0, "b")
  world.run(100ms)
  expect world.phones[1].heard() == ["b"]
}

test "whatever one device signs, another pair's call goes on" (frames: List<Frame>) {
  var world = World(4)
  for frame in frames {
    _ = world.inject(signed(Frame { ..frame, session: world.device_session() }, 0))
    world.run(10ms)
  }

  world.say(2, "a")
  world.run(600ms)
  expect world.phones[3].heard() == ["a"]
}

test "however many devices come back at once, a tick sends no more than one full backlog" {
  set_time_limit(120s)
  count = each(1, 2, 8)
  var world = World { relay: Relay<Place>(List.filled_by(count, at => pair(at)), 500ms, 1m) }
  quick = Quality { speed: 100_000_000 }
  for at in 0..count * 2 { world.phones.push(Phone(at, [quick, quick])) }
  world.run(1s)
  for at in 0..count { world.phones[at * 2].lanes.set_all_cut(true) }
  world.run(1.5s)
  for at in 0..count {
    for _ in 0..4096 { world.say(at * 2 + 1, "a") }
  }

  world.run(1s)
  for edit phone in world.phones { phone.lanes.set_all_cut(false) }
  for _ in 0..100 {
    before = world.phones.sum(phone => phone.lanes.carried().sum())
    world.run(link.tick_interval)
    expect world.phones.sum(phone => phone.lanes.carried().sum()) - before <= 4096
  }

  for at in 0..count { expect world.phones[at * 2].times_heard("a") == 4096 }
}
