// Whole calls that show how the relay pairs its callers, and keeps the pairs apart. The `pub`
// functions let other files' tests look inside it.
import ./line { Quality }
import ./meter { Estimate }
import ./paths { Label }
import ./stream { Gap, Packet, max_count }
import ./world { Phone, Place, World, new_caller, pair }

fn device_seat() -> SeatId { SeatId { pair: "pair-0", side: :device } }

pub fn ticket_count(world: World) -> Int { world.relay.tickets.size }

pub fn can_reach_device(world: World) -> Bool {
  world.relay.paired_with(device_seat().opposite(), world.relay_clock()) is not none
}

// What the relay has measured of each of the device's paths.
pub fn device_estimates(world: World) -> List<Estimate> {
  link = world.relay.seat(device_seat()).call?.link else return []
  link.routes.map(route => route.meter.estimate)
}

// Whether one of the device's paths is up, though the relay has no address for it.
pub fn has_homeless_path(world: World) -> Bool {
  call = world.relay.seat(device_seat()).call else return false
  call.link.routes.any(
    route => route.meter.is_up(world.relay_clock()) and call.locators[route.label.id].home is none
  )
}

// The device's frame, signed with the secret of any pair.
fn signed(take frame: Frame, by_pair: Int) -> List<u8> {
  purpose = concat(["caller", frame.session.ticket.be_bytes(), frame.session.nonce.be_bytes()])
  Key(pair(by_pair).secret).derive(purpose).sign(wire.encode(:frame(frame)))
}

fn World.device_session(self) -> SessionId {
  @phones[0].caller.link?.session else panic("the device has joined")
}

test "a caller is told when the other side comes and goes, and gets a report on each path" {
  var world = World()
  expect world.phones[0].events == [:joined, :paired(true)]
  for path in [u8(0), 1] {
    report = world.phones[0].caller.reports[path]
    expect report.is_up and report.estimate.loss == 0 and report.estimate.round_trip == 60ms
  }

  world.phones[1].lanes.set_all_cut(true)
  world.run(1.5s)
  expect world.phones[0].events[2..] == [:paired(false)]
}

test "several pairs talk at once over rough paths, and each hears only its own, in order" {
  var world = World(6, Quality { loss: 0.1, repeats: 0.1, jitter_ms: 60 })
  world.run(1s)
  for number in 0..150 {
    for phone in 0..6 { world.say(phone, "{phone}:{number}") }
    world.run(10ms)
  }

  world.run(2s)
  for at, phone in world.phones {
    heard = phone.heard()
    expect heard.size == 150 and heard.count(text => text == "?") < 20
    for number, text in heard { expect text == "?" or text == "{at ^ 1}:{number}" }
  }
}

// Each hop takes 30 ms. The lossy one carries nothing but "c", so only a timer can end its wait.
test "a gap on either hop is declared at the tick that ends its wait" {
  var world = World()
  lossy = each(0, 1)
  c_sets_out = if lossy == 0 { 10 } else { 30 }  // The relay sends it at the end of that tick.
  for ms in 0..570 by 10 {
    expect world.phones[1].heard() == []
    world.phones[lossy].lanes.set_all_cut(ms != c_sets_out)
    if ms == 0 {
      for text in ["a", "b"] { world.say(0, text) }
    }

    if ms == 10 { world.say(0, "c") }
    world.run(10ms)
  }

  expect world.phones[1].heard() == ["?", "?", "c"]
}

test "another pair's secret can't add to a call, or take its seat" {
  var world = World()
  offer = SessionId { ticket: world.relay.seat(device_seat()).offer, nonce: 1 }

  session = each(world.device_session(), offer)
  body: wire.Body = :item(:packet(Packet { number: 0, payload: ['x'] }))
  frame = Frame { session, path: Label { id: 0 }, serial: 999, body }
  expect world.inject(signed(frame, by_pair: 1)) == []

  world.say(0, "a")
  world.say(1, "z")
  world.run(100ms)
  expect world.phones[1].heard() == ["a"] and world.phones[0].heard() == ["z"]
}

test "a session that runs out of numbers is replaced" {
  var world = World()
  body: wire.Body = :item(:gap(Gap { first: 0, last: max_count - 1 }))
  _ = world.inject(
    signed(Frame { session: world.device_session(), path: Label { id: 0 }, serial: 1, body }, 0)
  )
  world.phones[0].caller = new_caller(0)
  world.run(1s)
  world.say(0, "a")
  world.run(2s)
  expect world.phones[1].joins() == 2

  world.phones[1].events.clear()
  world.say(0, "b")
  world.run(100ms)
  expect world.phones[1].heard() == ["b"]
}

test "whatever one device signs, another pair's call goes on" (frames: List<Frame>) {
  var world = World(4)
  for frame in frames {
    _ = world.inject(signed(Frame { ..frame, session: world.device_session() }, 0))
    world.run(10ms)
  }

  world.say(2, "a")
  world.run(600ms)
  expect world.phones[3].heard() == ["a"]
}

test "however many devices come back at once, a tick sends no more than one full backlog" {
  set_time_limit(120s)
  count = each(1, 2, 8)
  var world = World { relay: Relay<Place>(List.filled_by(count, at => pair(at)), 500ms, 1m) }
  quick = Quality { speed: 100_000_000 }
  for at in 0..count * 2 { world.phones.push(Phone(at, [quick, quick])) }
  world.run(1s)
  for at in 0..count { world.phones[at * 2].lanes.set_all_cut(true) }
  world.run(1.5s)
  for at in 0..count {
    for _ in 0..4096 { world.say(at * 2 + 1, "a") }
  }

  world.run(1s)
  for edit phone in world.phones { phone.lanes.set_all_cut(false) }
  for _ in 0..100 {
    before = world.phones.sum(phone => phone.lanes.carried().sum())
    world.run(link.tick_interval)
    expect world.phones.sum(phone => phone.lanes.carried().sum()) - before <= 4096
  }

  for at in 0..count { expect world.phones[at * 2].times_heard("a") == 4096 }
}
