// The simulated network for whole calls, which joins real callers to a real relay.
import ./caller { Caller, Effects, Event }
import ./datagrams { is_data, is_report }
import ./lanes { Lanes }
import ./line { Quality }
import ./link { tick_interval }
import ./pairs { Pair, Side }
import ./paths { Label, PathId }
import ./relay { Datagram, Relay }

// An address. `port` stands for what a modem's network may change.
pub data Place { phone: Int, path: PathId, port: Int = 0 }

pub fn pair(number: Int) -> Pair {
  pairs.parse("pair-{number}:0123456789abcdef-{number}") catch _ { panic("that's a valid pair") }
}

pub fn new_relay() -> Relay<Place> { Relay<Place>([pair(0), pair(1), pair(2)], 500ms, 2s) }

pub fn new_caller(phone: Int, has_backup: Bool = false, sends_twice: Bool = false) -> Caller {
  labels: List<Label> = [Label { id: 0 }, Label { id: 1, is_backup: has_backup }]
  side: Side = if phone % 2 == 0 { :device } else { :partner }
  Caller(pair(phone / 2), side, labels, 500ms, 2s, sends_twice)
}

// A caller, with its paths and all that it has told its program.
pub data Phone { caller: Caller, lanes: Lanes, port: Int = 0, events: List<Event> = [] }

pub fn Phone.new(at: Int, qualities: [Quality; 2], has_backup: Bool = false) -> Phone {
  Phone { caller: new_caller(at, has_backup), lanes: Lanes(qualities, seed: at) }
}

// Each packet's text, and a question mark for each that was lost.
pub fn Phone.heard(self) -> List<Text> {
  @events.flat_map(event => match event {
    :item(:packet(packet)) => [packet.payload.utf8_lossy()]
    :item(:gap(gap)) => List.filled_by(gap.last - gap.first + 1, _ => "?")
    :joined | :paired(_) | :stream_break => []
  })
}

pub fn Phone.times_heard(self, text: Str) -> Int { @heard().count(each => each == text) }

pub fn Phone.joins(self) -> Int { @events.count(event => event is :joined) }

pub fn Phone.breaks(self) -> Int { @events.count(event => event is :stream_break) }

// Has the caller do something, and carries out the effects.
pub fn Phone.act(edit self, now: Duration, action: fn(edit Caller, edit Effects)) {
  var effects = Effects {}
  action(edit @caller, edit effects)
  for each in effects.datagrams { @lanes.up[each.path].send(each.bytes, now) }
  @events.extend(effects.events)
}

// Someone with no secret, who sees what the first device sends. From each of their ports, they get
// a copy to the relay ahead of the original.
pub data Stranger {
  ports: Int = 0,
  flood: Int = 0,                   // how many more copies follow each report on the first path
  passes_reports_on: Bool = false,  // to the device, as if from the relay
  received: List<List<u8>> = [],
}

pub fn Stranger.has_data(self) -> Bool { @received.any(datagram => is_data(datagram)) }

// Their other ports are the next ones.
pub const stranger_place: Place = Place { phone: 0, path: 0, port: 666 }

// Each pair's device is at an even position, and its partner is next.
pub data World {
  relay: Relay<Place>,
  phones: List<Phone> = [],
  stranger: Stranger = Stranger {},
  now: Duration = 0s,
  step: Duration = tick_interval,  // how far the clock moves at a time
  relay_ahead_by: Duration = 0s,
}

// These phones have two paths each, and have had a second to join.
pub fn World.new(phones: Int = 2, quality: Quality = Quality {}, stranger_ports: Int = 0) -> World {
  var world = World { relay: new_relay(), stranger: Stranger { ports: stranger_ports } }
  for at in 0..phones { world.phones.push(Phone(at, [quality, quality])) }
  world.run(1s)
  world
}

pub fn World.relay_clock(self) -> Duration { @now + @relay_ahead_by }

pub fn World.say(edit self, phone: Int, text: Str) {
  now = @now
  @phones[phone].act(now, (caller, effects) => caller.send(copy text.bytes, now, edit effects))
}

// The first pair's sides each send 50 packets a second.
pub fn World.talk(edit self, length: Duration, text: Str) {
  for _ in 0..length / 20ms {
    for phone in 0..2 { @say(phone, text) }
    @run(20ms)
  }
}

// Gives the relay a datagram from the stranger, and returns its replies.
pub fn World.inject(edit self, datagram: [u8]) -> List<Datagram<Place>> {
  var out = List<Datagram<Place>>()
  @relay.receive(stranger_place, datagram, @relay_clock(), edit out)
  out
}

pub fn World.run(edit self, length: Duration) {
  for _ in 0..length / @step {
    @now += @step
    is_tick = @now.ms() % tick_interval.ms() == 0
    var out = List<Datagram<Place>>()
    for at in 0..@phones.size {
      @bring_to_relay(at, edit out)
      @phones[at].listen(is_tick, @now)
    }

    if is_tick { @relay.tick(@relay_clock(), edit out) }
    for datagram in out { @send_from_relay(datagram) }
  }
}

fn Phone.listen(edit self, is_tick: Bool, now: Duration) {
  for path in 0..@lanes.down.size {
    while @lanes.down[path].receive(now) is some(bytes) {
      @act(now, (caller, effects) => caller.receive(bytes, now, edit effects))
    }
  }

  if is_tick {
    @act(now, (caller, effects) => caller.tick(now, edit effects))
  }
}

// Gives the relay what has come from one phone, along with the stranger's copies of it.
fn World.bring_to_relay(edit self, phone: Int, edit out: List<Datagram<Place>>) {
  clock = @relay_clock()
  for path in 0..@phones[phone].lanes.up.size {
    place = Place { phone, path: u8(path), port: @phones[phone].port }
    while @phones[phone].lanes.up[path].receive(@now) is some(bytes) {
      for each in 0..(if phone == 0 { @stranger.ports } else { 0 }) {
        @relay.receive(Place { ..place, port: stranger_place.port + each }, bytes, clock, edit out)
      }

      @relay.receive(place, bytes, clock, edit out)
      if phone == 0 and path == 0 and is_report(bytes) {
        for _ in 0..@stranger.flood { @relay.receive(stranger_place, bytes, clock, edit out) }
      }
    }
  }
}

fn World.send_from_relay(edit self, datagram: Datagram<Place>) {
  is_to_stranger = datagram.to.port >= stranger_place.port
  if is_to_stranger { @stranger.received.push(datagram.bytes) }
  is_passed_on = is_to_stranger and @stranger.passes_reports_on and not is_data(datagram.bytes)

  edit phone = @phones[datagram.to.phone]
  is_astray = datagram.to.port != phone.port and not is_passed_on
  phone.lanes.down[datagram.to.path].send(datagram.bytes, @now, is_astray)
}
