// A World with one pair, whose sides send numbered streams, on a clock that moves a millisecond at
// a time. The partner's path is quick and loses nothing. Whatever either side hands on is checked
// against what the other sent.
import ./caller { Caller, Effects }
import ./lanes { Lanes }
import ./line { Quality }
import ./link { Link }
import ./paths { Label }
import ./relay { Datagram, Relay }
import ./transcript { Transcript }
import ./world { Phone, Place, World, pair }

pub const device = 0
pub const partner = 1
pub const both: List<Int> = [device, partner]

pub data Settings {
  max_wait: Duration = 500ms,
  resend_for: Duration = 2s,
  device_max_wait: Duration? = none,    // if it differs
  device_resend_for: Duration? = none,  // the same
  device_sends_twice: Bool = false,
  backups: List<Int> = [],
  packet_size: Int = 200,
  seed: Int = 0,
}

pub data Rig {
  world: World,
  said: List<Transcript>,  // by each side
  max_wait: Duration,
}

// The device has these paths, and the two have been paired for six seconds.
pub fn Rig.new(paths: [Quality], settings: Settings = Settings {}) -> Rig {
  world = World {
    relay: Relay<Place>([pair(0)], settings.max_wait, settings.resend_for),
    phones: [new_device(paths, settings), new_partner(settings)],
    step: 1ms,
    relay_ahead_by: 1h,
  }

  said = List.filled(2, Transcript(settings.packet_size, settings.packet_size))
  var rig = Rig { world, said, max_wait: settings.max_wait }

  // The seed also moves the traffic's start among the reports.
  rig.run(6.5s + settings.seed * 37 % 100 * 1ms)
  rig
}

fn new_device(paths: [Quality], settings: Settings) -> Phone {
  labels =
    List.filled_by(paths.size, at => Label { id: u8(at), is_backup: settings.backups.has(at) })
  max_wait = settings.device_max_wait else settings.max_wait
  resend_for = settings.device_resend_for else settings.resend_for
  Phone {
    caller: Caller(pair(0), :device, labels, max_wait, resend_for, settings.device_sends_twice),
    lanes: Lanes(paths, settings.seed),
  }
}

fn new_partner(settings: Settings) -> Phone {
  Phone {
    caller: Caller(pair(0), :partner, [Label { id: 0 }], settings.max_wait, settings.resend_for),
    lanes: Lanes([Quality { delay: 1ms, speed: 1 << 30 }], settings.seed),
  }
}

pub fn Rig.lanes(self, side: Int = device) -> edit Lanes { @world.phones[side].lanes }

pub fn Rig.caller(self, side: Int = device) -> edit Caller { @world.phones[side].caller }

pub fn Rig.link(self, side: Int = device) -> read Link {
  @caller(side).link else panic("it has joined")
}

pub fn Rig.resent(self, side: Int = device) -> u64 { @link(side).outbox.resent }

pub fn Rig.say(edit self, side: Int) {
  now = @world.now
  payload = @said[side].say(now)
  @world.phones[side].act(now, (caller, effects) => caller.send(payload, now, edit effects))
}

// This is what `call` does with a packet that's too large.
pub fn Rig.skip(edit self, side: Int) {
  now = @world.now
  _ = @said[side].say(now)
  @world.phones[side].act(now, (caller, effects) => caller.skip(1, now, edit effects))
}

pub fn Rig.stream(edit self, speakers: [Int], per_second: Int, length: Duration) {
  var count = 0
  for ms in 0..length.ms() {
    while count * 1000 < (ms + 1) * per_second {
      for side in speakers { @say(side) }
      count += 1
    }

    @run(1ms)
  }
}

pub fn Rig.run(edit self, length: Duration) {
  for _ in 0..length.ms() {
    @world.run(1ms)
    for side in both {
      for event in replace(edit @world.phones[side].events, []) {
        expect event is not :stream_break
        if event is :item(item) { @said[1 - side].hear(item, @world.now) }
      }
    }
  }
}

// Plays what the device's paths have delivered to both their ends again.
pub fn Rig.replay(edit self) {
  clock = @world.relay_clock()
  var out = List<Datagram<Place>>(), effects = Effects {}
  edit phone = @world.phones[device]
  for path in 0..phone.lanes.up.size {
    for bytes in phone.lanes.up[path].delivered {
      @world.relay.receive(Place { phone: device, path: u8(path) }, bytes, clock, edit out)
    }

    for bytes in phone.lanes.down[path].delivered {
      phone.caller.receive(bytes, @world.now, edit effects)
    }
  }

  expect out.is_empty() and effects == Effects {}
}

// Lets the last packets arrive, and returns the numbers of this side's that were declared lost.
pub fn Rig.lost_from(edit self, side: Int) -> List<Int> {
  @run(3s + @max_wait)
  @said[side].lost()
}
