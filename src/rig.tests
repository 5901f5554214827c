// A device, a relay and a partner, on a clock that moves a millisecond at a time. The partner's
// path is quick and loses nothing. Whatever either side hands on is checked against what the other
// sent.
import ./caller { Caller, Effects }
import ./lanes { Lanes }
import ./line { Quality }
import ./link { Link }
import ./pairs
import ./paths { Label }
import ./relay { Datagram, Relay }
import ./transcript { Transcript }

pub const device = 0
pub const partner = 1
pub const both: List<Int> = [device, partner]

pub data Settings {
  max_wait: Duration = 500ms,
  resend_for: Duration = 2s,
  device_max_wait: Duration? = none,    // if it differs
  device_resend_for: Duration? = none,  // the same
  device_sends_twice: Bool = false,
  backups: List<Int> = [],
  packet_size: Int = 200,
  seed: Int = 0,
}

pub data Party { caller: Caller, lanes: Lanes }

pub fn Party.link(self) -> read Link { @caller.link else panic("it has joined") }

pub fn Party.resent(self) -> u64 { @link().outbox.resent }

pub data Rig {
  settings: Settings,
  relay: Relay<(Int, Int)>,  // An address is a side and a path.
  sides: List<Party> = [],
  said: List<Transcript> = [],  // by each side
  now: Duration = 0s,
}

// The device has these paths, and the two have been paired for six seconds.
pub fn Rig.new(paths: [Quality], take settings: Settings = Settings {}) -> Rig {
  pair = pairs.parse("north:0123456789abcdef") catch _ { panic("that's a valid pair") }
  var rig = Rig {
    settings,
    relay: Relay<(Int, Int)>([pair], settings.max_wait, settings.resend_for),
  }

  for side in pairs.Side.all {
    is_device = side is :device
    qualities: List<Quality> = if is_device {
      copy paths
    } else {
      [Quality { delay: 1ms, speed: 1 << 30 }]
    }

    labels = List.filled_by(qualities.size, at => Label {
      id: u8(at),
      is_backup: is_device and settings.backups.has(at),
    })

    resend_for =
      (if is_device { settings.device_resend_for } else { none }) else settings.resend_for
    max_wait = (if is_device { settings.device_max_wait } else { none }) else settings.max_wait
    sends_twice = is_device and settings.device_sends_twice
    rig.sides.push(Party {
      caller: Caller(pair, side, labels, max_wait, resend_for, sends_twice),
      lanes: Lanes(qualities, settings.seed),
    })

    rig.said.push(Transcript(settings.packet_size, settings.packet_size))
  }

  // The seed also moves the traffic's start among the reports.
  rig.run(6.5s + settings.seed * 37 % 100 * 1ms)
  rig
}

fn Rig.relay_clock(self) -> Duration { @now + 1h }

pub fn Rig.lanes(self, side: Int = device) -> edit Lanes { @sides[side].lanes }

pub fn Rig.say(edit self, side: Int) {
  var effects = Effects {}
  payload = @said[side].say(@now)
  @sides[side].caller.send(payload, @now, edit effects)
  @apply(side, effects)
}

// This is what `call` does with a packet that's too large.
pub fn Rig.skip(edit self, side: Int) {
  var effects = Effects {}
  _ = @said[side].say(@now)
  @sides[side].caller.skip(1, @now, edit effects)
  @apply(side, effects)
}

pub fn Rig.stream(edit self, speakers: [Int], per_second: Int, length: Duration) {
  var count = 0
  for ms in 0..length.ms() {
    while count * 1000 < (ms + 1) * per_second {
      for side in speakers { @say(side) }
      count += 1
    }

    @run(1ms)
  }
}

pub fn Rig.run(edit self, length: Duration) {
  for _ in 0..length.ms() {
    @now += 1ms
    is_tick = @now.ms() % link.tick_interval.ms() == 0
    clock = @relay_clock()
    var out = List<Datagram<(Int, Int)>>()
    for side in [device, partner] {
      var effects = Effects {}
      edit party = @sides[side]
      for path in 0..party.lanes.up.size {
        while party.lanes.up[path].receive(@now) is some(bytes) {
          @relay.receive((side, path), bytes, clock, edit out)
        }

        while party.lanes.down[path].receive(@now) is some(bytes) {
          party.caller.receive(bytes, @now, edit effects)
        }
      }

      if is_tick { party.caller.tick(@now, edit effects) }
      @apply(side, effects)
    }

    if is_tick { @relay.tick(clock, edit out) }
    for each in out {
      @sides[each.to.0].lanes.down[each.to.1].send(each.bytes, @now)
    }
  }
}

// Plays what the device's paths have delivered to both their ends again.
pub fn Rig.replay(edit self) {
  clock = @relay_clock()
  var out = List<Datagram<(Int, Int)>>(), effects = Effects {}
  edit party = @sides[device]
  for path in 0..party.lanes.up.size {
    for bytes in party.lanes.up[path].delivered {
      @relay.receive((device, path), bytes, clock, edit out)
    }

    for bytes in party.lanes.down[path].delivered {
      party.caller.receive(bytes, @now, edit effects)
    }
  }

  expect out.is_empty() and effects == Effects {}
}

fn Rig.apply(edit self, side: Int, effects: Effects) {
  for each in effects.datagrams { @sides[side].lanes.up[each.path].send(each.bytes, @now) }
  for event in effects.events {
    expect event is not :stream_break
    if event is :item(item) { @said[1 - side].hear(item, @now) }
  }
}

// Lets the last packets arrive, and returns the numbers of this side's that were declared lost.
pub fn Rig.lost_from(edit self, side: Int) -> List<Int> {
  @run(3s + @settings.max_wait)
  @said[side].lost()
}
