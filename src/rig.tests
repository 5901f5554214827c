// A device, a relay and a partner, on a clock that moves a millisecond at a time. The partner's
// path is quick and loses nothing. Whatever either side hands on is checked against what the other
// sent.
import ./caller { Caller, Effects }
import ./datagrams { frame_in }
import ./line { Line, Quality }
import ./link { Link }
import ./pairs
import ./paths { Label }
import ./relay { Datagram, Relay }
import ./stream { Item, Payload }

pub const device = 0
pub const partner = 1
pub const both: List<Int> = [device, partner]

pub data Settings {
  max_wait: Duration = 500ms,
  resend_for: Duration = 2s,
  device_max_wait: Duration? = none,    // if it differs
  device_resend_for: Duration? = none,  // the same
  device_sends_twice: Bool = false,
  backups: List<Int> = [],
  packet_size: Int = 200,
  seed: Int = 0,
}

// One direction of a path.
pub data Lane {
  line: Line<List<u8>>,
  data_sent_at: List<Duration> = [],  // when it was given each packet, gap or parity
  packets: List<Int> = [],            // the numbers of those packets
  parities: List<Int> = [],           // the first number of each parity's group
  loses_parity: Bool = false,
  doomed: List<Int> = [],  // One sending of a packet is lost for each time that it's listed.
  recording: List<List<u8>>? = none,  // all that it has delivered, if someone is listening
}

fn Lane.send(edit self, datagram: List<u8>, now: Duration) {
  body = frame_in(datagram)?.body
  if body is some(:item(_) | :parity(_)) { @data_sent_at.push(now) }
  if body is some(:item(:packet(packet))) { @packets.push(packet.number) }
  if body is some(:parity(parity)) { @parities.push(parity.first) }
  if body is some(:parity(_)) and @loses_parity { return }
  if body is some(:item(:packet(packet))) and @doomed.find(packet.number) is some(at) {
    _ = @doomed.remove(at)
    return
  }

  @line.send(datagram, datagram.size, now)
}

fn Lane.receive(edit self, now: Duration) -> List<u8>? {
  datagram = try @line.receive(now)
  if edit @recording is some(recording) { recording.push(datagram) }
  datagram
}

pub data Party {
  caller: Caller,
  up: List<Lane>,
  down: List<Lane>,
  sent_at: List<Duration> = [],
  heard: List<Duration?> = [],  // how long each of the other side's took, or none for a gap
}

pub fn Party.link(self) -> read Link { @caller.link else panic("it has joined") }

pub fn Party.resent(self) -> u64 { @link().outbox.resent }

pub data Rig {
  settings: Settings,
  relay: Relay<(Int, Int)>,  // An address is a side and a path.
  sides: List<Party> = [],
  now: Duration = 0s,
}

// The device has these paths, and the two have been paired for six seconds.
pub fn Rig.new(paths: [Quality], take settings: Settings = Settings {}) -> Rig {
  pair = pairs.parse("north:0123456789abcdef") catch _ { panic("that's a valid pair") }
  var rig = Rig {
    settings,
    relay: Relay<(Int, Int)>([pair], settings.max_wait, settings.resend_for),
  }

  for side in pairs.Side.all {
    is_device = side is :device
    qualities: List<Quality> = if is_device {
      copy paths
    } else {
      [Quality { delay: 1ms, speed: 1 << 30 }]
    }

    labels = List.filled_by(qualities.size, at => Label {
      id: u8(at),
      is_backup: is_device and settings.backups.has(at),
    })

    resend_for =
      (if is_device { settings.device_resend_for } else { none }) else settings.resend_for
    max_wait = (if is_device { settings.device_max_wait } else { none }) else settings.max_wait
    sends_twice = is_device and settings.device_sends_twice
    rig.sides.push(Party {
      caller: Caller(pair, side, labels, max_wait, resend_for, sends_twice),
      up: lanes(qualities, settings.seed * 16),
      down: lanes(qualities, settings.seed * 16 + 8),
    })
  }

  // The seed also moves the traffic's start among the reports.
  rig.run(6.5s + settings.seed * 37 % 100 * 1ms)
  rig
}

fn lanes(qualities: [Quality], seed: Int) -> List<Lane> {
  List.filled_by(qualities.size, at => Lane { line: line.new(qualities[at], seed + at) })
}

fn Rig.relay_clock(self) -> Duration { @now + 1h }

pub fn Rig.set_cut(edit self, path: Int, is_cut: Bool, side: Int = device) {
  loss = if is_cut { 1.0 } else { 0.0 }
  @sides[side].up[path].line.quality.loss = loss
  @sides[side].down[path].line.quality.loss = loss
}

fn Rig.payload(self, number: Int) -> Payload {
  var bytes = List.filled(@settings.packet_size - 4, u8.wrap(number))
  bytes.put_be32(u32(number))
  bytes
}

pub fn Rig.say(edit self, side: Int) {
  var effects = Effects {}
  payload = @payload(@sides[side].sent_at.size)
  @sides[side].caller.send(payload, @now, edit effects)
  @sides[side].sent_at.push(@now)
  @apply(side, effects)
}

// This is what `call` does with a packet that's too large.
pub fn Rig.skip(edit self, side: Int) {
  var effects = Effects {}
  @sides[side].caller.skip(1, @now, edit effects)
  @sides[side].sent_at.push(@now)
  @apply(side, effects)
}

pub fn Rig.stream(edit self, speakers: [Int], per_second: Int, length: Duration) {
  var count = 0
  for ms in 0..length.ms() {
    while count * 1000 < (ms + 1) * per_second {
      for side in speakers { @say(side) }
      count += 1
    }

    @run(1ms)
  }
}

pub fn Rig.run(edit self, length: Duration) {
  for _ in 0..length.ms() {
    @now += 1ms
    is_tick = @now.ms() % link.tick_interval.ms() == 0
    clock = @relay_clock()
    var out = List<Datagram<(Int, Int)>>()
    for side in [device, partner] {
      var effects = Effects {}
      edit party = @sides[side]
      for path in 0..party.up.size {
        while party.up[path].receive(@now) is some(bytes) {
          @relay.receive((side, path), bytes, clock, edit out)
        }

        while party.down[path].receive(@now) is some(bytes) {
          party.caller.receive(bytes, @now, edit effects)
        }
      }

      if is_tick { party.caller.tick(@now, edit effects) }
      @apply(side, effects)
    }

    if is_tick { @relay.tick(clock, edit out) }
    for each in out { @sides[each.to.0].down[each.to.1].send(each.bytes, @now) }
  }
}

// Plays what has been recorded on the device's paths to both their ends, and goes on recording.
pub fn Rig.replay(edit self) {
  clock = @relay_clock()
  var out = List<Datagram<(Int, Int)>>(), effects = Effects {}
  edit party = @sides[device]
  for path in 0..party.up.size {
    if party.up[path].recording is none { party.up[path].recording = [] }
    if party.down[path].recording is none { party.down[path].recording = [] }
    for bytes in party.up[path].recording else [] {
      @relay.receive((device, path), bytes, clock, edit out)
    }

    for bytes in party.down[path].recording else [] {
      party.caller.receive(bytes, @now, edit effects)
    }
  }

  expect out.is_empty() and effects == Effects {}
}

fn Rig.apply(edit self, side: Int, effects: Effects) {
  for each in effects.datagrams { @sides[side].up[each.path].send(each.bytes, @now) }
  for event in effects.events {
    expect event is not :stream_break
    if event is :item(item) { @hear(side, item) }
  }
}

fn Rig.hear(edit self, side: Int, item: Item) {
  expect item.first() == @sides[side].heard.size
  match item {
    :packet(packet) => {
      expect packet.payload == @payload(packet.number)
      delay = @now - @sides[1 - side].sent_at[packet.number]
      @sides[side].heard.push(delay)
    }
    :gap(gap) => @sides[side].heard.grow_to(gap.last + 1, none)
  }
}

// Lets the last packets arrive, and returns the numbers of this side's that were declared lost.
pub fn Rig.lost_from(edit self, side: Int) -> List<Int> {
  @run(3s + @settings.max_wait)
  heard = @sides[1 - side].heard
  expect heard.size == @sides[side].sent_at.size
  List.filled_by(heard.size, number => number).filter(number => heard[number] is none)
}
