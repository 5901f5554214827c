// The simulated paths between one caller and the relay, which a test can watch and damage.
import ./datagrams { frame_in }
import ./line { Line, Quality }

// One direction of a path.
pub data Lane {
  line: Line<List<u8>>,
  given: List<List<u8>> = [],
  delivered: List<List<u8>> = [],
  data_sent_at: List<Duration> = [],  // when it was given each packet, gap or parity
  packets: List<Int> = [],            // the numbers of those packets
  parities: List<Int> = [],           // the first number of each parity's group
  loses_parity: Bool = false,
  doomed: List<Int> = [],  // One sending of a packet is lost for each time that it's listed.
}

// A datagram for an address that the lane doesn't lead to is only counted.
pub fn Lane.send(edit self, datagram: List<u8>, now: Duration, is_astray: Bool = false) {
  @given.push(datagram)
  body = frame_in(datagram)?.body
  if body is some(:item(_) | :parity(_)) { @data_sent_at.push(now) }
  if body is some(:item(:packet(packet))) { @packets.push(packet.number) }
  if body is some(:parity(parity)) { @parities.push(parity.first) }
  if is_astray or body is some(:parity(_)) and @loses_parity { return }
  if body is some(:item(:packet(packet))) and @doomed.find(packet.number) is some(at) {
    _ = @doomed.remove(at)
    return
  }

  @line.send(datagram, datagram.size, now)
}

pub fn Lane.receive(edit self, now: Duration) -> List<u8>? {
  datagram = try @line.receive(now)
  @delivered.push(datagram)
  datagram
}

fn Lane.erase_recording(edit self) {
  @given.clear()
  @delivered.clear()
}

// How many packets, gaps and parities it has been given.
pub fn Lane.carried(self) -> Int { @data_sent_at.size }

// Once it's no longer cut, it loses nothing.
pub fn Lane.set_cut(edit self, is_cut: Bool) {
  @line.quality.loss = if is_cut { 1.0 } else { 0.0 }
}

// Each path has a lane up to the relay, and one down from it.
pub data Lanes { up: List<Lane>, down: List<Lane> }

pub fn Lanes.new(paths: [Quality], seed: Int) -> Lanes {
  Lanes { up: one_way(paths, seed * 16), down: one_way(paths, seed * 16 + 8) }
}

fn one_way(paths: [Quality], seed: Int) -> List<Lane> {
  List.filled_by(paths.size, at => Lane { line: line.new(paths[at], seed + at) })
}

pub fn Lanes.set_cut(edit self, path: Int, is_cut: Bool) {
  @up[path].set_cut(is_cut)
  @down[path].set_cut(is_cut)
}

pub fn Lanes.set_all_cut(edit self, is_cut: Bool) {
  for path in 0..@up.size { @set_cut(path, is_cut) }
}

// Each way, this path loses all parity, and one sending of each of these packets.
pub fn Lanes.lose(edit self, path: Int, packets: [Int]) {
  for is_up in [true, false] {
    edit lane = if is_up { @up[path] } else { @down[path] }
    lane.loses_parity = true
    lane.doomed = packets
  }
}

// All that the caller has sent and received.
pub fn Lanes.recording(self) -> List<List<u8>> {
  @up.flat_map(lane => lane.given) + @down.flat_map(lane => lane.delivered)
}

pub fn Lanes.erase_recording(edit self) {
  for edit lane in @up { lane.erase_recording() }
  for edit lane in @down { lane.erase_recording() }
}

// How many packets, gaps and parities each path has been given, either way.
pub fn Lanes.carried(self) -> List<Int> {
  List.filled_by(@up.size, path => @up[path].carried() + @down[path].carried())
}
