// These tests run the real main on a simulated network and clock.
import server/scenarios {
  HostProcess, checkpoint, run_command, send_sigterm, start_command, udp_connect_to, udp_listen_at,
  wait, write_bytes,
}
import sockets { Datagrams }
import ./datagrams { frame_in, is_report, message_in, packet_in }
import ./link { Link, Outgoing }
import ./paths
import ./signing { Key }
import ./wire { Hello }

// The simulated network has every address, so this takes some away, as Linux would: no socket can
// be opened on one, and a socket that has it can't send. It carries only loopback's datagrams.
type Addresses { missing: Set<Text> = Set.of(["192.0.2.1"]), sent: List<(Text, List<u8>)> = [] }

shared port Modems = Addresses { is_missing, set_missing, note_sent, take_sent }

fn Addresses.is_missing(self, address: Str) -> Bool { @missing.has(address) }

fn Addresses.set_missing(edit self, address: Str, is_missing: Bool) {
  if is_missing { _ = @missing.add(address) } else { @missing.swap_remove(address) }
}

fn Addresses.note_sent(edit self, address: Str, bytes: [u8]) {
  @sent.push((copy address, copy bytes))
}

// The datagrams that have gone from this address since the last call.
fn Addresses.take_sent(edit self, address: Str) -> List<List<u8>> {
  taken = @sent.filter_map(((source, bytes)) => if source == address { copy bytes } else { none })
  @sent.retain(((source, _)) => source != address)
  taken
}

data ModemUdp {}

ModemUdp is Udp {
  forward connect,
    connect_public,
    write,
    write_all,
    send_public,
    receive,
    receive_now,
    reply,
    reply_all,
    close

  fn listen(self, host: net.Host, port: net.Port) -> Udp.listen {
    if Modems.is_missing(host) { :failed(:not_this_machine) } else { Udp.listen(host, port) }
  }

  fn send(self, socket: net.Socket, to: net.Host, port: net.Port, bytes: [u8]) -> Udp.send {
    own = Datagrams.local_address(socket)?.endpoint() else panic("the socket is open")
    if Modems.is_missing("{own.address}") { return :refused }
    Modems.note_sent("{own.address}", bytes)
    Udp.send(socket, to, port, bytes)
  }
}

with scenarios, Modems = Addresses {}, Udp = ModemUdp {}

const north = "north:0123456789abcdef"
const south = "south:fedcba9876543210"

fn with_relay(scenario: fn()) {
  scenarios.run(
    main,
    settings: ["serve", "--listen", "127.0.0.1:8090", "PAIRS={north},{south}"],
    scenario,
  )
}

fn key_of(pair: Str) -> Key { Key(pairs.parse(pair).secret) }

// Sends a datagram, and returns the next one that arrives within a second.
fn exchange(socket: Str, bytes: [u8]) -> List<u8> {
  udp_connect_to(socket, 8090)
  write_bytes(socket, bytes, 1s).bytes()
}

fn hello(pair: pairs.Name) -> List<u8> {
  wire.encode(:hello(Hello { pair, side: :device, nonce: 7 }))
}

test "a signed hello is welcomed" {
  with_relay(() => {
    reply = exchange("device", key_of(north).sign(hello("north")))
    expect key_of(north).has_signed(reply)
    expect message_in(reply) is some(:welcome(session)) and session.nonce == 7
  })
}

test "a stranger gets no reply" {
  with_relay(() => {
    expect exchange("stranger", key_of(south).sign(hello("north"))).is_empty()
    expect exchange("stranger", key_of(north).sign(hello("west"))).is_empty()
    expect exchange("stranger", hello("north")).is_empty()
    expect exchange("stranger", [1]).is_empty()
  })
}

test "the relay stops at once when it's told to" {
  with_relay(() => {
    since = checkpoint()
    send_sigterm()
    expect since.exit_codes() == [0] and checkpoint().at - since.at < 1000
  })
}

// A caller that's worked by hand. It has one path, on the socket with its name.
type Phone { name: Text, link: Link }

fn now() -> Duration { Clock.now() - Moment.epoch() }

fn Phone.new(name: Str, pair: Str, side: pairs.Side) -> Phone {
  hello = Hello { pair: pairs.parse(pair).name, side, nonce: wire.random_id() }
  reply = exchange(name, key_of(pair).sign(wire.encode(:hello(hello))))
  some(:welcome(session)) = message_in(reply) else panic("{name} wasn't welcomed")
  var link = Link(:caller, key_of(pair), session, 1m, 0s, now())
  _ = link.add_path(paths.Label { id: 0 })
  Phone { name, link }
}

// Sends a datagram, unless it's empty, and takes in what has arrived.
fn Phone.write(edit self, datagram: [u8]) {
  var bytes = write_bytes(@name, datagram, 1ms).bytes()
  while frame_in(bytes) is some(frame) {
    expect @link.receive(frame, bytes, now()) is not :forged
    bytes = write_bytes(@name, [], 1ms).bytes()
  }
}

// Returns the frame for the next packet, without its parity.
fn Phone.packet(edit self, text: Str) -> List<u8> {
  var out = List<Outgoing>()
  @link.send(:packet(copy text.bytes), now(), edit out)
  out[0].bytes
}

// Each packet's text, and a question mark for each that was lost.
fn Phone.heard(edit self) -> Text {
  @link.release(now())
    .map(item => match item {
      :packet(packet) => packet.payload.utf8_lossy()
      :gap(gap) => "?".repeat(gap.last - gap.first + 1)
    })
    .join("")
}

// The phones trade reports with the relay. They send no parity.
fn keep_alive(edit phones: List<Phone>, length: Duration) {
  end = now() + length
  while now() < end {
    for edit phone in phones {
      var out = List<Outgoing>()
      phone.link.tick(none, now(), edit out)
      for frame in out {
        if is_report(frame.bytes) { phone.write(frame.bytes) }
      }
    }

    wait(20ms)
  }
}

test "the partner gets packets in order and once each, and a gap after the wait" {
  with_relay(() => {
    var phones: List<Phone> = [Phone("device", north, :device), Phone("partner", north, :partner)]
    keep_alive(edit phones, 500ms)
    frames = ["a", "b", "c", "d", "e"].map(text => phones[0].packet(text))
    for at in [1, 0, 1, 4, 2] { phones[0].write(frames[at]) }
    keep_alive(edit phones, 300ms)
    expect phones[1].heard() == "abc"
    keep_alive(edit phones, 400ms)
    expect phones[1].heard() == "?e"

    phones[0].write(frames[3])
    phones[1].write(phones[1].packet("z"))
    keep_alive(edit phones, 200ms)
    expect phones[1].heard() == "" and phones[0].heard() == "z"
  })
}

fn caller_options(port: net.Port) -> Text {
  "--relay 127.0.0.1:8090 --listen 127.0.0.1:{port} --deliver 127.0.0.1:{port + 1}"
}

// Starts a real caller, and a socket with its side's name for the program that uses it.
fn start_caller(side: Str, port: net.Port, more: Str) -> HostProcess {
  udp_listen_at(side, port + 1)
  udp_connect_to(side, port)
  start_command("call {side} {caller_options(port)} {more}")
}

fn say(side: Str, text: Str) { _ = write_bytes(side, text, 1ms) }

fn hear(side: Str) -> Text { write_bytes(side, [], 200ms).bytes().utf8_lossy() }

test "programs talk through two callers, and again after the relay restarts" {
  with_pair(() => {
    relay = start_relay()
    wait(10ms)
    device = start_caller("device", 7000, "--path 127.0.0.1 --backup 127.0.0.1 --report-every 2s")
    partner = start_caller("partner", 7100, "--path 127.0.0.1")
    wait(2.1s)
    expect printed_by(device) == [
      "joined",
      "paired",
      "path 0 up, round trip 0 ms, sending 1000 kbit/s with 0.0% lost, receiving 1000 kbit/s with 0.0% lost",
      "backup 1 up, round trip 0 ms, sending 1000 kbit/s with 0.0% lost, receiving 1000 kbit/s with 0.0% lost",
      "packets 0, resent 0",
    ]

    say("device", "x".repeat(1281))
    say("device", "x".repeat(1280))
    say("device", "hello")
    expect hear("partner") == "x".repeat(1280)
      and hear("partner") == "hello"
      and hear("partner") == ""
    expect device.stderr().contains("more than 1280 bytes")

    stop(relay)
    _ = start_relay()
    wait(2s)
    say("partner", "again")
    expect hear("device") == "again"
    expect printed_by(partner)
      == ["joined", "paired", "gap 0-0", "unpaired", "joined", "break", "paired"]
  })
}

data Programs { relay: HostProcess, device: HostProcess, partner: HostProcess }

fn start_relay() -> HostProcess { start_command("serve --listen 127.0.0.1:8090") }

// Runs a scene that starts its own programs, which all know of one pair.
fn with_pair(scene: fn()) {
  scenarios.run(main, autostart: false, settings: ["PAIRS={north}", "PAIR={north}"], scene)
}

// Runs a scene with all three programs, a second after they've started.
fn with_call(device_options: Str = "--path 127.0.0.1", scene: fn(Programs)) {
  with_pair(() => {
    relay = start_relay()
    wait(10ms)
    device = start_caller("device", 7000, device_options)
    partner = start_caller("partner", 7100, "--path 127.0.0.1")
    wait(1s)
    scene(Programs { relay, device, partner })
  })
}

// The packets that have come for a side's program, up to the first empty one.
fn hear_all(side: Str) -> List<Text> {
  var heard = List<Text>()
  loop {
    text = hear(side)
    if text.is_empty() { return heard }
    heard.push(text)
  }
}

fn gap_lines(caller: HostProcess) -> List<Text> {
  caller.stdout().lines().filter(line => line.starts_with("gap ")).map(line => copy line)
}

test "a packet that's too large is declared as a gap" {
  with_call(programs => {
    packets = [100, 1280, 1281, 100, 1316, 100].map(size => "x".repeat(size))
    for packet in packets { say("device", packet) }
    expect hear_all("partner") == [0, 1, 3, 5].map(at => copy packets[at])
    expect gap_lines(programs.partner) == ["gap 2-2", "gap 4-4"]
    expect programs.device.stderr().count("more than 1280 bytes") == 2
  })
}

type PacketSize = Int where 1 <= it <= 2560
type PacketSizes = List<PacketSize> where it.size <= 12

test "each packet, whatever its size, is handed on or declared in its place" (sizes: PacketSizes) {
  with_call(programs => {
    var packets = List<Text>(), gaps = List<Text>()
    for number, size in sizes {
      packet = "x".repeat(size)
      say("device", packet)
      if size <= 1280 { packets.push(packet) } else { gaps.push("gap {number}-{number}") }
    }

    expect hear_all("partner") == packets and gap_lines(programs.partner) == gaps
  })
}

test "a packet that the system won't deliver is declared as a gap" {
  with_call(programs => {
    stop(programs.partner)
    options = caller_options(7100).replace("127.0.0.1:7101", "[::1]:7101")  // the wrong family
    partner = start_command("call partner --path 127.0.0.1 {options}")
    wait(1s)
    say("device", "hello")
    wait(100ms)
    expect partner.stderr().contains("couldn't deliver packet 0")
    expect gap_lines(partner) == ["gap 0-0"]
  })
}

test "a gap doesn't wait behind a burst, and a stop doesn't drop what's left of one" {
  with_call(programs => {
    // `say` would wait after each one.
    socket = net.listen_udp("127.0.0.1", 0)
    packets = List.filled_by(200, number => "{number}")
    for packet in packets { _ = Udp.send(socket, "127.0.0.1", 7000, packet) }
    _ = Udp.send(socket, "127.0.0.1", 7000, "x".repeat(1281))
    wait(5ms)
    expect gap_lines(programs.partner) == ["gap 200-200"]

    programs.partner.signal(:term)
    expect programs.partner.wait_for_exit(20ms) is none
    expect programs.partner.wait_for_exit(300ms) == 0
    expect hear_all("partner") == packets and gap_lines(programs.partner).size == 1
  })
}

fn breaks(caller: HostProcess) -> Int { caller.stdout().lines().count(line => line == "break") }

fn stop(program: HostProcess) {
  program.signal(:kill)
  expect program.wait_for_exit(1s) is not none
}

test "a restart of the device or the relay is one break, even on an idle call" {
  with_call(programs => {
    partner = programs.partner
    stop(programs.device)
    wait(each(0s, 3s))
    device = start_command("call device --path 127.0.0.1 {caller_options(7000)}")
    wait(2s)
    expect breaks(partner) == 1 and printed_by(device) == ["joined", "paired"]

    wait(3s)
    stop(programs.relay)
    _ = start_relay()
    for pause in [2s, 10s] {
      wait(pause)
      expect breaks(partner) == 2 and breaks(device) == 1
    }
  })
}

// Sends packets both ways, and expects them all to arrive.
fn expect_call_carries(count: Int) {
  packets = List.filled_by(count, number => "{number}")
  for (speaker, listener) in [("device", "partner"), ("partner", "device")] {
    for packet in packets { say(speaker, packet) }
    expect hear_all(listener) == packets
  }
}

// How each path's latest report begins, as in "path 0 up".
fn path_states(caller: HostProcess, count: Int) -> List<Text> {
  reports =
    caller.stdout().lines().filter(line => line.starts_with("path ") or line.starts_with("backup "))
  reports.last_items(count).map(line => copy line.cut(',').0)
}

test "a call goes on without a path whose address is missing" {
  with_call("--path 127.0.0.2 --path 192.0.2.1 --path 127.0.0.3", programs => {
    expect programs.device.exit_code() is none
    expect_call_carries(100)
    wait(10s)
    expect path_states(programs.device, 3) == ["path 0 up", "path 1 down", "path 2 up"]
    expect programs.device.stderr().count("192.0.2.1") == 1
  })
}

test "a backup carries the call until the only path's address appears" {
  Modems.set_missing("127.0.0.9", true)
  with_call("--path 127.0.0.9 --backup 127.0.0.2", programs => {
    wait(3.9s)
    expect printed_by(programs.device) == ["joined"]
    wait(300ms)
    expect printed_by(programs.device) == ["joined", "paired"]
    expect_call_carries(10)

    Modems.set_missing("127.0.0.9", false)
    wait(2s)
    _ = Modems.take_sent("127.0.0.2")
    expect_call_carries(10)
    for datagram in Modems.take_sent("127.0.0.2") { expect is_report(datagram) }

    wait(10s)
    expect path_states(programs.device, 2) == ["path 0 up", "backup 1 up"]
    expect programs.device.stdout().count("joined") == 1
  })
}

fn packets_line(caller: HostProcess) -> Text? {
  copy caller.stdout().lines().last_where(line => line.starts_with("packets "))
}

test "the report counts a session's numbers, and the sendings that weren't a packet's first" {
  (option, is_resending) = each(("", true), ("--resend-for 1m", true), ("--resend-for 0s", false))
  with_call("--path 127.0.0.2 --report-every 100ms {option}", programs => {
    say("device", "x".repeat(1281))
    Modems.set_missing("127.0.0.2", true)
    for text in ["a", "b"] { say("device", text) }
    wait(1.1s)
    say("device", "c")  // The path is down by now, so this isn't sent yet.
    Modems.set_missing("127.0.0.2", false)
    wait(2s)
    expect hear_all("partner").join("") == if is_resending { "abc" } else { "" }
    expect packets_line(programs.device) == "packets 4, resent {if is_resending { 2 } else { 0 }}"

    // What's still kept ends with its session.
    stop(programs.relay)
    say("device", "d")
    _ = start_relay()
    wait(3s)
    expect packets_line(programs.device) == "packets 0, resent 0" and hear_all("partner") == []
  })
}

// What a caller has printed since it began to listen.
fn printed_by(caller: HostProcess) -> List<Text> {
  caller.stdout().lines()[1..].map(line => copy line)
}

test "an empty packet is carried in its place, and counted" {
  with_pair(() => {
    _ = start_relay()
    device = start_caller("device", 7000, "--path 127.0.0.1")
    partner = start_command("call partner --path 127.0.0.1 {caller_options(7100)}")

    // `say` and `hear` can't tell an empty packet from none.
    socket = net.listen_udp("127.0.0.1", 7101)
    wait(2s)
    for text in ["a", "", "b"] { _ = Udp.send(socket, "127.0.0.1", 7000, text) }

    var heard = List<Text>(), bytes = List<u8>()
    while tasks.limit_waits(1s, () => Udp.receive(socket, edit bytes, 2000)) is :ok(_, _) {
      heard.push(bytes.utf8_lossy())
      bytes.clear()
    }

    expect heard == ["a", "", "b"]
    wait(10s)
    expect gap_lines(partner) == [] and packets_line(device) == "packets 3, resent 0"
  })
}

test "what's sent before there's a relay takes no number, and is no gap or break" {
  with_pair(() => {
    device = start_caller("device", 7000, "--path 127.0.0.1")
    partner = start_caller("partner", 7100, "--path 127.0.0.1")
    wait(1s)
    for text in ["a", "b"] { say("device", text) }
    _ = start_relay()
    wait(2s)
    say("device", "c")
    expect hear_all("partner") == ["c"]
    expect printed_by(device) == ["joined", "paired"]
      and printed_by(partner) == ["joined", "paired"]
    wait(10s)
    expect packets_line(device) == "packets 1, resent 0"
  })
}

test "a partner who joins late is owed nothing earlier, and its gaps count from its own start" {
  with_pair(() => {
    _ = start_relay()
    device = start_caller("device", 7000, "--path 127.0.0.1")
    wait(2s)
    for _ in 0..5 { say("device", "early") }
    wait(1s)
    partner = start_caller("partner", 7100, "--path 127.0.0.1")
    wait(1s)
    say("device", "x".repeat(1281))
    say("device", "b")
    expect hear_all("partner") == ["b"] and printed_by(partner) == ["joined", "paired", "gap 0-0"]
    wait(10s)
    expect packets_line(device) == "packets 7, resent 0"
  })
}

test "a path of another address family than the relay's is down, and the others carry the call" {
  with_call("--path ::1 --path 127.0.0.2", programs => {
    for caller in [programs.device, programs.partner] {
      expect printed_by(caller) == ["joined", "paired"]
    }

    say("device", "a")
    expect hear_all("partner") == ["a"]
    wait(10s)
    expect path_states(programs.device, 2) == ["path 0 down", "path 1 up"]
  })
}

// How many packets a caller has sent from these addresses since the last look.
fn packets_sent(addresses: [Str]) -> Int {
  addresses.sum(
    address => Modems.take_sent(address).count(datagram => packet_in(datagram) is not none)
  )
}

test "a packet goes by two paths only with --twice, and that isn't counted as resent" {
  (option, times) = each(("", 1), ("--twice", 2), ("--twice --resend-for 0s", 2))
  with_call("--path 127.0.0.2 --path 127.0.0.3 --report-every 100ms {option}", programs => {
    expect_call_carries(100)
    expect packets_sent(["127.0.0.2", "127.0.0.3"]) == 100 * times
    expect packets_line(programs.device) == "packets 100, resent 0"
  })
}

const modem_addresses: List<Text> = ["127.0.0.10", "127.0.0.11", "127.0.0.12"]

type ModemIndex = Int where 0 <= it < 3
type ModemChanges = List<ModemIndex> where it.size <= 5

test "however modems come and go, those that are there carry the call" (
  missing_at_first: [Bool; 3],
  changes: ModemChanges,
) {
  set_time_limit(120s)
  var absences = [0, 0, 0]
  for at, is_missing in missing_at_first {
    Modems.set_missing(modem_addresses[at], is_missing)
    if is_missing { absences[at] += 1 }
  }

  with_call("--path 127.0.0.10 --path 127.0.0.11 --backup 127.0.0.12", programs => {
    for at in changes {
      address = modem_addresses[at]
      has_appeared = Modems.is_missing(address)
      Modems.set_missing(address, not has_appeared)
      if not has_appeared { absences[at] += 1 }
      _ = Modems.take_sent(address)
      wait(2s)
      expect Modems.take_sent(address).is_empty() != has_appeared

      wait(4s)  // A new session's backup waits five seconds for the other paths.
      if modem_addresses.any(each => not Modems.is_missing(each)) { expect_call_carries(2) }
    }

    device = programs.device
    expect device.exit_code() is none and device.stdout().count("joined") <= 1
    for at, address in modem_addresses { expect device.stderr().count(address) == absences[at] }
  })
}

test "a bad option or setting is refused" {
  call = "call device --relay 127.0.0.1:1 --listen 127.0.0.1:2 --deliver 127.0.0.1:3"
  (arguments, message) = each(
    ("serve --listen 127.0.0.1:1", "at least 16 bytes"),
    ("serve --listen 127.0.0.1:1 --max-wait 0s", "from 10ms to 1m"),
    ("serve --listen 127.0.0.1:1 --resend-for 61s", "from 0s to 1m"),
    ("{call} --path 127.0.0.1 --resend-for 61s", "from 0s to 1m"),
    ("{call} --path 127.0.0.1 --report-every 99ms", "at least 100ms"),
    (copy call, "from 1 to 8 paths"),
    ("{call}{" --path 127.0.0.1".repeat(9)}", "from 1 to 8 paths"),
    ("{call} --path 300.1.1.1", "--path has to be"),
    ("{call} --path 127.0.0.1", "PAIR isn't set"),
    ("{call.replace("127.0.0.1:1", "localhost:1")} --path 127.0.0.1", "has to be an IP address"),
  )
  scenarios.run(main, autostart: false, settings: ["PAIRS=north:short"], () => {
    result = run_command(arguments)
    expect result.exit_code == 2 and result.stderr.contains(message)
  })
}

test "either command takes a wait from 10ms to 1m, and no other" {
  command =
    each("serve --listen 127.0.0.1:8090", "call device --path 127.0.0.1 {caller_options(7000)}")
  with_pair(() => {
    for max_wait in ["10ms", "1m"] {
      program = start_command("{command} --max-wait {max_wait}")
      expect program.wait_for_exit(1s) is none
      program.signal(:term)
      expect program.wait_for_exit(1s) == 0
    }

    for max_wait in ["9ms", "61s"] {
      result = run_command("{command} --max-wait {max_wait}")
      expect result.exit_code == 2 and result.stderr.contains("from 10ms to 1m")
    }
  })
}

test "the relay won't start without its pairs" {
  scenarios.run(main, autostart: false, () => {
    result = run_command("serve --listen 127.0.0.1:8090")
    expect result.exit_code == 2 and result.stderr.contains("PAIRS isn't set")
  })
}
