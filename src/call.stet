// Runs a caller on its sockets, between the relay and a program that speaks plain UDP.
import addr { Endpoint }
import net
import queue { Queue, Request, Response }
import settings
import sockets as socket_options { Datagrams }
import tasks
import ./caller { Caller, Effects, Event }
import ./link { Outgoing }
import ./meter { Estimate }
import ./modem { Modem }
import ./pacer { Pacer }
import ./paths { Route }
import ./stream { Gap, Packet, Payload, max_payload_size }
import ./wire { Report }

const max_udp_size = 65_536

// One stalled modem mustn't hold up the other paths.
const max_send_wait = 1ms

const modem_check_interval = 500ms

pub data Sockets {
  relay: settings.Peer,
  relay_endpoint: Endpoint,  // the same, in the form that a datagram's sender has
  local: net.Socket,
  deliver: settings.Peer,
}

type Arrival = from_relay(List<u8>) | from_program(List<u8>)

type Timer { interval: Duration, due_at: Duration }

// Returns whether it was due, and if so begins its next interval.
fn Timer.fire(edit self, now: Duration) -> Bool {
  if now < @due_at { return false }
  @due_at = now + @interval
  true
}

// What `handle_arrivals` keeps while the modems' sockets are changed.
type Progress { start: MonotonicTime, reports: Timer, dropped: u32 = 0, pacer: Pacer = Pacer() }

fn Progress.now(self) -> Duration { Clock.monotonic() - @start }

// Returns when it's canceled, or if a socket fails. A path's number is the position of its modem.
// Each socket has a task that reads it, and one task does all the rest, which keeps what's
// delivered in order. The modems' readers are started again whenever an address comes or goes.
pub fn run(
  sockets: Sockets,
  edit modems: List<Modem>,
  edit caller: Caller,
  report_every: Duration,
) {
  reports = Timer { interval: report_every, due_at: report_every }
  var progress = Progress { start: Clock.monotonic(), reports }
  Queue<Arrival>.new(256).with_handle(
    inbox => tasks.cancel_when(
      () => {
        while tasks.cancel_when(
          () => handle_arrivals(sockets, modems, edit caller, edit progress, inbox),
          () => read_modems(sockets, modems, inbox),
        ) is :modem_changed {
          for edit modem in modems { modem.refresh() }
        }
      },
      () => read_into(inbox, () => :from_program((try receive(sockets.local)).0)),
    )
  )

  // No gap stands for the packets that are still held, so a stop mustn't drop them.
  while progress.pacer.due_at() is some(due) {
    _ = as_cleanup(() => tasks.sleep(due - progress.now()))
    now = progress.now()
    deliver_due(sockets, edit progress.pacer, now)
  }
}

// Returns none if the host is a name.
pub fn endpoint_of(peer: settings.Peer) -> Endpoint? {
  (address, _) = try addr.parse_with_zone(peer.host)
  Endpoint { address: address.unmapped(), port: u16(peer.port) }
}

// Returns when it's canceled, or if a socket fails.
fn read_modems(
  sockets: Sockets,
  modems: [Modem],
  inbox: concurrent fn(take Request<Arrival>) -> Response<Arrival>,
) {
  tasks.each_index(modems.size, at => match modems[at].socket {
    some(socket) => read_into(inbox, () => receive_from_relay(socket, sockets.relay_endpoint))
    none => _ = tasks.sleep(forever)
  })
}

// A socket that fails closes the inbox, which ends the call.
fn read_into(inbox: fn(take Request<Arrival>) -> Response<Arrival>, next: fn() -> Arrival?) {
  while next() is some(arrival) {
    if not queue.put(inbox, arrival) { break }
  }

  if not tasks.is_canceled() { queue.close(inbox) }
}

fn receive_from_relay(socket: net.Socket, relay: Endpoint) -> Arrival? {
  // A path listens to the relay alone. Otherwise a stranger could pass on a probe that was sent to
  // them, and so be taken for the path's home.
  claim if result is not none {
    last Udp.receive returned :ok(_, sender) and sender.endpoint() == relay
  }

  loop {
    (bytes, sender) = try receive(socket)
    if sender.endpoint() == relay { return :from_relay(bytes) }
  }
}

fn receive(socket: net.Socket) -> (List<u8>, net.Peer)? {
  var bytes = List<u8>()
  loop {
    match Udp.receive(socket, edit bytes, max_udp_size) {
      :ok(_, sender) => return (bytes, sender)
      :refused | :timed_out => {}
      :closed | :canceled | :malformed => return none
    }
  }
}

type Ending = stopped | modem_changed

// Gives the caller each arrival and each tick, and carries out what it decides.
fn handle_arrivals(
  sockets: Sockets,
  modems: [Modem],
  edit caller: Caller,
  edit progress: Progress,
  inbox: concurrent fn(take Request<Arrival>) -> Response<Arrival>,
) -> Ending {
  var now = progress.now()
  var ticks = Timer { interval: link.tick_interval, due_at: now }
  var modem_checks = Timer { interval: modem_check_interval, due_at: now + modem_check_interval }
  while not tasks.is_canceled() {
    wake_at = min(ticks.due_at, progress.pacer.due_at() else ticks.due_at)
    arrival = tasks.limit_waits(wake_at - now, () => queue.pop(inbox))
    now = progress.now()
    var effects = Effects {}
    match take arrival {
      :ok(:from_relay(bytes)) => caller.receive(bytes, now, edit effects)
      :ok(:from_program(bytes)) => carry(bytes, edit caller, now, edit effects)
      :not_yet => {}
      :done => break
    }

    if ticks.fire(now) {
      caller.tick(now, edit effects)
      declare_overflow(sockets.local, edit progress.dropped, edit caller, now, edit effects)
    }

    send_to_relay(effects.datagrams, sockets, modems)
    hand_to_program(take effects.events, sockets, edit progress.pacer, now)
    report_if_due(caller, edit progress.reports, now)
    if modem_checks.fire(now) and modems.any(modem => modem.has_changed()) { return :modem_changed }
  }

  :stopped
}

fn carry(take packet: List<u8>, edit caller: Caller, now: Duration, edit effects: Effects) {
  // Whatever the program sends takes a number, so the other side gets either it or a gap.
  claim caller.has_numbered(1, old caller)

  match Payload.of(packet) {
    some(payload) => caller.send(payload, now, edit effects)
    none => {
      Log.line("dropped a packet of more than {max_payload_size} bytes")
      caller.skip(1, now, edit effects)
    }
  }
}

// Gives numbers to the packets that overflowed the program's socket. The system says how many, but
// not where in the stream they were. `declared` is its count when that was last read, which wraps.
fn declare_overflow(
  socket: net.Socket,
  edit declared: u32,
  edit caller: Caller,
  now: Duration,
  edit effects: Effects,
) {
  claim caller.has_numbered(declared -% old declared, old caller)
  claim every Datagrams.get_option returned answer {
    if answer is :ok(:number(total)) { declared == u32.wrap(total) }
  }

  :ok(:number(total)) = Datagrams.get_option(socket, :dropped) else return  // Not all systems say.
  count = u32.wrap(total) -% declared
  if count == 0 { return }
  Log.line("dropped {count} packets that came faster than they could be read")
  caller.skip(count, now, edit effects)
  declared +%= count
}

// A datagram that can't be sent is one more loss on its path.
fn send_to_relay(datagrams: [Outgoing], sockets: Sockets, modems: [Modem]) {
  for datagram in datagrams {
    modem = modems.get(datagram.path) else panic("each path has a modem")
    socket = modem.socket else continue
    _ = tasks.limit_waits(
      max_send_wait,
      () => Udp.send(socket, sockets.relay.host, sockets.relay.port, datagram.bytes),
    )
  }
}

// Only packets wait their turn, so a gap is declared as soon as it's known.
fn hand_to_program(take events: List<Event>, sockets: Sockets, edit pacer: Pacer, now: Duration) {
  for event in take events {
    match take event {
      :joined => Console.print("joined")
      :paired(is_paired) => Console.print(if is_paired { "paired" } else { "unpaired" })
      :stream_break => Console.print("break")
      :item(:gap(gap)) => print_gap(gap)
      :item(:packet(packet)) => pacer.push(packet, now)
    }
  }

  deliver_due(sockets, edit pacer, now)
}

// This still works once `call` has been told to stop.
fn deliver_due(sockets: Sockets, edit pacer: Pacer, now: Duration) {
  claim after Pacer.pop returned some(packet) { deliver(packet: packet) called }

  while pacer.pop(now) is some(packet) { as_cleanup(() => deliver(sockets, packet)) }
}

fn deliver(sockets: Sockets, packet: Packet) {
  // Either the system takes the packet, or it's declared.
  claim Udp.send(bytes: packet.payload) returned :sent
    or print_gap(Gap { first: packet.number, last: packet.number }) called

  if Udp.send(sockets.local, sockets.deliver.host, sockets.deliver.port, packet.payload)
      is not :sent {
    Log.line("couldn't deliver packet {packet.number}")
    print_gap(Gap { first: packet.number, last: packet.number })
  }
}

fn print_gap(gap: Gap) { Console.print("gap {gap.first}-{gap.last}") }

// A report that falls due before there's a session waits for one.
fn report_if_due(caller: Caller, edit timer: Timer, now: Duration) {
  session = caller.link else return
  if not timer.fire(now) { return }
  for route in session.routes {
    Console.print(describe(route, caller.reports.get(route.label.id), now))
  }

  Console.print("packets {session.count}, resent {session.outbox.resent}")
}

// This end measures what it sends, and the relay's report has the other direction.
fn describe(route: Route, report: read Report?, now: Duration) -> Text {
  name = if route.label.is_backup { "backup {route.label.id}" } else { "path {route.label.id}" }
  if not route.meter.is_up(now) { return "{name} down" }
  sending = route.meter.estimate
  line = "{name} up, round trip {sending.round_trip.ms()} ms, sending {describe_flow(sending)}"
  if report is some(latest) { "{line}, receiving {describe_flow(latest.estimate)}" } else { line }
}

fn describe_flow(estimate: Estimate) -> Text {
  "{estimate.speed * 8 / 1000} kbit/s with {estimate.loss / 10}.{estimate.loss % 10}% lost"
}
