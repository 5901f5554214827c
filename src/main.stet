// A UDP relay that spreads each caller's traffic over several unreliable paths.
must only panic explicitly

import cli
import io
import net
import serving
import settings
import tasks
import ./link
import ./pairs
import ./relay { Datagram, Relay }
import ./wire

type MaxWait = Duration where 10ms <= it <= 1m, "has to be from 10ms to 1m"

// Relays packets between the two sides of each pair in PAIRS, which holds NAME:SECRET,NAME:SECRET.
data Options is cli.Cli {
  listen: net.Address,        // where callers reach the relay
  max_wait: MaxWait = 500ms,  // how long to wait for a missing packet
}

// Returns when it's canceled, or if the socket fails.
fn serve(socket: net.Socket, edit relay: Relay<net.Peer>) {
  start = Clock.monotonic()
  var bytes = List<u8>(), out = List<Datagram<net.Peer>>(), next_tick = 0s
  while not tasks.is_canceled() {
    now = Clock.monotonic() - start
    if now >= next_tick {
      relay.tick(now, edit out)
      next_tick = now + link.tick_interval
    }

    // A datagram that can't be sent is one more loss on its path.
    for datagram in out { _ = Udp.reply(socket, datagram.to, datagram.bytes) }
    out.clear()

    bytes.clear()
    match tasks.limit_waits(
      next_tick - now,
      () => Udp.receive(socket, edit bytes, wire.max_datagram_size),
    ) {
      :ok(_, sender) => relay.receive(sender, bytes, Clock.monotonic() - start, edit out)
      :refused | :timed_out | :canceled => {}
      :closed | :malformed => return
    }
  }
}

// The exit code is 2 for a bad setting, and 1 if a socket fails.
fn main() -> u8 {
  options = cli.read<Options>("weaklinks") catch e { return cli.report(e) }
  listed = settings.secret("PAIRS") else return io.report(2, "PAIRS isn't set")
  allowed = pairs.parse_list(listed.expose()) catch e { return io.report(2, "PAIRS: {e.message}") }

  _serving = serving.begin()
  socket = net.listen_udp(options.listen.host, options.listen.port)
  Console.line("listening on {options.listen}")
  var relay = Relay<net.Peer>(allowed, options.max_wait)
  was_told_to_stop = tasks.cancel_when(
    () => {
      serve(socket, edit relay)
      tasks.is_canceled()
    },
    () => { _ = Signal.wait_for_term() },
  )
  if was_told_to_stop { 0 } else { io.report(1, "the socket failed") }
}
