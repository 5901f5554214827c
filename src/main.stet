// A UDP relay that spreads each caller's traffic over several unreliable paths.
must only panic explicitly

import cli
import io
import net
import serving
import settings
import tasks
import ./pairs
import ./relay { Datagram, Relay }
import ./wire

// Relays packets between the two sides of each pair in PAIRS, which holds NAME:SECRET,NAME:SECRET.
data Options is cli.Cli {
  listen: net.Address,  // where callers reach the relay
}

// Returns when it's canceled, or if the socket fails.
fn serve(socket: net.Socket, edit relay: Relay) {
  var bytes = List<u8>(), out = List<Datagram<net.Peer>>()
  loop {
    bytes.clear()
    match Udp.receive(socket, edit bytes, wire.max_datagram_size) {
      :ok(_, sender) => relay.receive(sender, bytes, edit out)
      :refused | :timed_out => {}
      :closed | :canceled | :malformed => return
    }

    // A datagram that can't be sent is one more loss on its path.
    for datagram in out { _ = Udp.reply(socket, datagram.to, datagram.bytes) }
    out.clear()
  }
}

// The exit code is 2 for a bad setting, and 1 if a socket fails.
fn main() -> u8 {
  options = cli.read<Options>("weaklinks") catch e { return cli.report(e) }
  listed = settings.secret("PAIRS") else return io.report(2, "PAIRS isn't set")
  allowed = pairs.parse_list(listed.expose()) catch e { return io.report(2, "PAIRS: {e.message}") }

  _serving = serving.begin()
  socket = net.listen_udp(options.listen.host, options.listen.port)
  Console.line("listening on {options.listen}")
  var relay = Relay(allowed)
  was_told_to_stop = tasks.cancel_when(
    () => {
      serve(socket, edit relay)
      tasks.is_canceled()
    },
    () => { _ = Signal.wait_for_term() },
  )
  if was_told_to_stop { 0 } else { io.report(1, "the socket failed") }
}
