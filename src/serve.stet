// Runs the relay on its socket.
import net
import tasks
import ./link
import ./relay { Datagram, Relay }
import ./wire

// Returns when it's canceled, or if the socket fails.
pub fn run(socket: net.Socket, edit relay: Relay<net.Peer>) {
  start = Clock.monotonic()
  var bytes = List<u8>(), out = List<Datagram<net.Peer>>(), next_tick = 0s
  while not tasks.is_canceled() {
    send_all(socket, edit out)
    var now = Clock.monotonic() - start
    if now >= next_tick {
      relay.tick(now, edit out)
      send_all(socket, edit out)

      // However long a tick takes, there has to be time to read before the next.
      ended = Clock.monotonic() - start
      next_tick = max(now + link.tick_interval, ended + link.tick_interval / 2)
      now = ended
    }

    bytes.clear()
    match tasks.limit_waits(
      next_tick - now,
      () => Udp.receive(socket, edit bytes, wire.max_datagram_size),
    ) {
      :ok(_, sender) => relay.receive(sender, bytes, Clock.monotonic() - start, edit out)
      :refused | :timed_out | :canceled => {}
      :closed | :malformed => return
    }
  }
}

// A datagram that can't be sent is one more loss on its path.
fn send_all(socket: net.Socket, edit out: List<Datagram<net.Peer>>) {
  for datagram in out { _ = Udp.reply(socket, datagram.to, datagram.bytes) }
  out.clear()
}
