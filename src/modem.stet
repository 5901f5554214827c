// One path's address on this machine, which may come and go. It has a socket while that's there.
import addr
import net
import sockets { Datagrams }

pub type Modem { host: net.Host, pub readonly socket: net.Socket? = none }

// Fails if the address can't be used for some other reason than that it's missing.
pub fn Modem.new(host: net.Host) -> Modem {
  var modem = Modem { host }
  modem.replace_socket(open(host))
  modem
}

// Whether the address has appeared or disappeared. A socket outlives its address and isn't told, so
// this tries to open another.
pub fn Modem.has_changed(self) -> Bool {
  trial = open(@host) catch _ { return false }
  (trial is none) != (@socket is none)
}

// Opens or closes the socket, to match the address. Any other failure leaves it for the next try.
pub fn Modem.refresh(edit self) {
  socket = open(@host) catch _ { return }
  if (socket is none) != (@socket is none) { @replace_socket(socket) }
}

// Returns none if the address is missing.
fn open(host: net.Host) -> net.Socket? {
  // A missing address is never a failure.
  claim if Udp.listen returned :failed(:not_this_machine) { succeeds and result is none }

  match take Udp.listen(host, 0) {
    :ok(socket) => socket
    :failed(:not_this_machine) => none
    // This is the answer for fe80::1%wwan0 while there's no such interface.
    :failed(:not_an_address) if addr.parse_with_zone(host) is some((_, some(_))) => none
    :failed(reason) => fail reason.error(host, 0)
  }
}

fn Modem.replace_socket(edit self, take replacement: net.Socket?) {
  @socket = replacement
  socket = @socket else {
    Log.line("the address {@host} is missing, so its path is down until it appears")
    return
  }

  // When a gap ends, all that waited behind it comes at once, which would overflow the usual
  // buffer.
  if Datagrams.set_option(socket, :receive_buffer, :number(4 << 20)) is not :done {
    Log.line("couldn't enlarge the receive buffer for {@host}")
  }
}
