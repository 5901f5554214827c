// The relay's state and rules. Nothing here waits or touches a socket. An address is a parameter,
// so that tests can make their own.
import ./pairs { Name, Pair, Side }
import ./signing { Key }
import ./wire { Hello, SessionId }

pub data Datagram<Address> { to: Address, bytes: List<u8> }

// The place for one side of a pair.
type Seat {
  key: Key,
  offer: u64,  // the ticket for its next session
}

pub type Relay { seats: Map<(Name, Side), Seat> }

pub fn Relay.new(pairs: [Pair]) -> Relay {
  var seats = Map<(Name, Side), Seat>()
  for pair in pairs {
    for side in Side.all {
      seats[(pair.name, side)] = Seat { key: Key(pair.secret), offer: new_ticket() }
    }
  }

  Relay { seats }
}

fn new_ticket() -> u64 { Random.bytes(8).be64(0) else panic("eight bytes make a u64") }

// Handles a datagram, and adds what should be sent to `out`. One that isn't well formed and signed
// gets no reply.
pub fn Relay.receive<Address: Plain>(
  self,
  sender: Address,
  datagram: [u8],
  edit out: List<Datagram<Address>>,
) {
  match wire.decode(signing.without_tag(datagram) else return) else return {
    :hello(hello) => {
      bytes = @welcome(hello, datagram) else return
      out.push(Datagram { to: sender, bytes })
    }
    :welcome(_) | :frame(_) => {}
  }
}

// This changes nothing, so a recorded hello can't disturb a call.
fn Relay.welcome(self, hello: Hello, datagram: [u8]) -> List<u8>? {
  seat = try @seats.get((hello.pair, hello.side))
  if not seat.key.has_signed(datagram) { return none }
  seat.key.sign(wire.encode(:welcome(SessionId { ticket: seat.offer, nonce: hello.nonce })))
}
