// These tests run the real main on a simulated network and clock.
import server/scenarios { checkpoint, send_sigterm, udp_connect_to, write_bytes }
import ./signing { Key }
import ./wire { Hello }

with scenarios

const north = "north:0123456789abcdef"
const south = "south:fedcba9876543210"

fn with_relay(scenario: fn()) {
  scenarios.run(main, settings: ["--listen", "127.0.0.1:8090", "PAIRS={north},{south}"], scenario)
}

fn key_of(pair: Str) -> Key { Key(pairs.parse(pair).secret) }

// Sends a datagram, and returns the next one that arrives within a second.
fn exchange(socket: Str, bytes: [u8]) -> List<u8> {
  udp_connect_to(socket, 8090)
  write_bytes(socket, bytes, 1s).bytes()
}

fn hello(pair: pairs.Name) -> List<u8> {
  wire.encode(:hello(Hello { pair, side: :device, nonce: 7 }))
}

test "a signed hello is welcomed" {
  with_relay(() => {
    reply = exchange("device", key_of(north).sign(hello("north")))
    expect key_of(north).has_signed(reply)
    expect wire.decode(reply[..reply.size - signing.tag_size]) is some(:welcome(session))
      and session.nonce == 7
  })
}

test "a stranger gets no reply" {
  with_relay(() => {
    expect exchange("stranger", key_of(south).sign(hello("north"))).is_empty()
    expect exchange("stranger", key_of(north).sign(hello("west"))).is_empty()
    expect exchange("stranger", hello("north")).is_empty()
    expect exchange("stranger", [1]).is_empty()
  })
}

test "the relay stops at once when it's told to" {
  with_relay(() => {
    since = checkpoint()
    send_sigterm()
    expect since.exit_codes() == [0] and checkpoint().at - since.at < 1000
  })
}
