// The messages of the protocol, and their bytes.
import cursor { Cursor }
import ./pairs { Name, Side, max_name_size }

const version: u8 = 1
pub const max_datagram_size = 1400

// The relay chooses the ticket and the caller chooses the nonce, both at random. So neither can be
// fooled by a recording of an earlier session.
pub data SessionId { ticket: u64, nonce: u64 }

pub data Hello { pair: Name, side: Side, nonce: u64 }

pub type Message = hello(Hello) | welcome(SessionId)

table Kind | code: u8 {
  hello    | 1
  welcome  | 2
}

pub fn encode(message: Message) -> List<u8> {
  var out: List<u8> = [version]
  match message {
    :hello(hello) => {
      out.push(Kind.hello.code)
      put_hello(edit out, hello)
    }
    :welcome(session) => {
      out.push(Kind.welcome.code)
      put_session(edit out, session)
    }
  }

  out
}

// The name is padded, so that a hello from a forged address never earns a reply larger than itself.
fn put_hello(edit out: List<u8>, hello: Hello) {
  out.extend(hello.pair)
  out.grow_by(max_name_size - hello.pair.size, 0)
  put_flag(edit out, hello.side is :partner)
  out.put_be64(hello.nonce)
}

fn put_session(edit out: List<u8>, session: SessionId) {
  out.put_be64(session.ticket)
  out.put_be64(session.nonce)
}

fn put_flag(edit out: List<u8>, flag: Bool) {
  out.push(if flag { 1 } else { 0 })
}

type Malformed {}

// Returns none for anything that `encode` wouldn't write.
pub fn decode(bytes: [u8]) -> Message? {
  var input = cursor.new(bytes)
  message = read_message(edit input) catch _ { return none }
  if input.is_at_end() { message } else { none }
}

fn read_message(edit input: Cursor) -> Message {
  if input.u8() != version { fail Malformed {} }
  code = input.u8()
  kind = Kind.all.first_where(each => each.code == code) else fail Malformed {}
  match kind {
    :hello => :hello(read_hello(edit input))
    :welcome => :welcome(read_session(edit input))
  }
}

fn read_hello(edit input: Cursor) -> Hello {
  padded = input.bytes(max_name_size)
  size = padded.find_or_end(0)
  if padded[size..].any(byte => byte != 0) { fail Malformed {} }
  name = padded[..size].utf8() else fail Malformed {}
  Hello {
    pair: Name.of(name) else fail Malformed {},
    side: if read_flag(edit input) { :partner } else { :device },
    nonce: input.be64(),
  }
}

fn read_session(edit input: Cursor) -> SessionId {
  SessionId { ticket: input.be64(), nonce: input.be64() }
}

fn read_flag(edit input: Cursor) -> Bool {
  match input.u8() {
    0 => false
    1 => true
    else => fail Malformed {}
  }
}
