test "a message reads back as it was written" (message: Message) {
  expect decode(encode(message)) == message
}

test "damaged bytes are refused, unless they spell another message exactly" (
  message: Message,
  at: u8,
  byte: u8,
  cut: u8,
) {
  var bytes = encode(message)
  bytes[Int(at) % bytes.size] = byte
  bytes.truncate(bytes.size - Int(cut) % bytes.size)
  if decode(bytes) is some(other) { expect encode(other) == bytes }
}

test "a welcome is smaller than any hello" (hello: Hello, session: SessionId) {
  expect encode(:welcome(session)).size < encode(:hello(hello)).size
}
