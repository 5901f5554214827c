test "a message reads back as it was written" (message: Message) {
  expect decode(encode(message)) == message
}

test "damaged bytes are refused, unless they spell another message exactly" (
  message: Message,
  at: u8,
  byte: u8,
  cut: u8,
) {
  var bytes = encode(message)
  bytes[Int(at) % bytes.size] = byte
  bytes.truncate(bytes.size - Int(cut) % bytes.size)
  if decode(bytes) is some(other) { expect encode(other) == bytes }
}

test "a welcome is smaller than any hello" (hello: Hello, session: SessionId) {
  expect encode(:welcome(session)).size < encode(:hello(hello)).size
}

test "a datagram's size is known before it's written" (frame: Frame) {
  expect Int(datagram_size(frame.body)) == encode(:frame(frame)).size + signing.tag_size
}

fn frame_of(body: Body) -> Message {
  :frame(Frame { session: no_session, path: Label { id: 7 }, serial: 1, body })
}

test "a frame's options have a bit for a backup, a bit for sending twice, and no others" {
  options = u8(each(0..256))
  var bytes = encode(frame_of(:item(:gap(Gap { first: 0, last: 0 }))))
  bytes[19] = options
  if options < 4 {
    expect decode(bytes) is some(:frame(frame))
      and frame.path.is_backup == (options is 1 | 3)
      and frame.sends_twice == (options is 2 | 3)
  } else {
    expect decode(bytes) is none
  }
}

test "the largest payload fits in a datagram, and one more byte is refused" {
  payload = List.filled(stream.max_payload_size, u8(1))
  body: Body = each(
    :item(:packet(Packet { number: max_count - 1, payload })),
    :parity(Parity { first: max_count - 8, count: 8, sum: Sum { bytes: payload } }),
  )
  expect datagram_size(body) <= max_datagram_size
  expect decode(encode(frame_of(body))) == frame_of(body)
  expect decode(encode(frame_of(body)) + [1]) is none
}

test "the largest report fits in a datagram, and none is smaller than a probe" (report: Report) {
  held = List.filled_by(4096, at => at % 3 == 0)
  largest: Body = :report(Report {
    ..report,
    ack: Ack { next: 0, first: 1, held, wait: Wait { count: 5000, deadline: 1s } },
  })

  expect decode(encode(frame_of(largest))) == frame_of(largest)
  probe: Body = :report(Report { ..report, ack: none })
  expect datagram_size(probe) <= datagram_size(:report(report)) <= datagram_size(largest)
  expect datagram_size(largest) <= max_datagram_size
}
