fn with_packets(count: Int, resend_for: Duration = 2s) -> Outbox {
  var outbox = Outbox(resend_for)
  for number in 0..count {
    outbox.keep(Packet { number, payload: [] }, none, number * 1us)
  }

  outbox
}

fn Outbox.numbers(self) -> List<Int> { @kept.map(each => each.packet.number) }

expect with_packets(3, 0s).numbers() == []

test "a packet is kept until it's as old as the setting" {
  var outbox = with_packets(3)
  outbox.expire(3, 2s)
  expect outbox.numbers() == [1, 2]
}

test "only the latest 4,096 are kept, and gaps count among them" {
  var outbox = with_packets(5000)
  expect outbox.numbers() == List.filled_by(4096, at => 904 + at)
  outbox.expire(5000 + 4095, 1s)
  expect outbox.numbers() == [4999]
}

test "a packet goes once it's released or held" {
  var outbox = with_packets(7)
  outbox.acknowledge(Ack { next: 2, first: 3, held: [true, false, true] }, 1h)
  expect outbox.numbers() == [2, 4, 6]
}
