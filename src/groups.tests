import random

fn packet(number: Number) -> Packet {
  Packet { number, payload: List.filled(number % 5, u8.wrap(number)) }
}

fn parity_of(first: Number, count: parity.GroupSize) -> Parity {
  Parity { first, count, sum: Sum.of(List.filled_by(count, i => packet(first + i).payload)) }
}

test "every fourth packet closes a group" {
  var grouper = Grouper()
  for first in [0, 4] {
    for number in first..first + 3 { expect grouper.add(packet(number), 0s) is none }
    expect grouper.add(packet(first + 3), 0s) == parity_of(first, 4)
  }

  expect grouper.close_if_old(1h) is none
}

test "a short group is closed by a jump, or by its age" {
  var grouper = Grouper()
  _ = grouper.add(packet(1), 0s)
  _ = grouper.add(packet(2), 0s)
  expect grouper.add(packet(4), 10ms) == parity_of(1, 2)
  expect grouper.close_if_old(59ms) is none
  expect grouper.close_if_old(60ms) == parity_of(4, 1)
}

test "one loss is rebuilt, whatever the order in which the rest arrive" {
  count = each(1, 4, max_group_size)
  lost = 10 + each(0..count)
  var arrivals = List.filled_by(count, i => 10 + i), rng = random.new(each(0..8))
  rng.shuffle(edit arrivals)

  // The parity arrives in the lost packet's turn, and the packets before that are released.
  var rebuilder = Rebuilder(), rebuilt = List<Packet>()
  rebuilder.forget_before(lost)
  for number in arrivals {
    found = if number == lost {
      rebuilder.add_parity(parity_of(10, count))
    } else {
      rebuilder.add_packet(packet(number))
    }

    if found is some(each) { rebuilt.push(each) }
  }

  expect rebuilt == [packet(lost)]
}

test "two losses rebuild nothing, even if the others are repeated" {
  var rebuilder = Rebuilder()
  expect rebuilder.add_parity(parity_of(0, 4)) is none
  for number in [0, 3, 3, 0, 4] { expect rebuilder.add_packet(packet(number)) is none }
  expect rebuilder.add_packet(packet(2)) == packet(1)
}

test "what's kept is bounded" {
  var rebuilder = Rebuilder()
  for number in 0..2 * max_held { _ = rebuilder.add_parity(parity_of(number * 4, 4)) }
  expect rebuilder.parities.size == max_held

  for number in 0..100 { _ = rebuilder.add_packet(packet(number)) }
  rebuilder.forget_before(10 * max_held)
  _ = rebuilder.add_packet(packet(1))
  _ = rebuilder.add_parity(parity_of(0, 4))
  expect rebuilder.payloads.is_empty() and rebuilder.parities.is_empty()
}
