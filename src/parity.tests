import ./stream { max_payload_size }

expect Sum.of([[1, 2, 3], [4], []]) == Sum { size: 2, bytes: [5, 2, 3] }

test "any one packet is rebuilt, with its own size and its trailing zeros" {
  var group: List<Payload> = [[7, 0, 0], [], List.filled(max_payload_size, u8(255)), [0], [7, 0, 0]]
  sum = Sum.of(group)
  lost = group.remove(each(0..5))
  expect sum.rebuild(group) == lost
}

test "a sum that doesn't fit the other packets rebuilds nothing" {
  expect Sum { size: 9, bytes: [1] }.rebuild([]) is none
  expect Sum.of([[1], [2, 3]]).rebuild([[2, 4]]) is none
}
