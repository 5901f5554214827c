test "each datagram is counted once, in any order" {
  var tally = Tally()
  expect tally.add(2, 100, 1s)
  expect not tally.add(2, 100, 2s)
  expect not tally.add(1, 10, 3s)
  expect not tally.add(1, 10, 4s)
  expect tally.receipt == Receipt { newest: 2, arrived_at: 1s, datagrams: 2, bytes: 110 }
}

test "a datagram that's 64 behind counts as lost" {
  var tally = Tally()
  for serial in [u64(100), 36, 37] { _ = tally.add(serial, 1, 0s) }
  expect tally.receipt.datagrams == 2
}
