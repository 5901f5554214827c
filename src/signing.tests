import codec

test "a tag is the first half of the HMAC-SHA-256, as in RFC 4231's first case" {
  signed = Key(List.filled(20, u8(0x0b))).sign(copy "Hi There".bytes)
  expect codec.hex(signed[8..]) == "b0344c61d8db38535ca8afceaf0bf12b"
}

test "a change to any bit is noticed, and so is another key" {
  key = Key(copy "0123456789abcdef".bytes)
  var signed = key.sign(copy "hi".bytes)
  expect key.has_signed(signed)
  expect not key.has_signed(signed[each(1..=signed.size)..])
  expect not Key(copy "0123456789abcdeg".bytes).has_signed(signed)

  signed[each(0..signed.size)] ^= each(u8(1), 128)
  expect not key.has_signed(signed)
}
