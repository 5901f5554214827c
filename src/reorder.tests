import ./stream { Number, Packet, max_count }

fn packet(number: Number) -> Item { :packet(Packet { number, payload: [u8.wrap(number)] }) }

fn gap(first: Number, last: Number) -> Item { :gap(Gap { first, last }) }

fn Reorder.pop_all(edit self, now: Duration) -> List<Item> {
  var items = List<Item>()
  while @pop(now) is some(item) { items.push(item) }
  items
}

test "packets come out in order, and once each" {
  var reorder = Reorder(500ms)
  for number in [2, 1, 2] { reorder.offer(packet(number), 0s) }
  expect reorder.pop_all(499ms) == []
  reorder.offer(packet(0), 499ms)
  expect reorder.pop_all(499ms) == [packet(0), packet(1), packet(2)]
  reorder.offer(packet(1), 499ms)
  expect reorder.pop_all(1h) == []
}

test "each gap's wait begins when it's first noticed, and a late packet is dropped" {
  var reorder = Reorder(500ms)
  reorder.offer(packet(2), 0s)
  reorder.offer(packet(4), 100ms)
  expect reorder.pop_all(500ms) == [gap(0, 1), packet(2)]
  reorder.offer(packet(1), 550ms)
  expect reorder.pop_all(599ms) == []
  expect reorder.pop_all(600ms) == [gap(3, 3), packet(4)]
}

test "a loss at the end is declared once the sender's count shows it" {
  var reorder = Reorder(500ms)
  reorder.offer(packet(0), 0s)
  reorder.expect_count(3, 1s)
  reorder.expect_count(3, 1.2s)
  expect reorder.pop_all(1.5s) == [packet(0), gap(1, 2)]
}

test "a gap that the sender declares needs no wait, and hides no packet" {
  var reorder = Reorder(500ms)
  reorder.offer(packet(2), 0s)
  reorder.offer(gap(0, 3), 0s)
  expect reorder.pop_all(0s) == [gap(0, 1), packet(2)]
  expect reorder.pop_all(500ms) == [gap(3, 3)]
}

test "the largest jump is one gap" {
  var reorder = Reorder(500ms)
  reorder.offer(packet(max_count - 1), 0s)
  expect reorder.pop_all(500ms) == [gap(0, max_count - 2), packet(max_count - 1)]
}

test "a full buffer gives up early, and loses nothing that it holds" {
  var reorder = Reorder(500ms)
  for number in 1..=max_held { reorder.offer(packet(number), 0s) }
  expect reorder.pop_all(0s) == []
  reorder.offer(packet(max_held + 1), 0s)
  expect reorder.pop_all(0s) == [gap(0, 0)] + List.filled_by(max_held + 1, i => packet(i + 1))
}

test "an acknowledgment reaches the latest packets, however far ahead they are" {
  var reorder = Reorder(500ms)
  newest = each(4097, 1_000_000, max_count - 1)
  for number in [1, newest - 4095, newest] { reorder.offer(packet(number), 0s) }
  ack = reorder.ack()
  for behind in 0..4096 { expect ack.covers(newest - behind) == (behind is 0 | 4095) }
}

type Few = Int where 0 <= it < 12
type Step = arrive(Few) | announce(Few) | pass(Few)

// The model follows each number by itself: when it arrived, and when it was first known of.
test "matches a plain model" (steps: List<Step>) {
  var reorder = Reorder(10ms), now = 0s, next = 0
  var arrived = Set<Int>(), known_since = Map<Int, Duration>()
  for step in steps {
    match step {
      :arrive(number) => {
        reorder.offer(packet(number), now)
        _ = arrived.add(number)
        for each in 0..=number { _ = known_since.get_or_insert(each, now) }
      }
      :announce(count) => {
        reorder.expect_count(count, now)
        for each in 0..count { _ = known_since.get_or_insert(each, now) }
      }
      :pass(ms) => now += ms * 1ms
    }

    var expected = List<Item>(), released = List<Item>()
    while known_since.get(next) is some(since) and (arrived.has(next) or now >= since + 10ms) {
      expected.push(if arrived.has(next) { packet(next) } else { gap(next, next) })
      next += 1
    }

    for item in reorder.pop_all(now) {
      for each in item.first()..=item.last() {
        released.push(if item is :gap(_) { gap(each, each) } else { item })
      }
    }

    expect released == expected
    ack = reorder.ack()
    for number in 0..12 {
      expect ack.covers(number) == (number < next or arrived.has(number))
    }
  }
}
