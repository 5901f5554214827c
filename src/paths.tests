import ./tally { Receipt }

// A path whose only receipt came at 1s.
fn measured(id: PathId, delay: Duration, is_backup: Bool = false) -> Route {
  var route = Route { label: Label { id, is_backup } }
  newest = route.meter.send(90, 0s)
  route.meter.confirm(Receipt { newest, arrived_at: delay }, delay, 1s)
  route
}

fn unanswered(id: PathId) -> Route { Route { label: Label { id } } }

const long_ago: Start = Start { at: -1h, knows_every_path: false }

expect choose([], long_ago, 1000, 1s) is none
expect choose([unanswered(0)], long_ago, 1000, 1s) is none
expect choose([measured(0, 30ms), measured(1, 20ms), unanswered(2)], long_ago, 1000, 1s) == 1
expect choose([measured(0, 20ms), measured(1, 20ms)], long_ago, 1000, 1s) == 0
expect choose([measured(0, 20ms)], long_ago, 1000, 2s) is none

expect choose([measured(0, 1ms, is_backup: true), measured(1, 900ms)], long_ago, 1000, 1s) == 1

expect choose([unanswered(0), measured(1, 9ms, true), measured(2, 5ms, true)], long_ago, 1000, 1s)
  == 2

test "the second path is the next soonest that's up" {
  routes = [measured(4, 200ms), measured(2, 20ms), unanswered(1), measured(0, 40ms)]
  expect choose(routes, long_ago, 1000, 1s, taken: 2) == 3
  expect choose(routes[..3], long_ago, 1000, 1s, taken: 2) == 0
  expect choose(routes[1..3], long_ago, 1000, 1s, taken: 2) is none
  expect choose([measured(0, 20ms), measured(1, 20ms)], long_ago, 1000, 1s, taken: 0) == 1
}

test "a backup is the second path only beside another backup" {
  (near, far) = (measured(1, 5ms, is_backup: true), measured(2, 9ms, is_backup: true))
  expect choose([measured(0, 900ms), near, far], long_ago, 1000, 1s, taken: 0) is none
  expect choose([unanswered(0), near, far], long_ago, 1000, 1s, taken: 1) == 2
}

test "a backup waits five seconds for a path that has never answered" {
  routes = [unanswered(0), measured(1, 5ms, is_backup: true)]
  knows_every_path = each(true, false)
  expect choose(routes, Start { at: 1s - 4999ms, knows_every_path }, 1000, 1s) is none
  expect choose(routes, Start { at: 1s - 5s, knows_every_path }, 1000, 1s) == 1
}

test "at the relay, a backup also waits for paths that haven't been heard of" {
  routes = [measured(1, 5ms, is_backup: true)]
  expect choose(routes, Start { at: 1s, knows_every_path: true }, 1000, 1s) == 0
  expect choose(routes, Start { at: 1s - 2499ms, knows_every_path: false }, 1000, 1s) is none
  expect choose(routes, Start { at: 1s - 2.5s, knows_every_path: false }, 1000, 1s) == 0
}

test "a burst spills onto a slower path once the queue makes up the difference" {
  var routes = [measured(0, 20ms), measured(1, 40ms)], chosen = List<Int>()
  for _ in 0..7 {
    at = choose(routes, long_ago, 1000, 1s) else panic("both are up")
    _ = routes[at].meter.send(1000, 1s)  // This takes 8 ms.
    chosen.push(at)
  }

  expect chosen == [0, 0, 0, 1, 0, 1, 0]
}
