// Chooses the path for each packet.
import ./meter { Meter, max_round_trip }
import ./tally { Tally }

pub const max_paths = 8

pub type PathId = u8 where it < max_paths

// The caller numbers its paths, and marks the backups.
pub data Label { id: PathId, is_backup: Bool = false }

pub data Route {
  label: Label,
  meter: Meter = Meter(),
  tally: Tally = Tally(),
  last_packet: u64 = 0,        // the serial of the latest packet for which this was the best path
  is_just_back: Bool = false,  // A report has ended its silence, and hasn't been answered yet.
}

// How a session began. For a while after that, a path that hasn't answered may only be slow.
pub data Start {
  at: Duration,
  knows_every_path: Bool,  // The relay doesn't, since it learns of a path from its first frame.
}

// These three are the backup rule. They share no function or constant with the code. `held_up` is
// the time in which the path brought data and no reports, and is four seconds at most.
pub spec fn is_working(route: Route, now: Duration) -> Bool {
  route.meter.confirmed_at is some(time) and now - time - route.meter.held_up < 1s
}

spec fn is_down(route: Route, start: Start, now: Duration) -> Bool {
  match route.meter.confirmed_at {
    some(time) => now - time - route.meter.held_up >= 1s
    none => now - start.at >= 5s
  }
}

pub spec fn may_carry_data(routes: [Route], route: Route, start: Start, now: Duration) -> Bool {
  is_working(route, now)
    and if route.label.is_backup {
      (start.knows_every_path or now - start.at >= 2.5s)
        and every other in routes { other.label.is_backup or is_down(other, start, now) }
    }
}

pub spec fn two_are_working(routes: [Route], now: Duration) -> Bool {
  any one in routes {
    is_working(one, now)
      and any other in routes { other.label.id != one.label.id and is_working(other, now) }
  }
}

pub spec fn two_may_carry_data(routes: [Route], start: Start, now: Duration) -> Bool {
  any one in routes {
    may_carry_data(routes, one, start, now) and any other in routes {
      other.label.id != one.label.id and may_carry_data(routes, other, start, now)
    }
  }
}

// Returns the position of the path for a datagram of this size. `taken` is a path that already has
// it, which isn't chosen again but still keeps the backups idle.
pub fn choose(
  routes: [Route],
  start: Start,
  size: u16,
  now: Duration,
  taken: PathId? = none,
) -> Int? {
  claim if result is none {
    every route in routes {
      route.label.id == taken or not may_carry_data(routes, route, start, now)
    }
  }

  claim if result is some(at) {
    0 <= at < routes.size
      and routes[at].label.id != taken
      and may_carry_data(routes, routes[at], start, now)
  }

  claim if result is some(at) {
    every other in routes {
      if other.label.id != taken and may_carry_data(routes, other, start, now) {
        routes[at].meter.expected_arrival(size, now) <= other.meter.expected_arrival(size, now)
      }
    }
  }

  // Waiting for a path that never answers holds up a call for five seconds at most.
  claim if now - start.at >= 5s and taken is none and result is none {
    every route in routes { not is_working(route, now) }
  }

  best = try routes.find_min_by(route => rank(route, size, now, taken))
  if not is_available(routes[best], now, taken) { return none }
  if routes[best].label.is_backup and has_main_path(routes, start, now) { none } else { best }
}

fn rank(route: Route, size: u16, now: Duration, taken: PathId?) -> (Bool, Bool, Duration) {
  arrival = route.meter.expected_arrival(size, now)
  (not is_available(route, now, taken), route.label.is_backup, arrival)
}

fn is_available(route: Route, now: Duration, taken: PathId?) -> Bool {
  route.label.id != taken and route.meter.is_up(now)
}

// Whether a path that isn't a backup is up, or may be about to give its first answer.
fn has_main_path(routes: [Route], start: Start, now: Duration) -> Bool {
  if routes.any(route => not route.label.is_backup and route.meter.is_up(now)) { return true }
  age = now - start.at
  if not start.knows_every_path and age < max_round_trip / 2 { return true }
  age < max_round_trip
    and routes.any(route => not route.label.is_backup and route.meter.confirmed_at is none)
}

// Whether queues could bring a frame that's sent now by `best` more than `lead` ahead of a packet
// that's on another path.
pub fn could_overtake(routes: [Route], best: Route, lead: Duration, now: Duration) -> Bool {
  claim if result {
    any route in routes { route.label.id != best.label.id and is_working(route, now) }
  }

  // Until some path has been full, the queues are only guesses, and fast paths have none at all.
  if not routes.any(route => route.meter.was_ever_full()) { return false }
  for route in routes {
    // What's on a path that's down or much slower isn't waited for, since it's sent again.
    if route.label.id == best.label.id or not route.meter.is_up(now) { continue }
    if route.meter.is_much_slower_than(best.meter) { continue }
    arrival = route.meter.revised_arrival(route.last_packet) else continue

    // To wait out a path's own delay would leave it idle.
    earliest = arrival - route.meter.delay_beyond(best.meter) - lead
    if best.meter.could_arrive_before(earliest, now) { return true }
  }

  false
}
