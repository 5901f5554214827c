// Chooses the path for each packet.
import ./meter { Meter }
import ./tally { Tally }

pub const max_paths = 8

pub type PathId = u8 where it < max_paths

// The caller numbers its paths, and marks the backups.
pub data Label { id: PathId, is_backup: Bool = false }

pub data Route { label: Label, meter: Meter = Meter(), tally: Tally = Tally() }

pub spec fn may_carry_data(routes: [Route], route: Route, now: Duration) -> Bool {
  route.meter.is_up(now)
    and if route.label.is_backup {
      every other in routes { other.label.is_backup or not other.meter.is_up(now) }
    }
}

// Returns the position of the path for a datagram of this size.
pub fn choose(routes: [Route], size: u16, now: Duration) -> Int? {
  claim (result is none) == every route in routes { not route.meter.is_up(now) }
  claim if result is some(at) {
    0 <= at < routes.size and may_carry_data(routes, routes[at], now)
  }

  claim if result is some(at) {
    every other in routes {
      if may_carry_data(routes, other, now) {
        routes[at].meter.expected_arrival(size, now) <= other.meter.expected_arrival(size, now)
      }
    }
  }

  best = try routes.find_min_by(route => rank(route, size, now))
  if routes[best].meter.is_up(now) { best } else { none }
}

fn rank(route: Route, size: u16, now: Duration) -> (Bool, Bool, Duration) {
  (not route.meter.is_up(now), route.label.is_backup, route.meter.expected_arrival(size, now))
}
