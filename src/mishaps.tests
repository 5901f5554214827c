// Things that can befall the first pair's call, for tests to draw at random.
import ./world { World, new_caller, new_relay }

pub type Tenths = Int where 0 <= it <= 15

pub type Mishap =
  | cut_up(Bool)
  | cut_down(Bool)
  | lag(Bool)
  | mend
  | new_address
  | device_restarts
  | relay_restarts

pub type Mishaps = List<(Mishap, Tenths)> where it.size <= 5

// After the mishap, the partner sends a packet in each of these tenths of a second.
pub fn suffer(edit world: World, mishap: Mishap, tenths: Tenths) {
  match mishap {
    :cut_up(is_second) => world.phones[0].lanes.up[if is_second { 1 } else { 0 }].set_cut(true)
    :cut_down(is_second) => world.phones[0].lanes.down[if is_second { 1 } else { 0 }].set_cut(true)
    :lag(is_second) =>
      world.phones[0].lanes.up[if is_second { 1 } else { 0 }].line.quality.delay = 120ms
    :mend => world.phones[0].lanes.set_all_cut(false)
    :new_address => world.phones[0].port += 1
    :device_restarts => world.phones[0].caller = new_caller(0)
    :relay_restarts => world.relay = new_relay()
  }

  for _ in 0..tenths {
    world.say(1, "meanwhile")
    world.run(100ms)
  }
}
