// A simulated one-way line, with a speed, a queue, a delay and losses.
import random

pub data Quality {
  delay: Duration = 20ms,
  speed: Int = 1_000_000,
  loss: F64 = 0.0,
  burst: F64? = none,  // how many are lost in a row, on average
  jitter_ms: Int = 0,  // Jitter also reorders datagrams.
  repeats: F64 = 0.0,
  max_queue: Duration = 1s,
}

fn Quality.chance_of_loss(self, was_last_lost: Bool) -> F64 {
  burst = @burst else return @loss
  if was_last_lost { 1.0 - 1.0 / burst } else { @loss / burst / (1.0 - @loss) }
}

pub type Line<T> {
  pub quality: Quality,
  rng: random.Rng,
  busy_until: Duration = 0s,
  is_losing: Bool = false,
  on_the_way: List<(Duration, T)> = [],
}

pub fn new<T>(quality: Quality, seed: Int = 0) -> Line<T> {
  Line { quality, rng: random.new(seed) }
}

pub fn Line.send<T: Copy + Owned>(edit self, item: T, size: Int, now: Duration) {
  if @busy_until - now > @quality.max_queue { return }
  @busy_until = max(@busy_until, now) + 1s * size / @quality.speed
  @is_losing = @rng.chance(@quality.chance_of_loss(@is_losing))
  if @is_losing { return }
  for _ in 0..(if @rng.chance(@quality.repeats) { 2 } else { 1 }) {
    arrival = @busy_until + @quality.delay + @rng.below(@quality.jitter_ms + 1) * 1ms
    @on_the_way.insert(@on_the_way.partition_point(each => each.0 <= arrival), (arrival, item))
  }
}

pub fn Line.receive<T>(edit self, now: Duration) -> T? {
  if (try @on_the_way.first()).0 > now { return none }
  (_, item) = @on_the_way.remove(0)
  item
}

pub fn Line.queue<T>(self, now: Duration) -> Duration { max(@busy_until - now, 0s) }

// The field team's two modems, which are like `modem` apart from their delays and speeds.
pub fn modems(modem: Quality = Quality {}) -> List<Quality> {
  [
    Quality { ..modem, delay: 40ms, speed: 1_500_000 / 8 },
    Quality { ..modem, delay: 70ms, speed: 1_000_000 / 8 },
  ]
}

// The team's fixed line, as a list that can be added to the modems.
pub fn line_of(kbits: Int, max_queue: Duration = 1s) -> List<Quality> {
  [Quality { delay: 15ms, speed: kbits * 1000 / 8, max_queue }]
}
