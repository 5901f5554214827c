// Whether a kept packet should be sent, usually as a copy. The meters only supply the estimates.
part of link

// A packet is lost if it's this late, and a later frame has overtaken it or its path has been down.
// Less may be only jitter.
const reorder_allowance = 40ms

// One that's this late, with none after it, may be on a path that has died. The path won't be down
// until long after the far end has stopped waiting.
const late_allowance = 140ms

// What seems to have become of a packet that the far end still wants.
type Outlook =
  | on_its_way
  | too_slow  // It isn't expected until the far end has stopped waiting.
  | stuck     // It's so far back in a slow path's queue that later ones would get it declared.
  | late      // It should have come, but nothing shows that it's lost.
  | lost      // One that hasn't been sent yet counts as this too.

fn Link.is_due(self, kept: Kept, now: Duration) -> Bool {
  claim if result { now - kept.numbered_at < @outbox.resend_for }

  outlook = @outlook(kept, now)
  if outlook is :on_its_way or @outbox.is_too_old(kept, now) { return false }
  best = @best_route(wire.packet_size(kept.packet), now) else return false

  // On the same path, a copy of one that may yet come would queue behind it or be lost with it.
  if outlook is not :lost and kept.last_sending?.path == best.label.id { return false }
  if outlook is :too_slow and best.meter.is_full_or_lossy(now) { return false }
  if kept.deadline is some(deadline) and best.meter.would_miss(deadline, now) { return false }
  not best.meter.has_seconds_of_queue()
}

fn Link.outlook(self, kept: Kept, now: Duration) -> Outlook {
  last = kept.last_sending else return :lost
  meter = (@route(last.path) else panic("no path is ever removed")).meter

  // The packet hadn't arrived when the latest ack was written, by the far end's clock.
  missing_at = @outbox.acked_at else return :on_its_way
  if not meter.is_up(now) { return :lost }

  var is_too_slow = false
  if meter.passed_at(last.trip) is some(passed_at) {
    if missing_at > passed_at + reorder_allowance { return :lost }
  } else {
    expected_at = meter.cautious_forecast(last.trip)
    if missing_at > expected_at + late_allowance { return :late }
    is_too_slow = kept.deadline is some(deadline) and expected_at > likely_end(deadline)
  }

  // Most packets arrive too soon for any path to be far ahead, which spares them a choice of path.
  size = wire.packet_size(kept.packet)
  is_stuck = meter.revised_arrival(last.trip.serial) is some(arrival)
    and arrival > missing_at + @max_lead()
    and @best_route(size, now) is some(best)
    and meter.is_much_slower_than(best.meter)
    and arrival > best.meter.expected_arrival(size, now) + @max_lead()
  if is_stuck { :stuck } else if is_too_slow { :too_slow } else { :on_its_way }
}
