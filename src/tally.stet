// Counts what arrives on one path, so that the sender can be told.

// Each datagram on a path has the next serial number, from 1.
pub type Serial = u64 where it >= 1

// The totals wrap, since only the difference between two receipts is used.
pub data Receipt {
  newest: u64 = 0,            // the highest serial, or 0 before any has come
  arrived_at: Duration = 0s,  // when the newest arrived, by the receiver's clock
  datagrams: u32 = 0,
  bytes: u32 = 0,
}

pub type Tally {
  pub readonly receipt: Receipt = Receipt {},
  seen: u64 = 1,  // Bit n is set if the serial that's n before the newest has been counted.
}

pub fn Tally.new() -> Tally { Tally {} }

// Returns whether this is the newest datagram so far. A repeat isn't counted, since it would hide a
// loss, and nor is one that's too late to be told from a repeat.
pub fn Tally.add(edit self, serial: Serial, size: u16, now: Duration) -> Bool {
  is_newest = serial > @receipt.newest
  if is_newest {
    ahead = serial - @receipt.newest
    @seen = if ahead < 64 { @seen <<% ahead } else { 0 }
    @receipt.newest = serial
    @receipt.arrived_at = now
  }

  behind = @receipt.newest - serial
  if behind < 64 and (@seen >> behind) & 1 == 0 {
    @seen |= u64(1) << behind
    @receipt.datagrams +%= 1
    @receipt.bytes +%= u32(size)
  }

  is_newest
}

// Whether a datagram that has just been added may be new, and isn't plainly an old recording.
pub fn Tally.is_recent(self, serial: Serial, now: Duration) -> Bool {
  @receipt.newest.saturating_sub(serial) < 64 and now - @receipt.arrived_at < 1s
}
