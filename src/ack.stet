// What a receiver says of the packets that it no longer wants.
import ./stream { Count, Number }

// A sender keeps packets only from this many of its latest numbers. So marks for as many, ending at
// the latest that has arrived, tell it about every packet that it keeps.
pub const window = 4096

pub type Marks = List<Bool> where it.size <= window

// The packets below `count` are known to have been sent, and aren't awaited past the deadline.
pub data Wait { count: Count, deadline: Duration }

pub data Ack {
  next: Count,         // Each number below this has been released, as a packet or a gap.
  first: Count,        // the number that the first mark is for
  held: Marks,         // whether each number is waiting for its turn
  wait: Wait? = none,  // the one that ends last, if anything is awaited
}

// Whether this packet has arrived, been rebuilt or been declared.
pub fn Ack.covers(self, number: Number) -> Bool {
  number < @next or @held.get(number - @first) == true
}
