// One sender's packets, and what became of each. Whatever is heard is checked against what was
// sent.
import ./stream { Item, Payload }

pub type Transcript {
  min_size: Int,
  max_size: Int,
  pub readonly sent_at: List<Duration> = [],
  pub readonly delays: List<Duration?> = [],  // how long each took, or none for a gap
}

// The packets take these sizes and those between in turn.
pub fn Transcript.new(min_size: Int, max_size: Int) -> Transcript {
  Transcript { min_size, max_size }
}

fn Transcript.payload(self, number: Int) -> Payload {
  size = @min_size + number % (@max_size - @min_size + 1)
  var bytes = List.filled_by(size - 4, at => u8.wrap(number + at))
  bytes.put_be32(u32(number))
  bytes
}

// Returns the next packet to send.
pub fn Transcript.say(edit self, now: Duration) -> Payload {
  @sent_at.push(now)
  @payload(@sent_at.size - 1)
}

pub fn Transcript.hear(edit self, item: Item, now: Duration) {
  expect item.first() == @delays.size and item.last() < @sent_at.size
  match item {
    :packet(packet) => {
      expect packet.payload == @payload(packet.number)
      @delays.push(now - @sent_at[packet.number])
    }
    :gap(gap) => @delays.grow_to(gap.last + 1, none)
  }
}

// The numbers that were declared lost. All the others have to have been heard.
pub fn Transcript.lost(self) -> List<Int> {
  expect @delays.size == @sent_at.size
  List.filled_by(@delays.size, number => number).filter(number => @delays[number] is none)
}
