// Where the relay sends on one path.
//
// A signature shows who wrote a frame, but anyone can send a copy from their own address. So the
// path's home is an address that has been shown to reach the caller: the relay sent a probe there
// alone, and the caller signed a receipt for it.
import sorted { SortedMap }
import ./meter { max_in_flight, report_interval }
import ./tally { Serial }

const max_silence = report_interval * 3 / 2  // A report has been missed.

// A probe is kept for as long as an answer to it would bring its path up. So a path that's up has a
// home.
const max_probes = max_in_flight

pub type Locator<Address: Plain + Equal> {
  pub readonly home: Address? = none,
  pub readonly heard_at: Duration = 0s,  // when a frame last came from home, even a repeat
  pub readonly probes: SortedMap<u64, Address> = SortedMap(),  // where each serial went
}
  claim @probes.is_valid() and @probes.size <= 65_536

pub fn Locator.new<Address: Plain + Equal>() -> Locator<Address> { Locator {} }

// Whether the caller may be somewhere else.
pub fn Locator.is_in_doubt(self, is_up: Bool, now: Duration) -> Bool {
  claim result == (@home is none or not is_up or now - @heard_at > 150ms)

  @home is none or not is_up or now - @heard_at > max_silence
}

// Takes the sender of a signed frame.
pub fn Locator.hear(edit self, sender: Address, now: Duration) {
  claim @home == old @home and identical(@probes, old @probes)
  claim @heard_at == if @home == sender { now } else { old @heard_at }

  if @home == sender { @heard_at = now }
}

pub fn Locator.add_probe(edit self, serial: Serial, to: Address) {
  claim @home == old @home and @probes.value_of(serial) == to
  claim every other: u64 {
    if other != serial {
      @probes.value_of(other) == (old @probes).value_of(other)
        or old @probes.size == 65_536 and @probes.value_of(other) is none
    }
  }

  if @probes.size == max_probes { _ = @probes.pop_first() }
  _ = @probes.put(serial, to)
}

// Takes the serial in a signed receipt, and whether the path was up before that came.
pub fn Locator.confirm(edit self, serial: u64, is_up: Bool, now: Duration) {
  spec was_in_doubt = (old self).is_in_doubt(is_up, now)

  // A path that works stays where it is. Any other moves only to where that serial was sent.
  claim if was_in_doubt and (old @probes).value_of(serial) is some(to) {
    @home == to
  } else {
    @home == old @home
  }

  claim @probes.is_empty() or identical(@probes, old @probes)

  if @is_in_doubt(is_up, now) {
    @home = @probes.get(serial) else return
    @heard_at = now
  }

  // The matter is settled, so a recording of some receipt mustn't reopen it.
  @probes.clear()
}
