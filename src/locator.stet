// Where the relay sends on one path.
//
// A signature shows who wrote a frame, but anyone can send a copy from their own address. So the
// path's home is an address that has been shown to reach the caller: the relay sent a probe there
// alone, and the caller signed a receipt for it.
import ./meter { report_interval }
import ./tally { Serial }

const max_silence = report_interval * 3 / 2  // A report has been missed.
const max_probes = 1024

pub data Probe<Address> { serial: Serial, to: Address }

pub type Locator<Address: Plain + Equal> {
  pub readonly home: Address? = none,
  pub readonly heard_at: Duration = 0s,  // when a frame last came from home, even a repeat
  pub readonly probes: List<Probe<Address>> = [],
}
  claim @probes.size <= 1024

pub fn Locator.new<Address: Plain + Equal>() -> Locator<Address> { Locator {} }

// Whether the caller may be somewhere else.
pub fn Locator.is_in_doubt(self, is_up: Bool, now: Duration) -> Bool {
  claim result == (@home is none or not is_up or now - @heard_at > 150ms)

  @home is none or not is_up or now - @heard_at > max_silence
}

// Takes the sender of a signed frame.
pub fn Locator.hear(edit self, sender: Address, now: Duration) {
  claim @home == old @home and identical(@probes, old @probes)
  claim @heard_at == if @home == sender { now } else { old @heard_at }

  if @home == sender { @heard_at = now }
}

pub fn Locator.add_probe(edit self, probe: Probe<Address>) {
  claim @home == old @home and @probes.last() == probe
  claim every each in @probes { each == probe or (old @probes).has(each) }

  if @probes.size == max_probes { @probes.remove(0) }
  @probes.push(probe)
}

// Takes the serial in a signed receipt, and whether the path was up before that came.
pub fn Locator.confirm(edit self, serial: u64, is_up: Bool, now: Duration) {
  spec was_in_doubt = (old self).is_in_doubt(is_up, now)

  // A path that works stays where it is. Any other moves only to where that serial was sent.
  claim if was_in_doubt and any probe in old @probes { probe.serial == serial } {
    any probe in old @probes { probe.serial == serial and @home == probe.to }
  } else {
    @home == old @home
  }

  claim @probes.is_empty() or identical(@probes, old @probes)

  if @is_in_doubt(is_up, now) {
    probe = @probes.first_where(each => each.serial == serial) else return
    @home = probe.to
    @heard_at = now
  }

  // The matter is settled, so a recording of some receipt mustn't reopen it.
  @probes.clear()
}
