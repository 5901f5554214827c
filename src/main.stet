// A UDP relay that spreads each caller's traffic over several unreliable paths, and a caller for
// it.
must only panic explicitly

import cli
import io
import net
import serving
import settings
import tasks
import ./call { Sockets }
import ./caller { Caller }
import ./modem { Modem }
import ./pairs { Side }
import ./paths { Label, PathId }
import ./relay { Relay }
import ./serve

type MaxWait = Duration where 10ms <= it <= 1m, "has to be from 10ms to 1m"
type ResendFor = Duration where 0s <= it <= 1m, "has to be from 0s to 1m"
type Interval = Duration where it >= 100ms, "has to be at least 100ms"

// Carries UDP packets between a device and its partner, over several unreliable paths.
type Command =
  | serve(ServeOptions)  // run the relay, for the pairs in PAIRS (NAME:SECRET,NAME:SECRET)
  | call(CallOptions)    // join the relay as one side of the pair in PAIR (NAME:SECRET)

Command is cli.Cli

data ServeOptions {
  listen: net.Address,         // where callers reach the relay
  max_wait: MaxWait = 500ms,   // how long to wait for a missing packet
  resend_for: ResendFor = 2s,  // how long a lost packet may still be sent
}

data CallOptions {
  side: Side,
  relay: settings.Peer,          // the relay's IP address and port
  path: List<net.Host>,          // a path's own IP address on this machine
  backup: List<net.Host>,        // the same, for a path that's only used while the others are down
  listen: net.Address,           // where your program sends its packets
  deliver: settings.Peer,        // where your program gets the other side's
  max_wait: MaxWait = 500ms,     // how long to wait for a missing packet
  resend_for: ResendFor = 2s,    // how long a lost packet may still be sent
  twice: Bool,                   // send each packet by two paths at once, to the relay and back
  report_every: Interval = 10s,  // how often to print each path's report
} where 1 <= path.size + backup.size <= paths.max_paths, "give from 1 to 8 paths"

CallOptions is cli.Cli { side as "SIDE" }

// The exit code is 2 for a bad option or setting, and 1 if a socket fails.
fn main() -> u8 {
  command = cli.read<Command>("weaklinks") catch e { return cli.report(e) }
  _serving = serving.begin()
  match command {
    :serve(options) => run_relay(options)
    :call(options) => run_caller(options)
  }
}

fn run_relay(options: ServeOptions) -> u8 {
  listed = settings.secret("PAIRS") else return io.report(2, "PAIRS isn't set")
  allowed = pairs.parse_list(listed.expose()) catch e { return io.report(2, "PAIRS: {e.message}") }
  var relay = Relay<net.Peer>(allowed, options.max_wait, options.resend_for)
  socket = net.listen_udp(options.listen.host, options.listen.port)
  Console.line("listening on {options.listen}")
  until_stopped(() => serve.run(socket, edit relay))
}

fn run_caller(options: CallOptions) -> u8 {
  relay_endpoint = call.endpoint_of(options.relay)
    else return io.report(2, "--relay has to be an IP address, and not a name")
  given = settings.secret("PAIR") else return io.report(2, "PAIR isn't set")
  pair = pairs.parse(given.expose()) catch e { return io.report(2, "PAIR: {e.message}") }

  var modems = List<Modem>()
  for host in options.path { modems.push(Modem(host)) }
  for host in options.backup { modems.push(Modem(host)) }
  labels = List.filled_by(modems.size, at => Label {
    id: PathId.of(at) else panic("the options allow no more paths"),
    is_backup: at >= options.path.size,
  })

  sockets = Sockets {
    relay: options.relay,
    relay_endpoint,
    local: net.listen_udp(options.listen.host, options.listen.port),
    deliver: options.deliver,
  }

  Console.line("listening on {options.listen}")
  var caller =
    Caller(pair, options.side, labels, options.max_wait, options.resend_for, options.twice)
  until_stopped(() => call.run(sockets, edit modems, edit caller, options.report_every))
}

// `work` returns only when it's canceled, or if a socket fails.
fn until_stopped(work: fn()) -> u8 {
  was_told_to_stop = tasks.cancel_when(
    () => {
      work()
      tasks.is_canceled()
    },
    () => { _ = Signal.wait_for_term() },
  )
  if was_told_to_stop { 0 } else { io.report(1, "a socket failed") }
}
