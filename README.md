# Several Weak Links Together

A UDP relay for a field device whose links are each too weak to use alone. The device calls the
relay over all of them, and is paired with a partner at the office. Each path's delay, loss and
speed are measured, each packet goes by the path that should deliver it soonest, and a parity packet
after every four can rebuild one loss. The other side gets the packets in order and at most once,
and is told of any gap after a bounded wait. It works the same way in both directions.

The program has two commands. `serve` is the relay. `call` runs on the device and at the office, and
carries the packets of any program that speaks plain UDP. To write a caller of your own, see
PROTOCOL.md.

## Running it
Build it with `stet build`, which writes tmp/main. This runs all three on one Linux machine:

    export PAIR=north:$(od -An -N16 -tx1 /dev/urandom | tr -d ' ')
    PAIRS=$PAIR tmp/main serve --listen 127.0.0.1:9000 &
    tmp/main call partner --relay 127.0.0.1:9000 --path 127.0.0.1 \
      --listen 127.0.0.1:6000 --deliver 127.0.0.1:6001 &
    tmp/main call device --relay 127.0.0.1:9000 --path 127.0.0.2 --path 127.0.0.3 --backup 127.0.0.4 \
      --listen 127.0.0.1:5000 --deliver 127.0.0.1:5001 &

Once both have printed `paired`, what's sent to port 5000 comes out at 6001, and what's sent to 6000
comes out at 5001:

    python3 -c 'from socket import *; s = socket(type=SOCK_DGRAM); s.bind(("127.0.0.1", 6001))
    s.sendto(b"hello", ("127.0.0.1", 5000)); print(s.recv(2000))'

- PAIRS lists the relay's pairs, as `NAME:SECRET,NAME:SECRET`, and PAIR is a caller's own. A secret
  has at least 16 bytes. Datagrams are signed with it, but **they aren't encrypted**.
- Each `--path` or `--backup` is the address of one modem or line, and there can be eight. The device
  has to route by source address (`ip rule`), and `call` needs a restart if one of them changes.
  Give `--relay` and `--deliver` as IP addresses too, so that no packet waits for a name lookup.
- `call` takes the relay's datagrams only from the `--relay` address, so a relay with several should
  `--listen` on that one. If `--relay` is a name this check is off, and a stranger who can see the
  device's traffic and send to it could take over a path.
- A packet has up to 1,280 bytes. `call` takes them from anyone who can reach its `--listen`.
- `--max-wait`, on either command, is how long it waits for a missing packet (500ms).

`call` prints `joined`, `paired` and `unpaired` as those happen, and a line such as `gap 36-37` for
packets that are lost. Every ten seconds (`--report-every`) it prints a report for each path:

    path 0 up, round trip 158 ms, sending 1690 kbit/s with 3.0% lost, receiving 1000 kbit/s with 2.5% lost

## What's proved
- **Order.** The receiving end of a session releases each packet number at most once and in order,
  and passes over none without declaring a gap.
- **The wait.** Its buffer releases the packets that it was given, unchanged. It never extends a wait
  or holds anything for one that's over, and gives up early only when it's full or the sender says to.
- **Parity.** From a group's parity and all its other packets, the missing one is rebuilt byte for
  byte, with its size. Forming the groups, and finding one's packets, are only tested.
- **Paths.** A backup is given packets, gaps or parity only while every path that isn't a backup is
  down. Of the paths allowed, the one with the earliest expected arrival is chosen, and there's always
  one if any is up. Deciding what's up, and the estimates, are only tested.
- **Forgery.** A frame that fails the signature check changes nothing in a session. The check itself
  is only tested, and uses Stet's SHA-256, which no cryptographer has reviewed.
- **Crashes.** No input makes this program's own code overflow or index out of range, short of
  counting to 2^64. A few stated assumptions, such as that each path has an address, are checked as
  it runs, and would stop it if they failed.

## What's only tested
- The wire format, joining, pairing, passing packets from one session to the other, the 10 ms timer
  that ends waits, the bounds on memory, and the refusal of recordings and of other pairs' secrets.
- Whole calls, on simulated paths that are slow, and that lose, repeat, reorder and go down.
- The built program on real sockets: three weak paths and a backup, 100 pairs at once, a full buffer
  and a flood of junk. It hasn't been tried on real modems.

Measured by hand on loopback, one call over eight paths carried 40,000 full packets a second with no
loss. The relay uses one core, and 3,000 idle callers with one path each took a quarter of it.
