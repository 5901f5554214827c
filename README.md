# Several Weak Links Together

A field team has two cellular modems and a slow fixed line, and none is good enough alone. This program
uses them all at once to carry UDP packets, such as speech or video, between the team's device and a
partner at the office.

It sends each packet by the path that should deliver it soonest. A parity packet after every four can
rebuild one loss, and other lost packets are sent again. The other side gets the packets in order and
at most once, and is told of any that never came. It works the same way in both directions.

## Running it
`serve` is the relay, and runs somewhere that both sides can reach. `call` runs on the device and at the
office. Your own program sends plain UDP to `call`'s `--listen` address, and gets the other side's
packets at `--deliver`. So a packet makes two *hops*, one to the relay and one from it.

This example needs Linux and Python. It builds the program, starts all three on one machine, and gives
them time to print `paired`. It then sends a packet from the device, prints `hello` when that reaches the
office, and stops them.

```sh
stet build
export PAIR=north:$(od -An -N16 -tx1 /dev/urandom | tr -d ' ')

PAIRS=$PAIR tmp/main serve --listen 127.0.0.1:9000 &
relay=$!
tmp/main call partner --relay 127.0.0.1:9000 --path 127.0.0.1 \
  --listen 127.0.0.1:6000 --deliver 127.0.0.1:6001 &
partner=$!
tmp/main call device --relay 127.0.0.1:9000 --path 127.0.0.2 --path 127.0.0.3 --backup 127.0.0.4 \
  --listen 127.0.0.1:5000 --deliver 127.0.0.1:5001 &
device=$!
sleep 3

python3 -c '
import socket
s = socket.socket(type=socket.SOCK_DGRAM)
s.bind(("127.0.0.1", 6001))
s.settimeout(5)
s.sendto(b"hello", ("127.0.0.1", 5000))
print(s.recv(2000).decode())'

kill $relay $partner $device
wait $relay $partner $device
```

| Setting | What it's for |
|-|-|
| `PAIRS`, `PAIR` | The relay's pairs, as `NAME:SECRET,NAME:SECRET`, and a caller's own. A secret has at least 16 bytes. Traffic is signed with it, but **isn't encrypted**. |
| `--relay` | The relay's IP address and port. A name isn't accepted. |
| `--path` | The address of one modem or line. The device has to route by source address (`ip rule`). |
| `--backup` | A path that carries data only while all the others are down. There can be eight paths in all. |
| `--max-wait` | How long either command waits for a missing packet (500ms, from 10ms to 1m). |
| `--resend-for` | How long either command may go on sending a packet (2s, from 0s to 1m). With 0s it sends each at once or never, but still recovers what's sent to it. |
| `--twice` | Sends each new packet by two paths at once, between this `call` and the relay. |
| `--report-every` | How often `call` prints its report (10s, and at least 100ms). |

`call` prints `joined` when it reaches the relay, `paired` and `unpaired` as the other side comes and
goes, and a line such as `gap 36-37` for packets that are lost. It prints `break` when it's paired again
after the relay or the other `call` has restarted, since an unknown number may then be missing. Once it
has joined, it also reports on each path:

    path 0 up, round trip 158 ms, sending 1690 kbit/s with 3.0% lost, receiving 1000 kbit/s with 2.5% lost
    packets 1500, resent 12

A path's loss includes what was later recovered. The last line counts the packets that your program
has sent since `joined`, and the times that one was sent again.

## What's proved, and what's only tested
Stet proves these rules about what each end decides to send, and what it does with what arrives. A
*session* is one `call`'s connection to the relay, and a *copy* is a packet that's sent again.

- **Order.** On each hop, packets come out in order, byte for byte and at most once. Any that's passed
  over is declared as a gap, and no gap hides one that has arrived. While both sessions last, the relay
  passes each packet and gap on in its place, which changes no other pair's session.
- **The wait.** A missing packet is declared at the first check after `--max-wait`, counted from when
  something later shows that it was sent. That comes sooner only if the sender says that it's lost, over
  4,096 packets are waiting, or the session ends. It's only tested that the checks come every 10 ms, and
  that a stream's lost last packets are noticed.
- **Losses inside `call`.** During a session, a packet that's too large, or that the system says it
  dropped or won't deliver, becomes a gap. Spreading out a burst keeps each packet, once and in order,
  and the oldest is due within the times under "Bursts". The spacing is only tested.
- **Breaks.** There's one break each time a `call` is paired again and sees that either session has been
  replaced. That it sees this after every restart is only tested.
- **Parity.** Every packet joins a group that has a parity, though that isn't sent while packets are held
  back. If it arrives and just one of its group is missing and still wanted, that's rebuilt byte for
  byte. With more missing, it's kept while there's room. That a group has four is only tested.
- **Copies.** A copy is the original packet, from the same session, and is younger than `--resend-for`.
  A receiver's list of what it no longer wants has nothing that it does want, and is complete for the
  latest 4,096. A sender forgets what's on the latest list, and ignores older ones. It's only tested that
  the list is sent, that a lost packet does go again, and that few others do.
- **Holding back.** A new packet, gap or parity goes at once if a path may carry it, unless it's held
  back. That happens only while two paths are up, or the sender has noted that an earlier packet is
  waiting. Just when it happens, and that a held packet goes later, are only tested.
- **Choice of path.** Of the paths that may carry data, the one with the earliest expected arrival is
  chosen. After a session's first five seconds there's always one, if any is up. With `--twice`, a new
  packet that isn't held back also goes by the next earliest. It's only tested that nothing else goes
  twice, and that either sending is enough. **The estimates of delay, loss and speed are only tested too.**
- **Backups.** A backup is given data only while every other path is down, which means a second without a
  new answer, or no answer in a session's first five. Arriving data can stretch that second to five, but
  not to over a second after it stops. The relay counts only paths that it has heard from, and uses no
  backup for the first 2.5 s. When the second is stretched is only tested.
- **Strangers.** A datagram that fails the signature check changes nothing, and gets no reply. The check
  is only tested, and uses Stet's SHA-256, which no cryptographer has reviewed. `call` listens only to the
  relay's address. The relay passes packets on only to an address where the caller has answered a test
  message, and keeps to it while the path is up and has been heard from there within 150 ms. It's only
  tested that later sendings go there too, and that a path which is up has an address. Rule 6 in NOTES.md
  says whom this can't keep out.
- **Memory and work.** Once it has handed on what's due, a session holds at most 4,096 packets for order,
  4,096 to send again and 4,096 parities. A path remembers at most 65,536 unanswered datagrams, and as
  many test messages. The relay's regular checks look for no copies to send to a caller that's out of
  reach. Other bounds on memory, and that one pair doesn't slow another, are only tested.
- **Crashes.** No input makes this program's own code overflow or index out of range, short of counting
  to 2^64. A few stated assumptions are checked as it runs, and would stop it if they failed.

**The steps around those decisions are only tested.** They are joining, pairing, the bytes of each
datagram, the refusal of recordings and other pairs' secrets, applying your options, working the sockets
and printing each line. So is all the advice below. The tests run whole calls over simulated paths that
lose, repeat, reorder, fill up and go down, and run the built program on real sockets with up to 100
pairs. **Nothing has been tried on real modems.**

## Settings and limits
Most figures are from simulated paths. "The modems" have 1,500 kbit/s and 40 ms, and 1,000 kbit/s and 70 ms.
"Speech" is 50 packets of 172 bytes a second.

### Setting up
- `--deliver` has to suit `--listen`'s address family (IPv4 or IPv6), and each path the relay's. Otherwise
  every packet becomes a gap, or that path stays down with no warning.
- Give `--deliver` as an IP address, so that no packet waits for a lookup.
- Something has to read `call`'s output, or the call stalls and gap lines are dropped.
- `call` takes packets from anyone who can reach its `--listen`.
- If a path's address is missing, `call` logs that and goes on, and tries the path within two seconds of
  its appearing. A modem that comes back with a different address needs a restart.
- A quicker backup can take the backlog after an outage, since it's the first path to answer.
- Upgrade the relay and its callers together. One with another version of the protocol gets no answer.

### Choosing `--max-wait` and `--resend-for`
Each hop recovers its own losses, within the receiver's `--max-wait` and the sender's `--resend-for`.

Each try takes up to 200 ms plus the slowest path's round trip, so **set `--max-wait` to that times the
tries that you want**. A longer wait delays nothing unless a packet is missing. Also make it at least
twice the difference between the paths' delays, or nearly full paths can lose far more than the excess.

**Set `--resend-for` to the longest outage that you want to ride out, plus a round trip and 250 ms,** and
to no less than the far end's wait. A change to the backup counts as an outage of one second.

After an outage the backlog is sent at once, and what the paths have no room for is lost. One path can
catch up about what its queue holds, and several about a second of the slower modem at most. Allow 52
bytes for each packet's header.

| Paths | Backlog | Outage, with speech | With packets of 1,200 bytes |
|-|-|-|-|
| one of 2,000 kbit/s that queues a second | 240 KB | 20 s | 3 s |
| the modems, queuing a second or more | 95 KB | 8 s | 1.5 s |
| the modems, queuing 200 ms | 60 KB | 5 s | 1 s |

### When to use `--twice`
Use it for speech, or any thin stream that can't wait for a lost packet. With the modems each losing 3% in
bursts, it cut the packets that were lost or later than 120 ms from about 400 in 6,000 to 17, or 57 at worst.

- It costs about 75% more data on that hop, each way.
- Two paths then carry no more than one can, since the second is used however slow, lossy or full it is.
  So leave it off for video. **It spoils even speech if each path can't carry all of it, and may spend
  the backup.**
- It helps only if the second path is quick enough by itself. One that's over 40 ms slower than the
  first may not spare a copy.
- Set `--max-wait`, on that `call` and the relay, above the difference between the paths' delays. What
  comes after the wait is dropped, so otherwise a quick path that loses over half can do harm.

### A slow line beside the modems
Any packet that arrives begins the wait for earlier ones, so one path mustn't run far ahead of another.
Three rules see to that, and each has limits.

**A packet is held back while queues could bring it over half the wait ahead of an earlier one.** Later
ones wait behind it. An overload then loses about its excess, and a heavy one delays the call by up to
`--resend-for`. But nothing is held until about 200 ms into a session's first heavy traffic. A first
picture of 500 large packets in half a second loses about 10, or up to 100 with some lines, and one of 400
sent all at once loses about half. Later pictures lose about 5.

**A packet on a path with under two thirds of the best one's speed is sent again, if that gains over half
the wait.** So the modems take over a backlog that went to the line. Until traffic has once filled the
line, an outage of 1.5 s usually loses nothing, but can lose over half its packets. After that, it can
still lose ten at 50 a second. A line of 64 kbit/s or less can lose most of an outage that's under a second.

**A path that falls behind, delivering under half its estimated speed, is taken at what it delivers.** That
takes a second or two of overfilling it, and may lose a few packets. Until traffic shows otherwise, a path
is reported as 1,000 kbit/s, which for an unused line may be for good. A full path's reported speed can be
too high, as when a modem of 1,500 kbit/s read about 2,040. A path that queues under 60 ms can't be seen
to be full, so it's overrated, and can cost several percent of a stream that it can't carry.

### Bursts
Packets that waited behind a gap or through an outage are all ready at once. So after the first 17 or so,
**`call` hands them on 0.3 ms apart, or as much closer as it takes to hold none for over 300 ms. Once over
1,400 are waiting, it takes up to a second.** A steady stream of up to 3,300 a second is held only behind
a burst, and a faster one during its first two seconds.

That's enough for a program with Linux's usual receive buffer that spends 0.2 ms on each packet, if a
burst has up to 4,800. At the default settings, 1,000 packets a second make bursts of 4,600 at most. Beyond
6,600 packets in two seconds, each one that comes lets one go at once, so bursts aren't spread out. `call`
can't see what overflows your program's socket, so give that a larger buffer for such streams or longer
settings.

### What can still be lost
Each of these is declared as a gap, except that a restart prints `break`.
- A packet is lost if the wait ends, or it grows too old, before it gets through. A wait that began just
  before an outage runs on.
- What the paths have no room for is lost, since your program isn't slowed down.
- Only a sender's latest 4,096 packets can be sent again, so little is recovered at the top speed.
- A packet of over 1,280 bytes is logged and dropped, and so is one that the system won't deliver.
- So are packets that overflow `--listen`, which holds about 900 full ones, or fewer if `net.core.rmem_max`
  is under 1 MiB. They're declared only where the system counts them, as Linux does. The count is exact,
  but **that gap can be about 1,000 packets early, or 10 ms late**.
- A restart loses what was on its way, or kept to be sent again.

### Speed
On loopback, one call over eight paths carried 40,000 full packets a second with no loss. With `--twice`,
some runs lost nothing and others up to about 1%. A session that keeps all 4,096 packets takes about 6 MB
more. The relay uses one core, and 3,000 idle callers with one path each took a quarter of it.

## For programmers
NOTES.md has the rules, AGENTS.md says where things are, and PROTOCOL.md says how to write your own caller.
To run the checks, use `stet prove --thorough` and then `stet test --thorough --scripts`.
slow/vanished_devices.py is run by hand, and has 100 devices vanish and return beside a pair that mustn't notice.
