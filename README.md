# Several Weak Links Together

A UDP relay for a field device whose links are each too weak to use alone. The device calls the
relay over all of them, and is paired with a partner at the office. Each path's delay, loss and
speed are measured, each packet goes by the path that should deliver it soonest, and a parity packet
after every four can rebuild one loss. Other lost packets are sent again. The other side gets the
packets in order and at most once, and is told of any gap after a bounded wait. It works the same way
in both directions.

The program has two commands. `serve` is the relay. `call` runs on the device and at the office, and
carries the packets of any program that speaks plain UDP. To write a caller of your own, see
PROTOCOL.md.

## Running it
Build it with `stet build`, which writes tmp/main. This runs all three on one Linux machine:

    export PAIR=north:$(od -An -N16 -tx1 /dev/urandom | tr -d ' ')
    PAIRS=$PAIR tmp/main serve --listen 127.0.0.1:9000 &
    tmp/main call partner --relay 127.0.0.1:9000 --path 127.0.0.1 \
      --listen 127.0.0.1:6000 --deliver 127.0.0.1:6001 &
    tmp/main call device --relay 127.0.0.1:9000 --path 127.0.0.2 --path 127.0.0.3 --backup 127.0.0.4 \
      --listen 127.0.0.1:5000 --deliver 127.0.0.1:5001 &

Once both have printed `paired`, what's sent to port 5000 comes out at 6001, and what's sent to 6000
comes out at 5001:

    python3 -c 'from socket import *; s = socket(type=SOCK_DGRAM); s.bind(("127.0.0.1", 6001))
    s.sendto(b"hello", ("127.0.0.1", 5000)); print(s.recv(2000))'

- PAIRS lists the relay's pairs, as `NAME:SECRET,NAME:SECRET`, and PAIR is a caller's own. A secret
  has at least 16 bytes. Datagrams are signed with it, but **they aren't encrypted**.
- Each `--path` or `--backup` is the address of one modem or line, and there can be eight. The device
  has to route by source address (`ip rule`). If an address is missing, at the start or later, `call`
  logs it and goes on, and greets the relay on that path within two seconds of its appearing. A modem
  that comes back with a different address needs a restart.
- Upgrade the relay and its callers together. One with another version of the protocol gets no answer.
- Give `--deliver` as an IP address, so that no packet waits for a lookup.
- `--relay` has to be an IP address, since `call` takes the relay's datagrams from there alone.
- A packet has up to 1,280 bytes, and a larger one is logged and declared as a gap. `call` takes them
  from anyone who can reach its `--listen`.
- Packets that overflow `call`'s `--listen` socket are logged and declared as a gap too, where the
  system counts them, as Linux does. The count is exact, but **that gap's place is approximate**. It
  comes ahead of the packets that `call` has yet to read, so it can be about 1,000 early, or 10 ms late.
- `--max-wait`, on either command, is how long it waits for a missing packet (500ms).
- `--resend-for`, on either command, is how long it may still send a packet, from when it numbered it
  (2s, from 0s to 1m). With 0s it sends each at once or never, but still recovers what's sent to it.
- `--twice`, on `call`, sends each new packet by two paths at once, to the relay and from it.

`call` prints `joined`, `paired` and `unpaired` as those happen, and a line such as `gap 36-37` for
packets that are lost. It prints `break` when it's paired again after the relay or the other side's
`call` has restarted, which means that an unknown number of packets may be missing. Once it has
joined, it prints a report for each path every ten seconds (`--report-every`):

    path 0 up, round trip 158 ms, sending 1690 kbit/s with 3.0% lost, receiving 1000 kbit/s with 2.5% lost
    packets 1500, resent 12

The last line has how many numbers it has given out in this session, and how many times it has sent a
packet beyond that packet's first sending. A path's loss includes frames whose packets were recovered.

### When to use `--twice`
**Use it for speech, or any thin stream that can't wait for a lost packet to be recovered.** Each new
packet then goes by the two paths that should deliver it soonest, or once if only one may carry data. A
backup still waits until all the other paths are down. The switch covers both directions between that
`call` and the relay, and the other side's hop follows its own `call`. The two count as the packet's
first sending, so they go even with `--resend-for 0s`, and aren't in `resent`. Parity, gaps, later
copies and packets that were held back or kept through an outage go by one path.

On two simulated modems of 40 and 70 ms that each lose 3% in bursts, about 17 of 6,000 packets were
lost or later than 120 ms, and 57 at worst. Without the switch it was about 400.

- **It costs about 75% more data on that hop, each way.** For 50 packets of 172 bytes a second, that's
  210 kbit/s in place of 120, before UDP's and IP's headers.
- **Two paths then carry no more than one can.** The second is used however slow or full it is, so leave
  the switch off for video, or anything else that needs the paths' speeds added together.
- It helps only if the second path is quick enough by itself. One that's over 40 ms slower than the
  first may not spare a copy, either.
- **Set `--max-wait`, on that `call` and the relay, above the difference between the paths' delays.**
  Otherwise what comes by the quicker path begins a wait that ends before the slower one delivers.

### Choosing `--max-wait` and `--resend-for`
Each hop recovers its own losses, within the receiver's `--max-wait` and the sender's `--resend-for`.
So for what the device sends over its modems, those are the relay's wait and the device's age limit.

- **Each try takes up to a round trip and 200 ms.** Go by the slowest path in use, and set `--max-wait`
  to that times the tries that you want. A longer wait delays nothing unless a packet is missing.
- **Set `--resend-for` to the longest outage that you want to ride out, plus a round trip and 250 ms,**
  and to no less than the far end's wait. A change to the backup counts as an outage of one second.

| Round trip | `--max-wait` for one try | for two | `--resend-for` for an outage of 1.5 s |
|-|-|-|-|
| 50 ms | 250ms | 500ms | 1.8s |
| 150 ms | 350ms | 700ms | 1.9s |
| 600 ms | 800ms | 1.6s | 2.4s |

**A long `--resend-for` alone doesn't ride out a long outage.** The backlog is sent at once, so the paths
have to have room for it, and the excess is declared. One path can catch up about what its queue holds.
With several, it's about a second of the slower modem at most. Allow 52 bytes for each packet's header.

| Simulated paths | Backlog | Outage, at 50 packets a second of 172 bytes | of 1,200 bytes |
|-|-|-|-|
| one of 2,000 kbit/s that queues a second | 240 KB | 20 s | 3 s |
| modems of 1,500 and 1,000 kbit/s that queue a second or more | 95 KB | 8 s | 1.5 s |
| the same, queuing 200 ms | 60 KB | 5 s | 1 s |

### A slow line beside the modems
Any packet that arrives begins the wait for earlier ones, so one path mustn't run far ahead of another.
Three rules see to that. A sender can only estimate its paths, so each has limits. The figures are from
simulating those two modems, at 40 and 70 ms, beside a line of 15 ms.

**A packet is held back while queues could bring it over half the receiver's wait ahead of an earlier one.**
Later ones wait behind it, and no parity is sent meanwhile. An overload then loses about its excess, or
less, whatever the queues' lengths. A heavy one also makes the call later, by up to `--resend-for`.
- Nothing is held until some path has been seen to be full, about 200 ms into a session's first heavy
  traffic. If that's a picture of 500 large packets, sent over half a second, it loses about 10, or up to 100
  with some lines. One of 400 that's sent all at once loses about half. Later pictures lose about 5.
- It doesn't make up for the paths' own delays. Set `--max-wait` to at least twice the difference
  between those, or paths that are nearly full can lose far more than the excess.

**A packet on a much slower path is sent again if the best one would beat it by over half that wait.** Much
slower is under two thirds of the speed. So when the line is the first back from an outage, and is given the
backlog, the modems take that over.
- The line's speed has to be known, which takes traffic that has filled it. If it isn't, an outage of 1.5 s
  usually loses nothing, but can lose over half its packets.
- If it is, an outage can still lose up to ten packets at 50 a second. A line of 64 kbit/s or less can lose
  most of an outage that's under a second, and so too short for the paths to go down.

**A path whose queue keeps growing, while it delivers under half its estimated speed, is taken at what it
delivers.** A line of 24 kbit/s is found out in a second or two, and costs about one of 6,000 packets of speech.
- It's measured only once it has been overfilled, and a few packets may be lost then. Until that, it's reported
  as 1,000 kbit/s. That may be for good, since its reports alone can make it look later than the modems.
- A path that queues under 60 ms can't be seen to be full. Its speed is overrated, and it can cost several
  percent of a stream that it can't carry.

### What can still be lost
Each of these is declared as a gap, except that a restart prints `break`:
- A packet that hasn't got through when the wait ends or it grows too old. That includes one that's
  found missing just before an outage, since its wait runs on.
- What the paths have no room for. A copy that would come too late is held back, so an overfull call
  loses about as much as it would with no copies. That includes a backlog that's too large.
- A packet that isn't among its sender's latest 4,096. That's two seconds of 2,000 a second, but only
  100 ms of 40,000, so little is recovered at the top speed.
- A packet that was too large, overflowed `--listen`, or was declared on the first hop.
- What a session had in flight or kept when it ended.

### Bursts
The packets that waited behind a gap or through an outage, on either hop, are all ready at once. So
**`call` hands packets on 0.3 ms apart, or as much closer as it takes to hold none for over 300 ms. Once
over 1,400 are waiting, it takes up to a second.** About the first 17 go together. A steady stream of up
to 3,300 a second is held only behind a burst, and a `gap` line never.

That's enough for a program with Linux's usual receive buffer that spends 0.2 ms on each packet, if a
burst has up to 4,800. At the default settings, a stream of 1,000 a second makes bursts of about 2,500
after an outage, and 4,600 at most if both hops have one.

The limit is 6,600 packets in any two seconds. Beyond that, each one that comes lets one go at once, so a
faster stream keeps its speed, and its bursts aren't spread out. One of over 3,300 a second looks like
a burst as it begins, and is held during its first two seconds. `call` can't see what overflows your
program's socket, so with such streams or longer settings, give that a larger buffer.

## What's proved
A *session* is one `call`'s connection to the relay, so a packet makes two *hops*, one in each side's
session. A *frame* is one datagram of a session, and a *copy* is a packet that's sent again.

The proofs are about what each end decides to send, and what it does with the frames that it takes in.
**For every rule below, the steps around those decisions are only tested:** that a frame's bytes read
back as that frame, that it leaves by the path that was chosen, that your options reach each session,
and that `call` reads its sockets in time, passes your packets along and prints each `gap` and `break`.

- **Order.** On each hop, packets come out in the order they were sent, byte for byte and at most once.
  A number that's passed over is declared as a gap, and no gap hides a packet that has arrived.
- **Both hops.** While both sessions last, the relay passes each packet and gap to the pair's other
  side, in its place. Doing so changes no other pair's session. While no path may carry a session's
  data, the relay's regular checks don't go through its kept packets for ones to send. The time that the
  relay takes, and so that it doesn't slow another pair's call, is only tested.
- **The wait.** A missing packet is awaited for the maximum wait, from when a later frame shows that it
  was sent. It's declared sooner only if the sender says that it's lost, if over 4,096 packets are
  waiting, or if the session ends. Otherwise it's declared at the first check after the wait. That those
  checks come every 10 ms, and that a stream's lost last packets are noticed at all, are only tested.
- **Losses inside `call`.** In a session, a packet that's too large, or that the system says overflowed
  `--listen`, still takes a number, so it becomes a gap. One that the system won't send to `--deliver` is
  declared too. Spreading out a burst keeps each packet, once and in order, and the oldest is due after
  290 ms at most, or 980 ms once over 1,400 have waited together. The spacing is only tested.
- **Breaks.** There's one break each time a `call` is paired again and sees that either session has been
  replaced. That it sees this after every restart is only tested.
- **Parity.** Every packet joins a group that has a parity, though that isn't sent while packets are held
  back. A rebuilt packet is the original, byte for byte. If a parity arrives and just one packet of its
  group is missing and still wanted, that's rebuilt. If more are missing, it's kept, while there's room,
  until the others come. That a group has four packets is only tested.
- **Copies.** A copy is the original packet, is younger than its sender's age limit, and belongs to the
  same session. A sender stops keeping the packets that the receiver's latest report says it no longer
  wants, and a repeated or older report changes nothing that's kept. The receiver's list of those has
  no packet that it still wants, and all the others among the latest 4,096. That reports carry that list,
  that a lost packet is in fact sent again, that few others are, and the `packets` line are only tested.
- **Holding back.** A new packet, a gap or a parity goes at once if a path may carry it, unless the rule for
  holding back says to wait. It says so only while two paths are up, or the session is marked as holding one.
  When it says so, that a held packet is sent later, and all that's said above of a slow line, are only tested.
- **Choice of path.** Of the paths that may carry data, the one with the earliest expected arrival is
  chosen. After a session's first five seconds there's always one, if any path is up. **Nothing proves
  that the expected arrival is right.** The delay, loss and speed that it comes from are only tested.
- **Backups.** A backup is given packets, copies, gaps or parity only while every main path is down. A
  path is down once it has gone a second without a new answer, or if it has given none five seconds into
  the session. Data that's still arriving can stretch that second to five, but never to more than a second
  after the data stops. The relay counts only the paths that it has heard from, and uses no backup in
  the first 2.5 s. That the right paths are marked as backups, and that the second is stretched just
  when a burst holds up the answers, are only tested.
- **Twice.** In a session with the switch, a new packet that isn't held back goes at once by the two paths
  with the earliest expected arrivals, if two may carry data. Otherwise it goes by one, if any may. The rules
  for order and backups still hold. That nothing else goes by two paths is only tested. So is that losing one
  sending causes no gap, which **holds only if the other arrives within the wait**.
- **Forgery.** A datagram that fails the signature check changes nothing at the relay or a caller,
  and gets no reply. The check itself is only tested, and uses Stet's SHA-256, which no cryptographer
  has reviewed.
- **Addresses.** The relay takes an address as a path's own only when the caller has signed for a test
  frame that was sent there alone, and which holds none of your packets. A path keeps its address while
  it's up and has been heard from there in the last 150 ms. A packet that the relay passes straight on
  goes only to such an address, and `call` takes frames only from the relay's. That the relay's later
  sendings, such as copies, go only there too, and that a path which is up has an address, are only
  tested. Rule 6 in NOTES.md says whom this can't keep out.
- **Memory.** Once it has handed on what's due, a session holds at most 4,096 packets for order. It keeps
  at most 4,096 to send again and 4,096 parities. For each path, it remembers at most 65,536 unanswered
  frames, and as many test frames.
- **Crashes.** No input makes this program's own code overflow or index out of range, short of
  counting to 2^64. A few stated assumptions, such as that each session belongs to a listed pair, are
  checked as it runs, and would stop it if they failed.

## What's only tested
- The wire format, joining, pairing, the loops that work the sockets, the other bounds on memory, and
  the refusal of recordings and of other pairs' secrets.
- Whole calls, on simulated paths that are slow, and that lose, repeat, reorder and go down. These
  include a backup that answers first, a line that's far slower than the modems, bursts, long outages,
  restarts, addresses that come and go, and a stranger who copies a device's frames. Recovery is tried
  with losses in bursts, a dying modem, a change to the backup, short outages and overfull paths.
  `--twice` is tried with either sending lost or both, a cut path, an outage, backups and restarts.
  A slow line is tried at many speeds and lengths of queue, and the slow program after outages on both hops.
- The built program on real sockets: three weak paths and a backup, 100 pairs at once, a full buffer,
  bursts, the largest backlog, the pace that a slow program needs, missing addresses, a flood of junk
  and that stranger. It hasn't been tried on real modems.
- slow/vanished_devices.py, which is run by hand, has 100 devices vanish or come back beside a pair that
  stays. That pair loses nothing, and while they're away, `--resend-for 1m` takes little more time than 2s.

Measured by hand on loopback, one call over eight paths carried 40,000 full packets a second with no
loss, with `--twice` or without. A session that keeps all 4,096 takes about 6 MB more. The relay uses
one core, and 3,000 idle callers with one path each took a quarter of it.
