# Notes

## Open questions about the spec
- **What runs on the device and at the office?** The spec asks for a server, but only the receiving
  end can put the last hop in order or rebuild a loss on it. So both ends speak the relay's
  protocol, the partner is a caller like the device, and traffic flows both ways.
- **Who may be paired?** The operator lists each pair with a secret that its two sides share.
  Datagrams are signed with it, but not encrypted.
- **Is someone who carries a path's datagrams both ways a stranger?** One who sees the device's
  frames, and can also forge the relay's address to it, looks just like a modem's network. They can
  take over a path while it's new, down or silent, so rule 6 can't stop them being sent our traffic.
  They still can't add to the call. Only encryption would keep its contents from them.
- **How long is the bounded wait?** 500 ms on each hop, unless the operator sets another.
- **Is parity "data" for a backup path?** Yes. Only greetings and reports cross an idle backup.
- **Is a path that hasn't answered yet "down"?** Not in a session's first 5 s, which is the longest
  round trip that's allowed. That spares the backup as a call begins. The price is that a call whose
  other paths are dead from the start isn't `paired` for 5 s.
- **May a slow line cost some packets before its speed is known?** It does, in a session's first
  traffic: up to about 30, beside two modems, on a line of 128 kbit/s or less. The operator could
  instead give each path's speed, or each call could begin by sending filler to measure them.
- **Does "any gap" cover losses outside a session?** No. A restart of the relay or of either caller
  loses what was on its way, and a program or `call` loses what overflows its own socket. None of
  those is declared. To cover them, the two programs would have to number their own packets.
- **Should `call` start while one modem has no address?** It refuses, which catches a mistyped
  address. It could instead start on the other paths, and keep trying that one.
- **Is a path that works only one way "down"?** Yes, both ways. So one modem that can only send and
  another that can only receive make no call between them.
- **May the relay be given by name?** No. To allow it safely, `call` would have to look it up once,
  and keep to that address.

## Rules that must always hold
1. I get my partner's packets in the order they were sent, and none of them twice.
2. While our sessions last, I am told of every lost packet, and never wait for one past the bound.
3. A rebuilt packet is the original, byte for byte, and one loss in a group is rebuilt.
4. My backup path carries data only while all my other paths are down.
5. Each packet goes by the path that's expected to deliver it soonest.
6. Nobody without our secret can join our call, add to it or be sent our traffic.
7. No datagram, whoever sends it, stops the relay or makes it hold memory without limit.

## Other rules
- A side is owed only what reaches the relay after its session begins. Earlier packets are dropped
  with no gap, and so are those given to `call` before it has joined. The sender isn't yet `paired`.
- A session lasts through any outage, and what was lost meanwhile is declared when a path is back.
- A session ends when the relay restarts, or another caller joins for the same side. What it had in
  flight may then be lost with no gap. Two callers on one side keep replacing each other.
- A gap's numbers are those of the receiver's session. They match the sender's only if both sessions
  were there before the first packet.
- The wait begins when a later packet, a parity or a report shows that a packet was sent. A gap is
  declared within 10 ms of its end, or early if over 4,096 packets are waiting. A packet that comes
  after its gap is dropped.
- The packets that waited behind a gap are passed on in one burst, so a program that takes a fast
  stream from `call` needs a receive buffer for that much.
- Nothing is sent again, and a sender isn't slowed down. What the paths can't carry is lost.
- A path carries data from its first answer. It's down after a second without another, or if its
  round trip is over 5 s, and stays down until it answers again. Each end judges for itself.
- Time in which a path brings data, with its reports queued behind that, doesn't count toward that
  second. So if the other direction fails during a burst, that's noticed a second after the burst.
- The relay learns of a path from its first frame, so it uses no backup in a session's first 2.5 s.
  What's sent while no path may carry it is lost, and declared as a gap.
- When a modem's address changes, what the relay sends on that path is lost for about 300 ms, or
  longer on a slow path, until the new address has answered a probe.
- Someone who copies a caller's datagrams can be sent a welcome, and a report while that path is new,
  down or silent. A report has the path's measurements, and none of the call's packets. Over 65,535
  such copies in a round trip can keep that path from finding a new address while they last.
- Loss counts against a path's expected arrival, by 500 ms for each frame lost per frame delivered,
  and so does the time by which its reports are overdue. An outage counts as ten lost frames at most.
- A path's speed is taken to be 1,000 kbit/s until traffic shows otherwise. A slower path that
  hasn't been full for ten seconds is tried again, a packet at a time. Its estimate rises only as it
  delivers more, so the speed that's reported for a lightly used path can be well below its real one.
- Parity adds a quarter to steady traffic. A short group is closed after 50 ms, so a lone packet is
  in effect sent twice, and a `--max-wait` under 60 ms can give up on one that parity would rebuild.
- Reports cost each path, even an idle backup, about 1.3 KB a second each way.
- `call` drops a packet of over 1,280 bytes, and the part of a burst that overflows its `--listen`
  socket. It says so in its log, and gives them no numbers, so the other side sees no gap. That socket
  holds about 900 full packets, or fewer if Linux's `net.core.rmem_max` is under 1 MiB.
