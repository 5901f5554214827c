# Notes

## Rules that must always hold
1. I get my partner's packets in the order they were sent, byte for byte, and none of them twice,
   however often they were sent.
2. Once we've been paired, each packet given to my partner's `call` is handed to my program or
   declared in a gap, and I never wait for one past the bound. If a restart loses it, I get a `break`
   when we're paired again.
3. A rebuilt packet is the original, byte for byte, and one loss in a group is rebuilt. A parity or a gap
   that would get earlier packets declared is dropped. That parity counts as its group's one loss, and
   the receiver declares that gap after its wait.
4. My backup path carries data, copies included, only while all my other paths are down.
5. Each packet, and each copy, goes by the path that's expected to deliver it soonest. If my `call` has
   `--twice`, each new packet between it and the relay also goes at once by the next soonest that may
   carry data, if there is one. Nothing else goes by two paths. A packet may be held back first, if it
   could get earlier ones declared.
6. Nobody without our secret can join our call or add to it. Nor can they be sent our traffic, except
   for two strangers. One sees a caller's frames, and can also forge the relay's address to it. They
   look just like a modem's network, and can take over a path that's new, down or silent. The other
   inherits a vanished caller's address and port, and is briefly sent that path's frames: its data
   until the path is down, about a second, and its reports for ten seconds.
7. No datagram, whoever sends it, stops the relay or makes it hold memory without limit.
8. A missing modem never stops the others from carrying my call.
9. No end sends a packet that's older than its `--resend-for`, or keeps over 4,096 for a session.
   None that it keeps enters a later session.
10. A packet isn't sent again once its sender knows that it arrived, was rebuilt or was declared, and
    a replayed datagram causes no extra copies.
11. Losing just one of a packet's two sendings causes no gap, if the other comes within rule 2's bound.
12. At the default settings and up to 1,000 packets a second, my program gets every packet that no gap
    or `break` covers, even after an outage. It needs the usual buffer, and 0.2 ms at most for each.
13. Packets that are kept for devices out of reach don't spoil another pair's call.
14. Adding a slow line to my modems doesn't make the call lose much more than the modems alone would,
    within the limits that README.md gives.

## Other rules
- The partner is a caller like the device. Both speak the relay's protocol, and traffic flows both
  ways.
- The operator lists each pair, with a secret that its two sides share. Datagrams are signed with it,
  but not encrypted.
- The relay is given by its IP address, and never by name.
- A side is owed only what reaches the relay after its session begins. Earlier packets are dropped
  with no gap, and so are those given to `call` before it has joined. Either the two haven't been
  paired yet, or a `break` follows.
- A session lasts through any outage. When a path is back, the packets that are still young enough are
  sent, oldest first, and the rest are declared.
- A session ends when the relay restarts, or another caller joins for the same side. What it had in
  flight may then be lost with no gap. Two callers on one side keep replacing each other.
- `call` prints `break` as soon as it's paired with either session replaced, ahead of any `paired`.
  All the restarts since it was last paired share that line. An outage alone prints none.
- A `call` that has never printed `paired` prints no `break`, even if the relay restarts while it
  waits. So a `call` that is itself restarted says nothing of what the one before it lost.
- A gap's numbers are those of the receiver's session. They match the sender's only if both sessions
  were there before the first packet.
- The bounded wait is 500 ms on each hop, unless the operator sets another.
- The wait begins when a later packet, a parity or a report shows that a packet was sent. A gap is
  declared within 10 ms of its end, or early if over 4,096 packets are waiting. A packet that comes
  after its gap is dropped.
- `call` holds a packet for up to a second more to spread out a burst, as README.md says. Its `gap` and
  `break` lines aren't held, so one can come before earlier packets. When it's told to stop, it first
  hands on the packets that it's spreading out.
- The start of a stream of over 3,300 a second counts as a burst, so it's held in its first two
  seconds. A burst's size is the most that have waited at once since none did, so a small one that joins
  a large one is held as part of it.
- Each hop sends its own lost packets again, for as long as they're wanted and young enough. The relay
  counts a packet's age from when it passed it on.
- A packet that's only late is sent again only if another path is then the best, since on its own path
  a copy would queue behind it. One that's overtaken on its path and is over 40 ms late counts as lost,
  so a path that reorders by more than that causes needless copies.
- Sessions that are catching up at once share 4,096 of the relay's sendings in each 10 ms. A session's new
  packets wait behind those that its share has no room for.
- `--resend-for` doesn't limit parity. A lone packet's parity has the same bytes, and follows it by
  50 ms even with 0s.
- A replay is a datagram that has already come, and not one that a stranger delivers first. Someone who
  rushes some frames ahead by a quicker route looks just like a path that lost the ones between, and
  those may be sent again.
- The 4,096 latest packets are those with the latest numbers, so ones that became gaps count too.
- A gap or a parity is never sent again. If a gap is lost, the receiver declares it after its wait.
- A sending program isn't slowed down, and a new packet never waits for a copy to find room on a path. A
  kept packet is held back if it would come after the receiver's wait, or while queues add over 2.5 s to
  the best path's round trip. What the paths can't carry is lost.
- A held packet that's about to grow too old, or is one of 3,072 or more kept, goes anyway, unless its path is
  losing 5% or more. So with `--resend-for 0s`, a packet is dropped by its sender only in that case.
- A packet that was held back or kept through an outage doesn't count as `resent` when it's first sent.
- With `--twice`, a backup is never the second path beside one that isn't a backup. While all the
  others are down, two backups each carry every new packet.
- The second path is used however slow, lossy or full it is, so long as it's up.
- With `--twice`, a sending that comes after the receiver's wait is dropped, and its packet is declared
  unless parity or a copy brought it in time. If the quicker path is that far ahead and loses over half
  its frames, the switch does harm, since those that get through begin the wait for the rest.
- Copies go by the fate of the sending on the best path. So if only that one is lost, and the other path
  is over 40 ms slower, there may be a needless copy, which counts in `resent`.
- A path carries data from its first answer. It's down after a second without another, or if its
  round trip is over 5 s, and stays down until it answers again. Each end judges for itself.
- A path or backup whose address is missing keeps its number and its mark, and counts as one that
  doesn't answer. `call` looks for each address twice a second, and logs it once each time it's found
  missing. That includes an address whose zone names no interface, and one that's well formed but
  mistyped.
- A path that works only one way is down both ways. So one modem that can only send and another that
  can only receive make no call between them.
- A path that hasn't answered yet isn't down in a session's first 5 s, which spares the backup. So a
  call whose other paths are dead from the start isn't `paired` for 5 s.
- Parity counts as data for a backup. Only greetings and reports cross an idle one.
- Time in which a path brings data, with its reports queued behind that, doesn't count as silence.
  So if the other direction fails during a burst, that's noticed a second after the burst.
- The relay learns of a path from its first frame, so it uses no backup in a session's first 2.5 s.
  What's numbered while no path may carry it is kept, as in an outage.
- When a modem's address changes, what the relay sends on that path is lost for about 300 ms, or
  longer on a slow path, until the new address has answered a probe. It's then sent again.
- Someone who copies a caller's datagrams can be sent a welcome, and a report while that path is new,
  down or silent. A report has the path's measurements and the other side's ticket, which is no use
  without the secret, and none of the call's packets. Over 65,535 such copies in a round trip can keep
  that path from finding a new address while they last.
- Loss counts against a path's expected arrival, by 500 ms for each frame lost per frame delivered,
  and so does the time by which its reports are overdue. On a path that hasn't shown more than
  1,000 kbit/s, that includes reports that are queued behind data. An outage counts as loss only if it
  soon follows another, and then as ten frames at most.
- A path's speed is taken to be 1,000 kbit/s until traffic shows otherwise. A slower path that
  hasn't been full for ten seconds is tried again, a packet at a time. Its estimate rises only as it
  delivers more, so the speed that's reported for a lightly used path can be well below its real one.
- A slow line is given too much of a session's first traffic, before its speed is known. Those packets
  are sent again by another path, if one has room in time.
- Parity adds a quarter to steady traffic. A short group is closed after 50 ms, so a lone packet is
  in effect sent twice, and a `--max-wait` under 60 ms can give up on one that parity would rebuild.
- Reports cost each path, even an idle backup, about 1.5 KB a second each way, and up to 7 KB while
  thousands of packets wait behind a missing one.
- `call` drops a packet of over 1,280 bytes, and the part of a burst that overflows its `--listen`
  socket. It says so in its log, and in a session they take numbers and are declared as a gap. That
  socket holds about 900 full packets, or fewer if Linux's `net.core.rmem_max` is under 1 MiB.
- A packet that the system refuses to send to `--deliver` is logged, and declared as a gap.
