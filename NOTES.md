# Notes

## Rules that must always hold
1. I get my partner's packets in the order they were sent, byte for byte, and none of them twice,
   however often they were sent.
2. Once we've been paired, each packet given to my partner's `call` is handed to my program or
   declared in a gap, and I never wait for one past the bound. If a restart loses it, I get a `break`
   when we're paired again.
3. A rebuilt packet is the original, byte for byte, and one loss in a group is rebuilt. A parity or a gap
   that would get earlier packets declared is dropped. That parity counts as its group's one loss, and
   the receiver declares that gap after its wait.
4. My backup path carries data, copies included, only while all my other paths are down.
5. Each packet, and each copy, goes by the path that's expected to deliver it soonest. If my `call` has
   `--twice`, each new packet between it and the relay also goes at once by the next soonest that may
   carry data, if there is one. Nothing else goes by two paths. A packet may be held back first, if it
   could get earlier ones declared.
6. Nobody without our secret can join our call or add to it. Nor can they be sent our traffic, except
   for two strangers. One sees a caller's frames, and can also forge the relay's address to it. They
   look just like a modem's network, and can take over a path that's new, down or silent. The other
   inherits a vanished caller's address and port, and is briefly sent that path's frames: its data
   until the path is down, about a second, and its reports for ten seconds.
7. No datagram, whoever sends it, stops the relay or makes it hold memory without limit.
8. A missing modem never stops the others from carrying my call.
9. No end sends a packet that's older than its `--resend-for`, or keeps over 4,096 for a session.
   None that it keeps enters a later session.
10. A packet isn't sent again once its sender knows that it arrived, was rebuilt or was declared, and
    a replayed datagram causes no extra copies.
11. Losing just one of a packet's two sendings causes no gap, if the other comes within rule 2's bound.
12. At the default settings and up to 1,000 packets a second, my program gets every packet that no gap
    or `break` covers, even after an outage. It needs the usual buffer, and 0.2 ms at most for each.
13. Packets that are kept for devices out of reach don't spoil another pair's call.
14. Adding a slow line to my modems doesn't make the call lose much more than the modems alone would,
    within the limits that README.md gives.

## Other rules
### Sessions
- A session lasts through any outage. It ends when the relay restarts or another caller joins for the
  same side, so two callers on one side keep replacing each other.
- A side is owed only what reaches the relay after its session begins, and its gaps are numbered from
  there. Earlier packets are dropped with no gap, and so are those given to `call` before it has joined.
- `break` comes ahead of `paired`, and one covers all the restarts since the last pairing. A `call` that
  has never printed `paired` prints none, so a restarted one says nothing of what the one before it lost.

### Receiving
- A packet that comes after its gap is dropped.
- `gap` and `break` lines aren't held with a burst, so one can come before earlier packets. A small burst
  that joins a large one is held as part of it. When `call` is told to stop, it first hands on the rest.
- Parity adds a quarter to steady traffic. A short group is closed after 50 ms, so a lone packet is in
  effect sent twice, even with `--resend-for 0s`. A `--max-wait` under 60 ms can give up on a packet that
  parity would rebuild.

### Sending
- When a path is back, the kept packets go oldest first. The relay counts a packet's age from when it
  passed it on, and numbers that became gaps count among the latest 4,096.
- A packet that's only late is sent again only if another path is then the best. One that's overtaken on
  its path and is over 40 ms late counts as lost. So more reordering than that causes needless copies, and
  so does a stranger who delivers some frames first, which isn't a replay under rule 10.
- A gap or a parity is never sent again.
- A new packet never waits for a copy to find room on a path. A kept packet waits if it would come after
  the receiver's wait, or while queues add over 2.5 s to the best path's round trip.
- A packet isn't held back if it's about to grow too old, or 3,072 or more are kept, unless its path is
  losing 5% or more. So with `--resend-for 0s`, holding back drops a packet only on such a path.
- Sessions that are catching up at once share 4,096 of the relay's sendings in each 10 ms. A session's new
  packets wait behind those that its share has no room for.
- A packet that was held back or kept through an outage goes by one path, even with `--twice`. That first
  sending isn't counted in `resent`.
- With `--twice`, both sendings count as the first, so they go even with `--resend-for 0s` and aren't in
  `resent`. Copies go by the fate of the one on the best path.

### Paths
- A path carries data from its first answer, and each end judges it for itself. One that works only one
  way, or whose round trip is over 5 s, is down both ways. A failure during a burst from the other
  direction is noticed a second after the burst.
- A call with only its backup working isn't `paired` for 5 s. What's numbered while no path may carry it
  is kept, as in an outage.
- Parity and gaps count as data for a backup, so only greetings and reports cross an idle one. Reports
  cost each path about 1.5 KB a second each way, and up to 7 KB while thousands of packets are waiting.
- A path whose address is missing keeps its number and its mark, and counts as one that doesn't answer.
  `call` looks twice a second, and logs once each time that it goes missing. That includes an address
  whose zone names no interface, and one that's well formed but mistyped.
- When a modem's network gives it another outside address, what the relay sends on that path is lost for
  about 300 ms, or longer on a slow path, until the new address has answered a probe. It's then sent again.
- Someone who copies a caller's datagrams can be sent a welcome, and a report while that path is new,
  down or silent. A report has the path's measurements and the other side's ticket, which is no use
  without the secret. Over 65,535 such copies in a round trip can keep that path from finding a new
  address while they last.
- Loss counts against a path's expected arrival, by 500 ms for each frame lost per frame delivered,
  and so does the time by which its reports are overdue. On a path that hasn't shown more than
  1,000 kbit/s, that includes reports that are queued behind data. An outage counts as loss only if it
  soon follows another, and then as ten frames at most.
- A slow line is given too much of a session's first traffic, which is sent again if another path has room
  in time. Once it hasn't been full for ten seconds it's tried again, a packet at a time. An estimate rises
  only as a path delivers more, so a lightly used one can be reported well below its real speed.
