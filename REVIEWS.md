# Reviews

## 2027-01-08, at c7c0f57
I ran the built program on loopback, with the device's paths going through a proxy that delays, limits,
loses and cuts them. Delays are one way, each path queues a second of traffic, settings are the
defaults, and traffic starts six seconds after `paired`, unless it says otherwise. "The modems" are one
of 1,500 kbit/s and 40 ms and one of 1,000 kbit/s and 70 ms. "Speech" is 50 packets of 172 bytes a second
from each side. Bugs 1 and 2 also show in src/rig.tests's `Rig`.

These found nothing: the ticket's cases 3 and 7; packets of 0 to 65,507 bytes; IPv6, wildcard, repeated
and missing addresses; the options' limits; restarting the relay or the device, and pausing each program,
while busy; two callers on one side; and 234,000 signed frames with extreme numbers and times, beside
another pair's call. No packet was ever changed, repeated or out of order, and nothing crashed. Through
the proxy, the `gap` lines named exactly the packets that were lost.

### Bugs
**1. With a slow line beside the modems, a short outage loses most of its packets.**
- Input: the modems and a line of 300 kbit/s and 15 ms, none losing anything. Each side sends 50 packets of
  1,200 bytes a second. After 15 s, all three paths are cut for 1.5 s, and come back together.
- Right answer: nothing is lost, as happens with the same modems and no line. README.md's table says that
  the default `--resend-for` rides this out. The ticket "Send lost packets again" (5a34561) says that a
  short outage "loses nothing if the paths have room to catch up within the wait", and these are its paths.
- It did: each side lost 60 to 62 packets, of the 75 that were sent in the outage, in both runs. It's
  the same with `--resend-for 10s`, or with queues of 5 s, and `--max-wait 700ms` still loses 55. A cut of
  1.2 s lost 45 of 60. Speech with a line of 64 kbit/s lost 62 to 64 of 75, and none without the line,
  though it needs a twentieth of the modems' speed.

**2. A very slow line keeps losing packets that the modems had room for, and its speed is reported wrongly.**
- Input: the modems, each losing 3% each way in bursts of four, and a line of 24 kbit/s and 15 ms that
  loses nothing. There are two minutes of speech.
- Right answer: next to nothing is lost, as with the modems alone, which lost none of 6,000 either way in
  three runs. SPEC.md has each path's speed estimated, and each packet sent by the soonest. NOTES.md allows
  a slow line too much only of "a session's first traffic", and tries it again "a packet at a time".
- It did: in three runs, the two directions lost 179 and 36, 10 and 190, and 81 and 122. Losses went on as
  late as packet 5,864. After 90 s and more, `call` still reported that line as `sending 512 kbit/s with
  40.5% lost`, or `receiving 1000 kbit/s with 62.2% lost`. A line of 33 kbit/s lost up to 32, and in the
  `Rig` one of 48 kbit/s or more lost at most 4.

**3. With a long `--resend-for`, devices that go out of reach break other pairs' calls.**
- Input: `serve --resend-for 1m` with 71 pairs, on plain loopback. Each device has three paths, and each
  partner sends 50 packets of 172 bytes a second. After 5 s, 70 of the devices are killed, as if their
  mast had failed, and their partners go on sending.
- Right answer: the last pair, whose paths are perfect, loses nothing and stays paired. The relay carried
  all 71 calls on 14% of a core, and now has less to send. With `--resend-for 2s` it stays at 14%, and
  that pair loses nothing. README.md says to set this to the longest outage to ride out, up to 1m.
- It did: the relay's load rose to a whole core within 50 s. The healthy pair went `unpaired` again and
  again, and lost 330 of 6,550 packets in one run and 786 of 3,800 in another. At worst it got 15 of 250 in
  five seconds, and packets came 7 s late. 40 such pairs at 200 a second with `--resend-for 20s` cost it
  189 of 12,200. The number of pairs that it takes will depend on the machine.

### Known gaps that could hurt, for the owner to decide
- **With `--twice`, losing one sending can cause a gap, though the ticket says that it mustn't.** This is
  NOTES.md's first open question. Beside a path of 600 ms that loses nothing, one of 20 ms that loses 30% in
  bursts cost speech 30 and 44 of 3,000. At 60%, lost at random, it cost 1,425 each way, against 24 and 62
  without the switch. `call` prints both round trips, but gives no warning.
- **`--twice` can ruin speech on thin paths, and spend the backup.** On two paths of 96 kbit/s and 40 ms
  with queues of 3 s, about 2,650 of 3,000 were lost or later than 120 ms, against about 110 without it. The
  two paths kept going down, so the backup carried about 680 packets each way, against none. README.md
  warns of this for video, but recommends the switch for speech.
- **A long `--resend-for` doesn't ride out a long outage.** README.md says only that a backlog "may
  overflow a path's queue". With `--resend-for 1m` and two paths of 2,000 kbit/s, a cut of 40 s lost 1,300 to
  1,400 of its 2,000 packets of speech, though all were young enough. In the `Rig`, 12 s lost none and 20 s
  lost over a quarter.
- **When a path and its backup come back together, a quicker backup gets the whole backlog.** With a path
  of 150 ms, a backup of 20 ms and a cut of 1.5 s, it carried about 85 packets of speech each way. The
  rules allow that, since a path is down until it answers, but it could cost money on a metered backup.

## 2027-01-08, second review, at c242777
I ran the built program on loopback through a proxy, with the same terms and defaults as above, and looked
where that review didn't. "The line" is one of 300 kbit/s and 15 ms. I didn't retry that review's bugs.

These found nothing: jitter of up to 150 ms; video with key frames of 100 packets; weak paths on both
hops; one of two modems flapping, stalling, failing one way, changing its port or dropping large
datagrams; README.md's three settings for an outage of 1.5 s; a relay on a wildcard address that's called
at its second one; odd names and secrets; `--deliver` aimed at `call`'s own `--listen`; and 2.8 million full
packets in one session. In 36 random calls over one to eight paths, with cuts, stalls, repeats, swapped
addresses and packets that were too large, the `gap` lines named exactly the packets that were lost. No packet
was changed, repeated or out of order.

### Bugs
**4. After an outage of 3 s, the office's program loses over 1,000 packets that no gap declares.**
- Input: the device has one path of 10,000 kbit/s and 20 ms, and sends 1,000 packets of 172 bytes a second
  for 11 s. After 4 s, the path is cut for 3 s. The partner's program has Linux's usual receive buffer
  (212,992 bytes), and spends 0.2 ms on each packet.
- Right answer: the program gets every packet that isn't in a `gap` line. The ticket "Lose nothing in
  silence" (579ce48) says: "At the default wait, that program should get every undeclared packet of a
  stream of up to 1,000 a second." README.md says that such a stream "makes bursts of about 1,000", and
  that the program can take 1,400.
- It did: in two runs, 1,081 and 1,102 were declared, and another 1,168 and 1,183 overflowed the program's
  socket, with no `gap` or `break` for them. Packets of 1,200 bytes lost 1,278 that way on a path of
  50,000 kbit/s, and 342 on one of 30,000. At 700 a second, the first of those still lost 326.
- None vanished with cuts of up to 1.8 s, or at 500 a second. Nor did any with a slower path: 5,000 kbit/s
  for the small packets, or 20,000 for the large.

**5. If the line's queue is shorter than the modems', a slight overload loses two thirds of the call.**
- Input: the modems, which queue a second each, and the line, which queues 200 ms. None loses anything
  else. The device sends 250 packets of 1,200 bytes a second for 30 s. The three can carry 220 with no loss.
- Right answer: about the excess is lost, and no more than without the line. NOTES.md says "What the paths
  can't carry is lost". The modems alone lost 627 of the 7,500, and with a line that queues a second, 402.
- It did: 5,026 and 4,939 were lost, in two runs, though the modems themselves dropped only about 400
  datagrams. Toward the device, it lost 8,010 of 11,250 in 45 s. The losses were all declared.
- With queues of 3 s on the modems and 1 s on the line, it lost 4,062 and 4,037, while the modems dropped
  nothing. Without the line it lost 475. Case 8 of "Send lost packets again" (5a34561), which allows 15%,
  loses 78% if the line's queue is changed to 200 ms, and 9% as it's written.
- One burst is enough. With queues of 3 s on the modems and 200 ms on the line, a picture of 500 such
  packets, sent in half a second, lost 286. The modems alone lost none.
- `--resend-for 0s` makes little difference. `--max-wait 1.5s` brings the first input's loss down to 180,
  but README.md's advice, for these paths' round trips when they aren't full, is 350ms to 700ms.

### Known gaps that could hurt, for the owner to decide
- **`--deliver` has to suit `--listen`, and nothing says so.** With `--listen 127.0.0.1:6000 --deliver
  [::1]:6001`, or with the families swapped, `call` starts and prints `paired`, but delivers nothing. It
  logs `couldn't deliver packet 0`, with no reason, and declares a gap, as NOTES.md allows. `--listen [::]:6000`
  did deliver to an IPv4 address.
- **A `--path` that can never reach `--relay` gets no warning.** With `--path ::1` and an IPv4 relay, or the
  reverse, `call` starts, logs nothing about it, and doesn't join.
- **If nothing reads `call`'s output, the call stalls and `gap` lines are dropped.** This is the server
  library's way of logging, but those lines are the only record of a loss. Once the pipe is full, it waits
  for up to 5 s a minute, and then drops lines, and says so on standard error. With 4,000 gaps a second for
  25 s, that cost 15,000 of 100,000 good packets, against none with output to a file. With 500 a second, it
  cost 1,000 of 12,500. `call` then exits with 101 when it's told to stop.
- **A full path's reported speed can be far too high.** The modem of 1,500 kbit/s often read about 2,040
  while it was overfull. A path of 500 kbit/s that queues only 40 ms still read `1000 kbit/s`, with 20 to 40%
  lost, after 40 s. Beside a path of 5,000 kbit/s and 300 ms, it cost 23 to 54 of 6,000 packets of 1,200
  bytes, at 150 a second, all through the call. That path alone lost none.
