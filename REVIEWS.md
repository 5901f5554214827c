# Reviews

## 2027-01-08, at c7c0f57
I ran the built program on loopback, with the device's paths going through a proxy that delays, limits,
loses and cuts them. Delays are one way, each path queues a second of traffic, settings are the
defaults, and traffic starts six seconds after `paired`, unless it says otherwise. "The modems" are one
of 1,500 kbit/s and 40 ms and one of 1,000 kbit/s and 70 ms. "Speech" is 50 packets of 172 bytes a second
from each side. Bugs 1 and 2 also show in src/rig.tests's `Rig`.

These found nothing: the ticket's cases 3 and 7; packets of 0 to 65,507 bytes; IPv6, wildcard, repeated
and missing addresses; the options' limits; restarting the relay or the device, and pausing each program,
while busy; two callers on one side; and 234,000 signed frames with extreme numbers and times, beside
another pair's call. No packet was ever changed, repeated or out of order, and nothing crashed. Through
the proxy, the `gap` lines named exactly the packets that were lost.

### Bugs
**1. With a slow line beside the modems, a short outage loses most of its packets.**
- Input: the modems and a line of 300 kbit/s and 15 ms, none losing anything. Each side sends 50 packets of
  1,200 bytes a second. After 15 s, all three paths are cut for 1.5 s, and come back together.
- Right answer: nothing is lost, as happens with the same modems and no line. README.md's table says that
  the default `--resend-for` rides this out. The ticket "Send lost packets again" (5a34561) says that a
  short outage "loses nothing if the paths have room to catch up within the wait", and these are its paths.
- It did: each side lost 60 to 62 packets, of the 75 that were sent in the outage, in both runs. It's
  the same with `--resend-for 10s`, or with queues of 5 s, and `--max-wait 700ms` still loses 55. A cut of
  1.2 s lost 45 of 60. Speech with a line of 64 kbit/s lost 62 to 64 of 75, and none without the line,
  though it needs a twentieth of the modems' speed.

**2. A very slow line keeps losing packets that the modems had room for, and its speed is reported wrongly.**
- Input: the modems, each losing 3% each way in bursts of four, and a line of 24 kbit/s and 15 ms that
  loses nothing. There are two minutes of speech.
- Right answer: next to nothing is lost, as with the modems alone, which lost none of 6,000 either way in
  three runs. SPEC.md has each path's speed estimated, and each packet sent by the soonest. NOTES.md allows
  a slow line too much only of "a session's first traffic", and tries it again "a packet at a time".
- It did: in three runs, the two directions lost 179 and 36, 10 and 190, and 81 and 122. Losses went on as
  late as packet 5,864. After 90 s and more, `call` still reported that line as `sending 512 kbit/s with
  40.5% lost`, or `receiving 1000 kbit/s with 62.2% lost`. A line of 33 kbit/s lost up to 32, and in the
  `Rig` one of 48 kbit/s or more lost at most 4.

**3. With a long `--resend-for`, devices that go out of reach break other pairs' calls.**
- Input: `serve --resend-for 1m` with 71 pairs, on plain loopback. Each device has three paths, and each
  partner sends 50 packets of 172 bytes a second. After 5 s, 70 of the devices are killed, as if their
  mast had failed, and their partners go on sending.
- Right answer: the last pair, whose paths are perfect, loses nothing and stays paired. The relay carried
  all 71 calls on 14% of a core, and now has less to send. With `--resend-for 2s` it stays at 14%, and
  that pair loses nothing. README.md says to set this to the longest outage to ride out, up to 1m.
- It did: the relay's load rose to a whole core within 50 s. The healthy pair went `unpaired` again and
  again, and lost 330 of 6,550 packets in one run and 786 of 3,800 in another. At worst it got 15 of 250 in
  five seconds, and packets came 7 s late. 40 such pairs at 200 a second with `--resend-for 20s` cost it
  189 of 12,200. The number of pairs that it takes will depend on the machine.

### Known gaps that could hurt, for the owner to decide
- **With `--twice`, losing one sending can cause a gap, though the ticket says that it mustn't.** This is
  NOTES.md's first open question. Beside a path of 600 ms that loses nothing, one of 20 ms that loses 30% in
  bursts cost speech 30 and 44 of 3,000. At 60%, lost at random, it cost 1,425 each way, against 24 and 62
  without the switch. `call` prints both round trips, but gives no warning.
- **`--twice` can ruin speech on thin paths, and spend the backup.** On two paths of 96 kbit/s and 40 ms
  with queues of 3 s, about 2,650 of 3,000 were lost or later than 120 ms, against about 110 without it. The
  two paths kept going down, so the backup carried about 680 packets each way, against none. README.md
  warns of this for video, but recommends the switch for speech.
- **A long `--resend-for` doesn't ride out a long outage.** README.md says only that a backlog "may
  overflow a path's queue". With `--resend-for 1m` and two paths of 2,000 kbit/s, a cut of 40 s lost 1,300 to
  1,400 of its 2,000 packets of speech, though all were young enough. In the `Rig`, 12 s lost none and 20 s
  lost over a quarter.
- **When a path and its backup come back together, a quicker backup gets the whole backlog.** With a path
  of 150 ms, a backup of 20 ms and a cut of 1.5 s, it carried about 85 packets of speech each way. The
  rules allow that, since a path is down until it answers, but it could cost money on a metered backup.
