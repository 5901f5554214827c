# Protocol
A *caller* is either side of a pair, the device or the partner. It has a *session* with the relay,
over up to eight *paths*. Once the session has begun, both ends do the same things.

Each message is one UDP datagram: the version (one byte, 4), a byte for its kind, the fields below, and a tag.
The tag is the first 16 bytes of the HMAC-SHA-256 of all that comes before it. Numbers are
big-endian, and their sizes are given in bytes. A flag is a byte that's 0 or 1. A time is 8 bytes of
signed microseconds, by the writer's own steady clock. Anything else is dropped without a reply.

## Joining
These two are signed with the pair's secret.

| Kind | Fields |
|-|-|
| 1, hello | the pair's name (32, padded with zeros), flag: is the partner, nonce (8), the current session's ticket (8) and nonce (8), or zeros |
| 2, welcome | ticket (8), the hello's nonce (8) |

A caller sends a hello with a random nonce, on every path, until it's welcomed. The ticket and the
nonce name the new session. The session begins at the relay with its first frame, and replaces any
earlier one for that side.

While all its paths are down, a caller sends hellos again, with a new nonce. The relay ignores them
if it still has the current session, and the caller ignores a welcome with the current ticket. So a
session survives an outage, and is replaced after the relay restarts.

## Frames
The caller signs frames with the key HMAC(secret, "caller" + ticket + nonce), and the relay with
HMAC(secret, "relay" + ticket + nonce).

A frame begins with the ticket (8), the nonce (8), the path's number (1, below 8), options (1)
and a serial (8). Each end counts serials from 1 on each path. A path's first frame adds it to the
session. The options are the sum of those that apply:

| Option | Meaning | Settled by |
|-|-|-|
| 1 | the path is a backup | the path's first frame |
| 2 | both ends send each new packet by two paths | the session's first frame |

| Kind | Further fields |
|-|-|
| 3, packet | number (8), payload (up to 1,280) |
| 4, gap | the first (8) and last (8) numbers of packets that will never come |
| 5, parity | the first number (8) and the count (1, from 1 to 8) of a group of packets, the XOR of their sizes (2), the XOR of their payloads padded with zeros |
| 6, report | see below |

Packets are numbered from 0 in each direction of each session, across all its paths, and stay below
2^62. A receiver releases packets in order and drops repeats. It declares a gap when it's told of
one, or when it has known of a missing packet for as long as it will wait.

## Reports
Each end sends a report on every path each 100 ms.

| Field | Meaning |
|-|-|
| time | when the report was written |
| 8 | the highest serial received on this path, or 0 |
| time | when that frame arrived |
| 4, 4 | how many frames, and how many bytes of them, have been received on this path. Both wrap |
| 8 | how many packets the writer has numbered, so that a loss at the end is noticed. It's 0 where it could overtake them: on a path that wouldn't be chosen for data, or while a packet would be held back |
| time | the path's round trip |
| 2 | the share of the writer's frames that it loses, in thousandths |
| 4 | its speed from the writer, in bytes per second, from 1,000 to 4,000,000,000 |
| flag | the writer takes the path to be up |
| flag | from the relay: it has a path that may carry data to the pair's other side |
| 8 | with that flag, the ticket of the other side's session, and otherwise 0 |
| time | how long the writer waits for a missing packet |

Unless it's a probe, a report goes on with an *acknowledgment*, which is about the whole session.

| Field | Meaning |
|-|-|
| 8 | how many numbers the writer has released, as packets or gaps |
| 8 | the number that the first mark is for |
| 2 | how many marks follow, up to 4,096 |
| a bit for each mark | the writer holds that number, whether it arrived or was rebuilt. Each byte's high bit is first, and the last byte is padded with zeros |
| 8, time | only while the writer awaits a packet: how many it knows to have been numbered, and when it will have stopped waiting for them all |

The marks are for numbers in a row, from the lowest that's held to the highest, or the last 4,096 of
those. Any number that's neither released nor marked is still wanted.

A path is up for one second after each report that shows a higher serial than those before it.
That second stands still, for up to 4 s, while the path brings new frames and has brought no report
for 200 ms, since its reports may be queued behind them.
A backup carries packets, gaps and parity only while no other path is up. In a session's first 5 s it
also waits for the other paths' first answers, and in the first 2.5 s the relay doesn't use one.

## Sending twice
With option 2, a new packet goes at once by the best path and by the next best that may carry data, if
there is one. The two are ordinary packet frames with the same number. A gap, a parity, a copy and a
packet that was held back or kept through an outage each go by one path.

## Holding back
Any frame that shows a later number begins the wait for the earlier ones. So a packet's first sending is held
back, with all that follow it, while it could arrive over half the receiver's wait ahead of the latest packet
on another path. A gap or a parity isn't sent at all then. README.md gives the rule's limits.

## Sending again
A copy is an ordinary packet frame, with the packet's number and a new serial. Nobody asks for one.
A sender keeps each packet until it's acknowledged, is too old, or isn't among the latest 4,096
numbers. It reads only the acknowledgment that was written last, and sends a packet again if its path
is down, or if that acknowledgment was written:

- over 40 ms after the packet was due, and its path has since delivered a higher serial or been down
- over 140 ms after it was due, and another path is now the best.

It also does if the packet isn't due until the wait is over, and another path is the best and has room.
Room or not, it does if the best path would deliver it sooner by over half the receiver's wait, and its own
is *much slower*: it has under two thirds of the best one's speed, less that one's loss.
A packet that went by two paths is judged as if it had gone only by the better one.

The sender holds back a packet that would arrive after the receiver has stopped waiting, and all of them
while queues add over 2.5 s to the best path's round trip. When a path is back from a silence, an extra
report goes ahead of the kept packets, since the far end needs one before it can send its own.

## Breaks
A caller is *paired* while some path may carry its data, and the report that the relay wrote last has
the other side's ticket. If that ticket or its own isn't the one that it had when it was last paired,
a session has been replaced. That's a *break*: packets may be missing, and no gap will count them.

## Addresses
Anyone can copy a frame and send it from their own address, so that alone moves nothing. The relay
sends a path's frames to its *home*, an address that has been shown to reach the caller.

A path is in doubt if it has no home yet, if it's down, or if no frame has come from its home for
150 ms. The relay then answers each recent report from another address with a *probe*, which is a
report with no acknowledgment that goes to that address alone. If the path is still in doubt when the
caller's report gives that probe's serial as the highest received, that address becomes its home.

A caller treats a probe like any other report. It drops datagrams that don't come from the relay's
address, or a stranger could pass on a probe and be taken for the path's home.
