#!/usr/bin/env python3
"""The field team's day, with the built program at all three places and real sockets.

The device has two modems, a slow line and a backup, and none can carry the traffic alone.
"""
import heapq, itertools, random, select, time
from harness import DEVICE, RELAY, bound_socket, call, run_until, run_until_paired, serve

REPORT_KIND = 6
rng = random.Random(1)


class Path:
    def __init__(self, delay, speed, loss):
        self.delay, self.speed, self.loss = delay, speed, loss
        self.socket, self.device, self.busy_until, self.carried = bound_socket(1 << 20), None, {}, 0

    def carry(self, datagram, sender, to):
        now = time.monotonic()
        self.carried += datagram[1] > 2 and datagram[1] != REPORT_KIND
        self.busy_until[to] = max(self.busy_until.get(to, 0), now) + len(datagram) / self.speed
        if rng.random() >= self.loss:
            arrival = self.busy_until[to] + self.delay + rng.random() * 0.01
            heapq.heappush(on_the_way, (arrival, next(order), sender, datagram, to))


paths = {
    "127.0.0.2": Path(0.04, 200_000, 0.02),
    "127.0.0.3": Path(0.07, 160_000, 0.02),
    "127.0.0.4": Path(0.015, 40_000, 0),
    "127.0.0.5": Path(0.005, 200_000, 0),
}
*mains, backup = paths.values()
front, office, field = [bound_socket(1 << 20) for _ in range(3)]
on_the_way, order, sent_at, delays = [], itertools.count(), [], {}


def payload(number):
    return number.to_bytes(4, "big") + random.Random(number).randbytes(1276 - number % 300)


def run(seconds, per_second=0):
    start, first = time.monotonic(), len(sent_at)
    by_socket = {path.socket: path for path in paths.values()}
    while (now := time.monotonic()) < start + seconds:
        if len(sent_at) - first < (now - start) * per_second:
            field.sendto(payload(len(sent_at)), DEVICE)
            sent_at.append(now)
        while on_the_way and on_the_way[0][0] <= now:
            _, _, sender, datagram, to = heapq.heappop(on_the_way)
            sender.sendto(datagram, to)
        for ready in select.select([front, office, *by_socket], [], [], 0.001)[0]:
            datagram, sender = ready.recvfrom(2000)
            if ready is office:
                number = int.from_bytes(datagram[:4], "big")
                assert datagram == payload(number), "a packet was changed"
                assert number > next(reversed(delays), -1), "a packet is repeated or out of order"
                delays[number] = now - sent_at[number]
            elif ready is front:
                path = paths[sender[0]]
                path.device = sender
                path.carry(datagram, path.socket, RELAY)
            else:
                by_socket[ready].carry(datagram, front, by_socket[ready].device)


def step():
    run(0.1)


def accounted_for():
    return sorted([*delays, *partner.declared()])


relay, partner = serve(), call("partner", office)
*main_addresses, backup_address = paths
options = f"--backup {backup_address} --report-every 7s"
device = call("device", field, options, main_addresses, relay=front.getsockname())
run_until_paired([device], step=step)
run(1)

run(8, per_second=200)  # With parity, that's 300 KB/s.
run(1.5)
count, ranked = len(sent_at), sorted(delays.values())
print(f"{len(ranked)} of {count} arrived, over paths that carried", [p.carried for p in mains])
print(f"median delay {ranked[len(ranked) // 2]:.3f} s, longest {ranked[-1]:.3f} s")
assert len(ranked) > count * 0.97, "too many were lost"
assert all(path.carried > 0 for path in mains), "a path wasn't used"
assert backup.carried == 0, "the backup carried data while others were up"

for path in mains:
    path.loss = 1
run(3, per_second=50)
run_until(lambda: len(accounted_for()) >= len(sent_at), "a loss wasn't declared", step)
assert accounted_for() == list(range(len(sent_at))), "a gap is wrong"
assert all(n in delays for n in range(len(sent_at) - 25, len(sent_at))), "the backup failed"
print(device.output(), end="")

for program in relay, partner, device:
    program.stop_cleanly()
