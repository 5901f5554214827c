#!/usr/bin/env python3
"""The field team's day, with the built program at all three places and real sockets.

The device has two modems, a slow line and a backup, and none can carry the traffic alone.
"""
import heapq, itertools, os, random, select, socket, subprocess, tempfile, time

PROGRAM, PORT = os.environ["PROGRAM"], int(os.environ["PORT"])
PAIR = "north:0123456789abcdef"
RELAY, DEVICE, PARTNER = [("127.0.0.1", PORT + i) for i in range(3)]
REPORT_KIND = 6
rng = random.Random(1)


def bound_socket():
    each = socket.socket(socket.AF_INET, socket.SOCK_DGRAM)
    each.setsockopt(socket.SOL_SOCKET, socket.SO_RCVBUF, 1 << 20)
    each.bind(("127.0.0.1", 0))
    return each


def text(address):
    return "%s:%d" % address


class Path:
    def __init__(self, delay, speed, loss):
        self.delay, self.speed, self.loss = delay, speed, loss
        self.socket, self.device, self.busy_until, self.carried = bound_socket(), None, {}, 0

    def carry(self, datagram, sender, to):
        now = time.monotonic()
        self.carried += datagram[1] > 2 and datagram[1] != REPORT_KIND
        self.busy_until[to] = max(self.busy_until.get(to, 0), now) + len(datagram) / self.speed
        if rng.random() >= self.loss:
            arrival = self.busy_until[to] + self.delay + rng.random() * 0.01
            heapq.heappush(on_the_way, (arrival, next(order), sender, datagram, to))


paths = {
    "127.0.0.2": Path(0.04, 200_000, 0.02),
    "127.0.0.3": Path(0.07, 160_000, 0.02),
    "127.0.0.4": Path(0.015, 40_000, 0),
    "127.0.0.5": Path(0.005, 200_000, 0),
}
*mains, backup = paths.values()
front, office, field = bound_socket(), bound_socket(), bound_socket()
on_the_way, order, sent_at, delays = [], itertools.count(), [], {}


def payload(number):
    return number.to_bytes(4, "big") + random.Random(number).randbytes(1276 - number % 300)


def run(seconds, per_second=0):
    start, first = time.monotonic(), len(sent_at)
    by_socket = {path.socket: path for path in paths.values()}
    while (now := time.monotonic()) < start + seconds:
        if len(sent_at) - first < (now - start) * per_second:
            field.sendto(payload(len(sent_at)), DEVICE)
            sent_at.append(now)
        while on_the_way and on_the_way[0][0] <= now:
            _, _, sender, datagram, to = heapq.heappop(on_the_way)
            sender.sendto(datagram, to)
        for ready in select.select([front, office, *by_socket], [], [], 0.001)[0]:
            datagram, sender = ready.recvfrom(2000)
            if ready is office:
                number = int.from_bytes(datagram[:4], "big")
                assert datagram == payload(number), "a packet was changed"
                assert number > next(reversed(delays), -1), "a packet is repeated or out of order"
                delays[number] = now - sent_at[number]
            elif ready is front:
                path = paths[sender[0]]
                path.device = sender
                path.carry(datagram, path.socket, RELAY)
            else:
                by_socket[ready].carry(datagram, front, by_socket[ready].device)


def start(arguments):
    output = tempfile.NamedTemporaryFile()
    env = {**os.environ, "PAIRS": PAIR, "PAIR": PAIR}
    processes.append(subprocess.Popen([PROGRAM, *arguments.split()], env=env, stdout=output))
    return lambda: open(output.name).read().splitlines()


def run_until(is_done, what):
    deadline = time.monotonic() + 20
    while not is_done():
        assert time.monotonic() < deadline, what
        run(0.1)


def declared_lost():
    gaps = [line[4:].split("-") for line in partner_lines() if line.startswith("gap ")]
    return [number for first, last in gaps for number in range(int(first), int(last) + 1)]


processes = []
try:
    start(f"serve --listen {text(RELAY)}")
    partner_lines = start(
        f"call partner --relay {text(RELAY)} --path 127.0.0.1"
        f" --listen {text(PARTNER)} --deliver {text(office.getsockname())}"
    )
    device_lines = start(
        f"call device --relay {text(front.getsockname())} --report-every 7s"
        " --path 127.0.0.2 --path 127.0.0.3 --path 127.0.0.4 --backup 127.0.0.5"
        f" --listen {text(DEVICE)} --deliver {text(field.getsockname())}"
    )
    run_until(lambda: "paired" in device_lines(), "the two sides weren't paired")
    run(1)

    run(8, per_second=200)  # With parity, that's 300 KB/s.
    run(1.5)
    count, ranked = len(sent_at), sorted(delays.values())
    print(f"{len(ranked)} of {count} arrived, over paths that carried", [p.carried for p in mains])
    print(f"median delay {ranked[len(ranked) // 2]:.3f} s, longest {ranked[-1]:.3f} s")
    assert len(ranked) > count * 0.97, "too many were lost"
    assert all(path.carried > 0 for path in mains), "a path wasn't used"
    assert backup.carried == 0, "the backup carried data while others were up"

    for path in mains:
        path.loss = 1
    run(3, per_second=50)
    run_until(lambda: len(delays) + len(declared_lost()) >= len(sent_at), "a loss wasn't declared")
    assert sorted([*delays, *declared_lost()]) == list(range(len(sent_at))), "a gap is wrong"
    assert all(n in delays for n in range(len(sent_at) - 25, len(sent_at))), "the backup failed"
    print(*device_lines(), sep="\n")

    for process in processes:
        process.terminate()
        assert process.wait(10) == 0, "a program didn't stop cleanly"
finally:
    for process in processes:
        process.kill()
