#!/usr/bin/env python3
"""A stranger with no secret tries to stand between the built device and the built relay.

From the start of the call, they copy all that the device sends, and get it to the relay first. They
also pass the relay's reports on to the device, so that their own address will seem to reach it.
"""
import collections, os, select, socket, subprocess, time

PROGRAM, PORT = os.environ["PROGRAM"], int(os.environ["PORT"])
PAIR = "north:0123456789abcdef"
RELAY, DEVICE, PARTNER = [("127.0.0.1", PORT + i) for i in range(3)]
WELCOME, REPORT = 2, 6
LINE_DELAY = 0.12  # More than a report's interval, so the stranger's probe is answered first.


def bound_socket():
    each = socket.socket(socket.AF_INET, socket.SOCK_DGRAM)
    each.bind(("127.0.0.1", 0))
    return each


# The device's line runs from `front`, which it takes for the relay, to `back`.
front, back, stranger, field, office = sockets = [bound_socket() for _ in range(5)]
on_the_line, heard, stolen, processes, modem = collections.deque(), [], [], [], None


def run(seconds):
    global modem
    end = time.monotonic() + seconds
    while (now := time.monotonic()) < end:
        while on_the_line and on_the_line[0][0] <= now:
            _, sender, datagram, to = on_the_line.popleft()
            sender.sendto(datagram, to)
        for ready in select.select(sockets, [], [], 0.001)[0]:
            datagram, sender = ready.recvfrom(2000)
            if ready is front:
                modem = sender
                stranger.sendto(datagram, RELAY)
                on_the_line.append((now + LINE_DELAY, back, datagram, RELAY))
            elif ready is back:
                on_the_line.append((now + LINE_DELAY, front, datagram, modem))
            elif ready is field:
                heard.append(datagram)
            elif datagram[1] in (WELCOME, REPORT):
                stranger.sendto(datagram, modem)
            else:
                stolen.append(datagram)


def run_until(is_done, what):
    deadline = time.monotonic() + 20
    while not is_done():
        assert not stolen, "the stranger was sent data"
        assert time.monotonic() < deadline, what
        run(0.05)


def start(name, arguments):
    env = {**os.environ, "PAIRS": PAIR, "PAIR": PAIR}
    with open(name, "w") as output:
        processes.append(subprocess.Popen([PROGRAM, *arguments.split()], env=env, stdout=output))


def call(side, relay, listen, deliver):
    ends = "--relay %s:%d --listen %s:%d --deliver %s:%d" % (*relay, *listen, *deliver)
    start(side, f"call {side} --path 127.0.0.1 {ends}")


try:
    start("relay", "serve --listen %s:%d" % RELAY)
    call("partner", RELAY, PARTNER, office.getsockname())
    call("device", front.getsockname(), DEVICE, field.getsockname())
    run_until(lambda: "paired" in open("partner").read().split(), "the two sides weren't paired")

    sent = [b"packet %d" % number for number in range(200)]
    for packet in sent:
        office.sendto(packet, PARTNER)
        run(0.01)
    run_until(lambda: len(heard) >= len(sent), "the device lost packets")
    assert heard == sent and not stolen
finally:
    for process in processes:
        process.kill()
