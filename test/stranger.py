#!/usr/bin/env python3
"""A stranger with no secret tries to stand between the built device and the built relay.

From the start of the call, they copy all that the device sends, and get it to the relay first. They
also pass the relay's reports on to the device, so that their own address will seem to reach it.
"""
import collections, select, time
from harness import PARTNER, RELAY, bound_socket, call, run_until, run_until_paired, serve

WELCOME, REPORT = 2, 6
LINE_DELAY = 0.12  # More than a report's interval, so the stranger's probe is answered first.

# The device's line runs from `front`, which it takes for the relay, to `back`.
front, back, stranger, field, office = sockets = [bound_socket() for _ in range(5)]
on_the_line, heard, modem = collections.deque(), [], None


def run(seconds):
    global modem
    end = time.monotonic() + seconds
    while (now := time.monotonic()) < end:
        while on_the_line and on_the_line[0][0] <= now:
            _, sender, datagram, to = on_the_line.popleft()
            sender.sendto(datagram, to)
        for ready in select.select(sockets, [], [], 0.001)[0]:
            datagram, sender = ready.recvfrom(2000)
            if ready is front:
                modem = sender
                stranger.sendto(datagram, RELAY)
                on_the_line.append((now + LINE_DELAY, back, datagram, RELAY))
            elif ready is back:
                on_the_line.append((now + LINE_DELAY, front, datagram, modem))
            elif ready is field:
                heard.append(datagram)
            else:
                assert datagram[1] in (WELCOME, REPORT), "the stranger was sent data"
                stranger.sendto(datagram, modem)


def step():
    run(0.05)


serve()
partner = call("partner", office)
call("device", field, relay=front.getsockname())
run_until_paired([partner], step=step)

sent = [b"packet %d" % number for number in range(200)]
for packet in sent:
    office.sendto(packet, PARTNER)
    run(0.01)
run_until(lambda: len(heard) >= len(sent), "the device lost packets", step)
assert heard == sent
