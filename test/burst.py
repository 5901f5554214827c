#!/usr/bin/env python3
"""A program hands the built caller a burst, while one of the three on its way is briefly paused.

Each packet has to be handed on or declared in a gap, and nothing follows to show what's missing.
"""
import re, select, time
from harness import DEVICE, bound_socket, call, dropped_by, run_until, run_until_paired, serve
from harness import skip_unless_drops_are_counted

field, office, sent, heard = bound_socket(4 << 20), bound_socket(4 << 20), 0, []


def listen():
    while select.select([office], [], [], 0.05)[0]:
        heard.append(int.from_bytes(office.recv(2000)[:4], "big"))


def logged():
    return sum(map(int, re.findall(r"^dropped (\d+) packet", device.log(), re.M)))


def accounted_for():
    return len(heard) + len(partner.declared()) + dropped_by(office)


def burst(count, name, paused):
    global sent
    paused.pause()
    for _ in range(count):
        field.sendto(sent.to_bytes(4, "big") * 320, DEVICE)
        sent += 1
    time.sleep(0.05)
    paused.resume()
    run_until(lambda: accounted_for() == sent, f"some of {count} vanished, with {name} paused", listen)
    assert heard == sorted(set(heard)), "a packet is repeated or out of order"


skip_unless_drops_are_counted()
relay, partner, device = serve(), call("partner", office), call("device", field)
run_until_paired([device, partner], step=listen)

# The last is more than any of their sockets can hold.
for count in 100, 2000, 6000:
    for name, paused in ("relay", relay), ("partner", partner), ("device", device):
        burst(count, name, paused)
assert 0 < logged() <= len(partner.declared()), "the device's log is wrong"
assert not partner.has_printed("break"), "a pause was taken for a restart"
