#!/usr/bin/env python3
"""The largest backlog, through the built programs: more full packets than an end may keep.

They're numbered while a hop's far end is paused. The latest 4,096 have to arrive once it's back,
though they overflow its socket, and the rest have to be declared.
"""
import select
from harness import DEVICE, bound_socket, call, dropped_by, run_until, run_until_paired, serve
from harness import skip_unless_drops_are_counted

COUNT, KEPT = 5000, 4096
SETTINGS = "--max-wait 5s --resend-for 1m"

field, office, heard = bound_socket(4 << 20), bound_socket(4 << 20), []


def payload(number):
    return number.to_bytes(4, "big") * 320


def listen():
    while select.select([office], [], [], 0.01)[0]:
        packet = office.recv(2000)
        heard.append(int.from_bytes(packet[:4], "big"))
        assert packet == payload(heard[-1]), "a packet was changed"


def listen_until(is_done, failure):
    run_until(is_done, failure, listen, seconds=30)


def accounted_for():
    return len(heard) + len(partner.declared()) + dropped_by(office)


def outage(paused, first):
    run_until_paired([device, partner], step=listen, seconds=30)
    paused.pause()
    listen_until(lambda: not device.is_paired(), "the pause wasn't noticed")
    for count in range(first + 1, first + COUNT + 1):
        field.sendto(payload(count - 1), DEVICE)
        if count % 125 == 0:  # More could overflow the device's own socket.
            listen_until(lambda: device.has_printed(f"packets {count},"), "its count is wrong")
    paused.resume()
    listen_until(lambda: accounted_for() == first + COUNT, "a packet vanished")
    lost = [number - first for number in partner.declared() if number >= first]
    assert lost == list(range(COUNT - KEPT)), f"{len(lost)} were lost"
    assert heard == sorted(set(heard)), "a packet is repeated or out of order"


skip_unless_drops_are_counted()
relay = serve(SETTINGS)
partner = call("partner", office, f"{SETTINGS} --report-every 100ms")
device = call("device", field, f"{SETTINGS} --report-every 100ms")
outage(relay, 0)
outage(partner, COUNT)
