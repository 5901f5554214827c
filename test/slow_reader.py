#!/usr/bin/env python3
"""The office's program has Linux's usual receive buffer, and spends 0.2 ms on each packet.

It has to get every packet that isn't declared lost. So that a busy machine can't fail the test, the
packets go to a large buffer, and that program is worked out from when the system got each one.
"""
import os, select, socket, struct, time
from harness import DEVICE, RELAY, bound_socket, call, run_until, run_until_paired, serve, skip

PACKET, PARITY, SO_TIMESTAMPNS = 3, 5, 35
PACKET_SIZE, BUFFERED_PACKETS, TIME_PER_PACKET = 1200, 92, 0.0002


class Hop:
    """A caller's line to the relay. It loses the packet `lost`, and the parity that covers it."""

    def __init__(self):
        self.socket, self.caller, self.lost, self.is_cut = bound_socket(4 << 20), None, -1, False

    def carry(self):
        datagram, sender = self.socket.recvfrom(2000)
        if sender != RELAY:
            self.caller = sender
        if self.is_cut:
            return
        count = datagram[36] if datagram[1] == PARITY else int(datagram[1] == PACKET)
        if not 0 <= self.lost - int.from_bytes(datagram[28:36], "big") < count:
            self.socket.sendto(datagram, self.caller if sender == RELAY else RELAY)


field, office, first_hop, second_hop = bound_socket(4 << 20), bound_socket(4 << 20), Hop(), Hop()
arrivals, sent = [], 0


def step():
    hops = {hop.socket: hop for hop in (first_hop, second_hop)}
    for ready in select.select([office, *hops], [], [], 0.0005)[0]:
        if ready is office:
            packet, [(_, _, stamp)], _, _ = office.recvmsg(2000, 64)
            seconds, nanos = struct.unpack("qq", stamp)
            arrivals.append((int.from_bytes(packet[:4], "big"), seconds + nanos / 1e9))
        else:
            hops[ready].carry()


def declared_from(first):
    return [number for number in partner.declared() if number >= first]


def read_slowly():
    numbers, busy_until = [], 0
    for number, at in arrivals:
        if busy_until - at < BUFFERED_PACKETS * TIME_PER_PACKET:
            busy_until = max(busy_until, at) + TIME_PER_PACKET
            numbers.append(number)
    return numbers


def stream(count, per_second, lossy_hop=None, paused=None, cut_hop=None):
    """At the hundredth packet, a hop loses it or is cut for 3 s, or a program pauses for 400 ms."""
    global sent
    first, began = sent, time.monotonic()
    if lossy_hop:
        lossy_hop.lost = first + 100
    arrivals.clear()
    for at in range(count):
        run_until(lambda: time.monotonic() >= began + at / per_second, "the clock stopped", step)
        if paused and at == 100:
            paused.pause()
        if paused and at == 100 + per_second * 4 // 10:
            paused.resume()
        if cut_hop:
            cut_hop.is_cut = 100 <= at < 100 + per_second * 3
        field.sendto(sent.to_bytes(4, "big").ljust(PACKET_SIZE), DEVICE)
        sent += 1
    run_until(lambda: len(arrivals) + len(declared_from(first)) >= count, "a packet didn't come", step)
    if lossy_hop:
        assert declared_from(first) == [lossy_hop.lost], "the gap is wrong"
    heard, expected = read_slowly(), [number for number, _ in arrivals]
    assert heard == expected, f"{len(expected) - len(heard)} of {count} vanished"
    assert heard == sorted(set(heard)), "a packet is repeated or out of order"


if os.uname().sysname != "Linux":
    skip("this reads Linux's times of arrival")

office.setsockopt(socket.SOL_SOCKET, SO_TIMESTAMPNS, 1)
relay = serve()
partner = call("partner", office, relay=second_hop.socket.getsockname())
device = call("device", field, relay=first_hop.socket.getsockname())
run_until_paired([device, partner], step=step)

stream(1500, 500, first_hop)
for hop in first_hop, second_hop:
    stream(1000, 1000, hop)
for program in relay, partner, device:
    stream(1000, 1000, paused=program)
stream(4500, 1000, cut_hop=first_hop)
