#!/usr/bin/env python3
"""The built caller is given addresses that this machine doesn't have, and ones that are mistakes."""
import select, socket, time
from harness import DEVICE, PARTNER, PORT, bound_socket, call, run_until, run_until_paired, serve, skip

MISSING = "192.0.2.1"
NO_INTERFACE = "fe80::1%unplugged0"

field, office = bound_socket(), bound_socket()


def mistakes_are_refused():
    for path in "300.1.1.1", "modem.example":
        assert call("device", field, paths=[path]).wait(10) == 2
    assert call("device", field, listen=(MISSING, PORT)).wait(10) == 1


def the_other_paths_carry_the_call():
    serve()
    partner = call("partner", office)
    paths = "127.0.0.2", MISSING, "127.0.0.3"
    device = call("device", field, f"--backup {NO_INTERFACE} --report-every 1s", paths)
    run_until_paired([device, partner])
    for number in range(100):
        for sender, to, receiver in (field, DEVICE, office), (office, PARTNER, field):
            sender.sendto(bytes([number]), to)
            assert select.select([receiver], [], [], 10)[0], "a packet was lost"
            assert receiver.recv(2000) == bytes([number])
    for line in "path 0 up", "path 1 down", "path 2 up", "backup 3 down":
        run_until(lambda: device.has_printed(line), f"the device didn't print '{line}'")
    for address in MISSING, NO_INTERFACE:
        assert (device.output() + device.log()).count(address) == 1, f"{address} isn't logged once"


def it_waits_with_no_address_at_all():
    alone = call("device", field, paths=[MISSING], listen=("127.0.0.1", PORT + 3))
    time.sleep(5)
    assert alone.poll() is None and not alone.has_printed("joined")
    alone.stop_cleanly()


try:
    socket.socket(socket.AF_INET, socket.SOCK_DGRAM).bind((MISSING, 0))
except OSError:
    pass
else:
    skip(f"this machine can use {MISSING}")

mistakes_are_refused()
the_other_paths_carry_the_call()
it_waits_with_no_address_at_all()
