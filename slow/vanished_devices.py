#!/usr/bin/env python3
"""A hundred devices vanish while their partners go on sending, beside one pair that stays.

That pair has to lose nothing, and `--resend-for 1m` may take only twice the processor time of 2s.
Nor may it lose any when they all come back, and their backlogs are sent.
This takes over three minutes and needs Linux: PROGRAM=tmp/main PORT=21000 slow/vanished_devices.py
"""
import pathlib, select, signal, sys, time

sys.path.insert(0, str(pathlib.Path(__file__).resolve().parent.parent / "test"))
from harness import PORT, bound_socket, call, kill_all, run_until_paired, serve

PAIRS = [f"pair-{at}:0123456789abcdef-{at}" for at in range(101)]
PER_SECOND, COUNT, VANISH_AT, RETURN_AT = 100, 6000, 500, 5000


def call_in_pair(at, side, port, path_count, deliver):
    paths = ["127.0.0.1"] * path_count
    return call(side, deliver, paths=paths, listen=("127.0.0.1", port), pair=PAIRS[at])


def relay_time_with(resend_for, signals):
    relay = serve(f"--resend-for {resend_for}", ",".join(PAIRS))
    ports = [PORT + 1 + 2 * at for at in range(len(PAIRS))]
    partners = [call_in_pair(at, "partner", port, 1, others) for at, port in enumerate(ports)]
    devices = [
        call_in_pair(at, "device", port + 1, 3, others if at else field) for at, port in enumerate(ports)
    ]
    run_until_paired(partners + devices, seconds=30)
    time.sleep(6)

    heard, began = [], time.monotonic()
    for number in range(COUNT + PER_SECOND):  # The last second is for stragglers.
        while select.select([field], [], [], max(began + number / PER_SECOND - time.monotonic(), 0))[0]:
            heard.append(int.from_bytes(field.recv(2000)[:4], "big"))
        if number in signals:
            for device in devices[1:]:
                device.send_signal(signals[number])
        for port in ports if number < COUNT else []:
            others.sendto(number.to_bytes(4, "big").ljust(172), ("127.0.0.1", port))
    seconds = relay.processor_time()
    print(f"with {resend_for}, the relay took {seconds} s, and {len(heard)} of {COUNT} arrived")
    assert heard == list(range(COUNT)), "the pair that stayed lost packets"
    assert not devices[0].has_printed("unpaired"), "the pair that stayed was unpaired"
    kill_all()
    return seconds


field, others = bound_socket(), bound_socket()
killed, paused = {VANISH_AT: signal.SIGKILL}, {VANISH_AT: signal.SIGSTOP, RETURN_AT: signal.SIGCONT}
with_2s, with_1m = relay_time_with("2s", killed), relay_time_with("1m", killed)
relay_time_with("1m", paused)
assert with_1m <= 2 * with_2s, "the longer setting took too much time"
