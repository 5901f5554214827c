#!/usr/bin/env python3
"""A program hands the built caller a burst, while one of the three on its way is briefly paused.

Each packet has to be handed on or declared in a gap, and nothing follows to show what's missing.
"""
import os, re, select, signal, socket, struct, subprocess, time

PROGRAM, PORT = os.environ["PROGRAM"], int(os.environ["PORT"])
PAIR = "north:0123456789abcdef"
RELAY, DEVICE, PARTNER = [("127.0.0.1", PORT + i) for i in range(3)]
BUFFER_SIZE, SO_MEMINFO = 4 << 20, 55

field, office = [socket.socket(socket.AF_INET, socket.SOCK_DGRAM) for _ in range(2)]
for each in field, office:
    each.setsockopt(socket.SOL_SOCKET, socket.SO_RCVBUF, BUFFER_SIZE)
    each.bind(("127.0.0.1", 0))
processes, sent, heard = {}, 0, []


def start(name, arguments):
    env = {**os.environ, "PAIRS": PAIR, "PAIR": PAIR}
    with open(name, "w") as output:
        command = [PROGRAM, *arguments.split()]
        processes[name] = subprocess.Popen(command, env=env, stdout=output, stderr=output)


def call(side, listen, deliver):
    ends = "--relay %s:%d --listen %s:%d --deliver %s:%d" % (*RELAY, *listen, *deliver)
    start(side, f"call {side} --path 127.0.0.1 {ends}")


def run_until(is_done, what):
    deadline = time.monotonic() + 20
    while not is_done():
        assert time.monotonic() < deadline, what()
        while select.select([office], [], [], 0.05)[0]:
            heard.append(int.from_bytes(office.recv(2000)[:4], "big"))


def our_own_drops():
    return struct.unpack("9I", office.getsockopt(socket.SOL_SOCKET, SO_MEMINFO, 36))[8]


def declared():
    gaps = re.findall(r"^gap (\d+)-(\d+)\n", open("partner").read(), re.M)
    return sum(int(last) - int(first) + 1 for first, last in gaps)


def logged():
    return sum(map(int, re.findall(r"^dropped (\d+) packet", open("device").read(), re.M)))


def known_losses():
    return declared() + our_own_drops()


def burst(count, paused):
    global sent
    processes[paused].send_signal(signal.SIGSTOP)
    for _ in range(count):
        field.sendto(sent.to_bytes(4, "big") * 320, DEVICE)
        sent += 1
    time.sleep(0.05)
    processes[paused].send_signal(signal.SIGCONT)
    run_until(
        lambda: len(heard) + known_losses() == sent,
        lambda: f"{sent - len(heard) - known_losses()} of {count} vanished, with {paused} paused",
    )
    assert heard == sorted(set(heard)), "a packet is repeated or out of order"


try:
    our_own_drops()
except (OSError, struct.error):
    with open(os.environ["SKIP_FILE"], "w") as reason:
        reason.write("this system doesn't count what a socket drops")
    raise SystemExit

try:
    start("relay", "serve --listen %s:%d" % RELAY)
    call("partner", PARTNER, office.getsockname())
    call("device", DEVICE, field.getsockname())
    run_until(
        lambda: all("paired" in open(side).read().split() for side in ("device", "partner")),
        lambda: "the two sides weren't paired",
    )

    # The last is more than any of their sockets can hold.
    for count in 100, 2000, 6000:
        for paused in processes:
            burst(count, paused)
    assert 0 < logged() <= declared(), "the device's log is wrong"
    assert "break" not in open("partner").read().split(), "a pause was taken for a restart"
finally:
    for process in processes.values():
        process.kill()
