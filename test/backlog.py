#!/usr/bin/env python3
"""The largest backlog, through the built programs: more full packets than an end may keep.

They're numbered while a hop's far end is paused. The latest 4,096 have to arrive once it's back,
though they overflow its socket, and the rest have to be declared.
"""
import os, re, select, signal, socket, struct, subprocess, time

PROGRAM, PORT = os.environ["PROGRAM"], int(os.environ["PORT"])
PAIR = "north:0123456789abcdef"
RELAY, DEVICE, PARTNER = [("127.0.0.1", PORT + i) for i in range(3)]
COUNT, KEPT, SO_MEMINFO = 5000, 4096, 55

field, office = [socket.socket(socket.AF_INET, socket.SOCK_DGRAM) for _ in range(2)]
for each in field, office:
    each.setsockopt(socket.SOL_SOCKET, socket.SO_RCVBUF, 4 << 20)
    each.bind(("127.0.0.1", 0))
processes, heard = {}, []


def start(name, arguments):
    env = {**os.environ, "PAIRS": PAIR, "PAIR": PAIR}
    with open(name, "w") as output:
        command = [PROGRAM, *arguments.split(), "--max-wait", "5s", "--resend-for", "1m"]
        processes[name] = subprocess.Popen(command, env=env, stdout=output)


def call(side, listen, deliver):
    ends = "--relay %s:%d --listen %s:%d --deliver %s:%d" % (*RELAY, *listen, *deliver)
    start(side, f"call {side} --path 127.0.0.1 --report-every 100ms {ends}")


def payload(number):
    return number.to_bytes(4, "big") * 320


def run_until(is_done, what):
    deadline = time.monotonic() + 30
    while not is_done():
        assert time.monotonic() < deadline, what
        while select.select([office], [], [], 0.01)[0]:
            packet = office.recv(2000)
            heard.append(int.from_bytes(packet[:4], "big"))
            assert packet == payload(heard[-1]), "a packet was changed"


def is_paired(side):
    return re.findall(r"^(?:un)?paired$", open(side).read(), re.M)[-1:] == ["paired"]


def our_own_drops():
    return struct.unpack("9I", office.getsockopt(socket.SOL_SOCKET, SO_MEMINFO, 36))[8]


def declared():
    gaps = re.findall(r"^gap (\d+)-(\d+)\n", open("partner").read(), re.M)
    return [number for first, last in gaps for number in range(int(first), int(last) + 1)]


def outage(paused, first):
    run_until(lambda: is_paired("device") and is_paired("partner"), "the two weren't paired")
    processes[paused].send_signal(signal.SIGSTOP)
    run_until(lambda: not is_paired("device"), "the pause wasn't noticed")
    for count in range(first + 1, first + COUNT + 1):
        field.sendto(payload(count - 1), DEVICE)
        if count % 125 == 0:  # More could overflow the device's own socket.
            run_until(lambda: f"packets {count}," in open("device").read(), "its count is wrong")
    processes[paused].send_signal(signal.SIGCONT)
    run_until(
        lambda: len(heard) + len(declared()) + our_own_drops() == first + COUNT, "a packet vanished"
    )
    lost = [number - first for number in declared() if number >= first]
    assert lost == list(range(COUNT - KEPT)), f"{len(lost)} were lost, with {paused} paused"
    assert heard == sorted(set(heard)), "a packet is repeated or out of order"


try:
    our_own_drops()
except (OSError, struct.error):
    with open(os.environ["SKIP_FILE"], "w") as reason:
        reason.write("this system doesn't count what a socket drops")
    raise SystemExit

try:
    start("relay", "serve --listen %s:%d" % RELAY)
    call("partner", PARTNER, office.getsockname())
    call("device", DEVICE, field.getsockname())
    outage("relay", 0)
    outage("partner", COUNT)
finally:
    for process in processes.values():
        process.kill()
