#!/usr/bin/env python3
"""The built caller is given addresses that this machine doesn't have, and ones that are mistakes."""
import os, select, socket, subprocess, time

PROGRAM, PORT = os.environ["PROGRAM"], int(os.environ["PORT"])
PAIR = "north:0123456789abcdef"
RELAY, DEVICE, PARTNER, ALONE = [("127.0.0.1", PORT + i) for i in range(4)]
MISSING = "192.0.2.1"
NO_INTERFACE = "fe80::1%unplugged0"

field, office, spare = [socket.socket(socket.AF_INET, socket.SOCK_DGRAM) for _ in range(3)]
for each in field, office:
    each.bind(("127.0.0.1", 0))
processes = []


def start(name, arguments):
    env = {**os.environ, "PAIRS": PAIR, "PAIR": PAIR}
    with open(name, "w") as output:
        command = [PROGRAM, *arguments.split()]
        processes.append(subprocess.Popen(command, env=env, stdout=output, stderr=output))
    return processes[-1]


def call(name, options, listen, program=field):
    ends = "--relay %s:%d --listen %s:%d --deliver %s:%d" % (*RELAY, *listen, *program.getsockname())
    return start(name, f"call {options} {ends}")


def wait_for_line(name, beginning):
    deadline = time.monotonic() + 20
    while not any(line.startswith(beginning) for line in open(name)):
        assert time.monotonic() < deadline, f"no '{beginning}' in: {open(name).read()}"
        time.sleep(0.05)


def mistakes_are_refused():
    for path in "300.1.1.1", "modem.example":
        assert call("mistake", f"device --path {path}", DEVICE).wait(10) == 2
    assert call("mistake", "device --path 127.0.0.1", (MISSING, PORT)).wait(10) == 1


def the_other_paths_carry_the_call():
    start("relay", "serve --listen %s:%d" % RELAY)
    call("partner", "partner --path 127.0.0.1", PARTNER, office)
    paths = f"--path 127.0.0.2 --path {MISSING} --path 127.0.0.3 --backup {NO_INTERFACE}"
    call("device", f"device {paths} --report-every 1s", DEVICE)
    for name in "device", "partner":
        wait_for_line(name, "paired")
    for number in range(100):
        for sender, to, receiver in (field, DEVICE, office), (office, PARTNER, field):
            sender.sendto(bytes([number]), to)
            assert select.select([receiver], [], [], 10)[0], "a packet was lost"
            assert receiver.recv(2000) == bytes([number])
    for line in "path 0 up", "path 1 down", "path 2 up", "backup 3 down":
        wait_for_line("device", line)
    for address in MISSING, NO_INTERFACE:
        assert open("device").read().count(address) == 1, f"{address} isn't logged once"


def it_waits_with_no_address_at_all():
    alone = call("alone", f"device --path {MISSING}", ALONE)
    time.sleep(5)
    assert alone.poll() is None and "joined" not in open("alone").read()
    alone.terminate()
    assert alone.wait(10) == 0


try:
    spare.bind((MISSING, 0))
except OSError:
    pass
else:
    with open(os.environ["SKIP_FILE"], "w") as reason:
        reason.write(f"this machine can use {MISSING}")
    raise SystemExit

try:
    mistakes_are_refused()
    the_other_paths_carry_the_call()
    it_waits_with_no_address_at_all()
finally:
    for process in processes:
        process.kill()
