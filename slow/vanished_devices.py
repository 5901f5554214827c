#!/usr/bin/env python3
"""A hundred devices vanish while their partners go on sending, beside one pair that stays.

That pair has to lose nothing, and `--resend-for 1m` may take only twice the processor time of 2s.
Nor may it lose any when they all come back, and their backlogs are sent.
This takes over three minutes and needs Linux: PROGRAM=tmp/main PORT=21000 slow/vanished_devices.py
"""
import os, select, signal, socket, subprocess, tempfile, time

PROGRAM, PORT = os.environ["PROGRAM"], int(os.environ["PORT"])
PAIRS = [f"pair-{at}:0123456789abcdef-{at}" for at in range(101)]
PER_SECOND, COUNT, VANISH_AT, RETURN_AT = 100, 6000, 500, 5000


def processor_time(process):
    user, system = open(f"/proc/{process.pid}/stat").read().rpartition(")")[2].split()[11:13]
    return (int(user) + int(system)) / os.sysconf("SC_CLK_TCK")


def start(arguments, pair=""):
    output = tempfile.NamedTemporaryFile()
    env = {**os.environ, "PAIRS": ",".join(PAIRS), "PAIR": pair}
    process = subprocess.Popen([PROGRAM, *arguments.split()], env=env, stdout=output, stderr=output)
    process.words = lambda: open(output.name).read().split()
    processes.append(process)
    return process


def call(side, at, port, paths, deliver):
    ends = f"--relay 127.0.0.1:{PORT} --listen 127.0.0.1:{port} --deliver %s:%d" % deliver.getsockname()
    return start(f"call {side} {ends}" + " --path 127.0.0.1" * paths, PAIRS[at])


def relay_time_with(resend_for, signals):
    relay = start(f"serve --listen 127.0.0.1:{PORT} --resend-for {resend_for}")
    ports = [PORT + 1 + 2 * at for at in range(len(PAIRS))]
    partners = [call("partner", at, port, 1, others) for at, port in enumerate(ports)]
    devices = [call("device", at, port + 1, 3, others if at else field) for at, port in enumerate(ports)]
    deadline = time.monotonic() + 30
    while not all("paired" in each.words() for each in partners + devices):
        assert time.monotonic() < deadline, "a caller wasn't paired"
        time.sleep(0.1)
    time.sleep(6)

    heard, began = [], time.monotonic()
    for number in range(COUNT + PER_SECOND):  # The last second is for stragglers.
        while select.select([field], [], [], max(began + number / PER_SECOND - time.monotonic(), 0))[0]:
            heard.append(int.from_bytes(field.recv(2000)[:4], "big"))
        if number in signals:
            for device in devices[1:]:
                device.send_signal(signals[number])
        for port in ports if number < COUNT else []:
            others.sendto(number.to_bytes(4, "big").ljust(172), ("127.0.0.1", port))
    seconds = processor_time(relay)
    print(f"with {resend_for}, the relay took {seconds} s, and {len(heard)} of {COUNT} arrived")
    assert heard == list(range(COUNT)), "the pair that stayed lost packets"
    assert "unpaired" not in devices[0].words(), "the pair that stayed was unpaired"
    return seconds


field, others = [socket.socket(socket.AF_INET, socket.SOCK_DGRAM) for _ in range(2)]
for each in field, others:
    each.bind(("127.0.0.1", 0))

killed, paused = {VANISH_AT: signal.SIGKILL}, {VANISH_AT: signal.SIGSTOP, RETURN_AT: signal.SIGCONT}
times = []
for setting, signals in ("2s", killed), ("1m", killed), ("1m", paused):
    processes = []
    try:
        times.append(relay_time_with(setting, signals))
    finally:
        for process in processes:
            process.kill()
            process.wait()
assert times[1] <= 2 * times[0], "the longer setting took too much time"
