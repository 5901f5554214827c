"""Starts the built program for the other scripts, and reads what it prints.

It knows nothing of the protocol. Whatever it starts is killed when the script ends.
"""
import atexit, os, pathlib, re, signal, socket, struct, subprocess, sys, tempfile, time

PROGRAM, PORT = os.environ["PROGRAM"], int(os.environ["PORT"])
PAIR = "north:0123456789abcdef"
RELAY, DEVICE, PARTNER = [("127.0.0.1", PORT + i) for i in range(3)]
SO_MEMINFO = 55

started = []


class Program(subprocess.Popen):
    def __init__(self, arguments, **settings):
        self.out, self.err = tempfile.NamedTemporaryFile(), tempfile.NamedTemporaryFile()
        env = {**os.environ, **settings}
        super().__init__([PROGRAM, *arguments.split()], env=env, stdout=self.out, stderr=self.err)
        started.append(self)

    def output(self):
        return pathlib.Path(self.out.name).read_text()

    def log(self):
        return pathlib.Path(self.err.name).read_text()

    def has_printed(self, beginning):
        return any(line.startswith(beginning) for line in self.output().splitlines())

    def is_paired(self):
        return re.findall(r"^(?:un)?paired$", self.output(), re.M)[-1:] == ["paired"]

    def declared(self):
        """The numbers in its gap lines."""
        gaps = re.findall(r"^gap (\d+)-(\d+)\n", self.output(), re.M)
        return [number for first, last in gaps for number in range(int(first), int(last) + 1)]

    def processor_time(self):
        user, system = open(f"/proc/{self.pid}/stat").read().rpartition(")")[2].split()[11:13]
        return (int(user) + int(system)) / os.sysconf("SC_CLK_TCK")

    def pause(self):
        self.send_signal(signal.SIGSTOP)

    def resume(self):
        self.send_signal(signal.SIGCONT)

    def stop_cleanly(self):
        self.terminate()
        assert self.wait(10) == 0, "a program didn't stop cleanly"


def serve(options="", pairs=PAIR):
    return Program("serve --listen %s:%d " % RELAY + options, PAIRS=pairs)


def call(side, deliver, options="", paths=("127.0.0.1",), relay=RELAY, listen=None, pair=PAIR):
    """Starts a caller that hands its packets to the socket `deliver`."""
    listen = listen or {"device": DEVICE, "partner": PARTNER}[side]
    ends = "--relay %s:%d --listen %s:%d --deliver %s:%d" % (*relay, *listen, *deliver.getsockname())
    path_options = " ".join(f"--path {path}" for path in paths)
    return Program(f"call {side} {ends} {path_options} {options}", PAIR=pair)


@atexit.register
def kill_all():
    while started:
        program = started.pop()
        program.kill()
        if program.wait() > 0:  # It had already failed, and its log may say why.
            sys.stderr.write(program.log())


def run_until(is_done, failure, step=lambda: time.sleep(0.05), seconds=20):
    deadline = time.monotonic() + seconds
    while not is_done():
        assert time.monotonic() < deadline, failure
        step()


def run_until_paired(callers, **options):
    run_until(lambda: all(each.is_paired() for each in callers), "a caller wasn't paired", **options)


def bound_socket(buffer_size=None):
    each = socket.socket(socket.AF_INET, socket.SOCK_DGRAM)
    if buffer_size:
        each.setsockopt(socket.SOL_SOCKET, socket.SO_RCVBUF, buffer_size)
    each.bind(("127.0.0.1", 0))
    return each


def dropped_by(receiver):
    """How many datagrams have overflowed one of the script's own sockets."""
    return struct.unpack("9I", receiver.getsockopt(socket.SOL_SOCKET, SO_MEMINFO, 36))[8]


def skip(reason):
    pathlib.Path(os.environ["SKIP_FILE"]).write_text(reason)
    raise SystemExit


def skip_unless_drops_are_counted():
    try:
        dropped_by(bound_socket())
    except (OSError, struct.error):
        skip("this system doesn't count what a socket drops")
