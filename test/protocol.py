#!/usr/bin/env python3
"""Callers written from PROTOCOL.md alone, against the built relay, at its largest sizes."""
import copy, hmac, os, random, socket, struct, time
from harness import RELAY, run_until, serve

VERSION, PAIR_COUNT, MAX_PAYLOAD, MAX_HELD = 4, 100, 1280, 4096
HELLO, WELCOME, PACKET, GAP, PARITY, REPORT = range(1, 7)
TWICE, MAX_PATHS = 2, 8
REPORT_FIELDS = ">qQqIIQqHI??Qq"
ACK_FIELDS = ">QQH"
rng = random.Random(1)

# These stay open until the relay has stopped. It reports to a silent caller for ten seconds, and
# the system could give a closed socket's port to a new one, here or in another script.
sockets = []


def connected_socket():
    each = socket.socket(socket.AF_INET, socket.SOCK_DGRAM)
    each.connect(RELAY)
    sockets.append(each)
    return each


def name(pair):
    return f"{pair:032}"


def secret(pair):
    return f"the secret of pair {pair}"


def sign(key, message):
    return message + hmac.digest(key, message, "sha256")[:16]


def micros():
    return time.monotonic_ns() // 1000


class Caller:
    """It has one path, and keeps what it's sent in the order of arrival."""

    def __init__(self, pair, is_partner, stranger=None, options=0):
        self.path, self.options = 0, options
        self.stranger = stranger  # a socket that gets a copy of each frame to the relay first
        self.socket = connected_socket()
        self.socket.setsockopt(socket.SOL_SOCKET, socket.SO_RCVBUF, 1 << 20)
        self.socket.settimeout(10)
        key, nonce = secret(pair).encode(), rng.randbytes(8)
        hello = bytes([VERSION, HELLO]) + name(pair).encode() + bytes([is_partner]) + nonce
        hello += bytes(16)
        self.socket.send(sign(key, hello))
        welcome = self.socket.recv(2000)
        self.session = welcome[2:10] + nonce
        assert welcome == sign(key, bytes([VERSION, WELCOME]) + self.session)
        self.own_key = hmac.digest(key, b"caller" + self.session, "sha256")
        self.relay_key = hmac.digest(key, b"relay" + self.session, "sha256")
        self.socket.setblocking(False)
        self.serial = self.newest = self.arrived_at = self.frames = self.bytes = self.reported_at = 0
        self.is_paired, self.items, self.parities, self.ack = False, [], [], b""

    def on_path(self, path):
        """Another path of this session, which mustn't have sent a frame yet."""
        other = copy.copy(self)
        other.path, other.socket, other.items, other.parities = path, connected_socket(), [], []
        other.socket.setblocking(False)
        return other

    def send(self, kind, body):
        self.serial += 1
        header = bytes([VERSION, kind]) + self.session
        header += struct.pack(">BBQ", self.path, self.options, self.serial)
        datagram = sign(self.own_key, header + body)
        if self.stranger:
            self.stranger.send(datagram)
        self.socket.send(datagram)

    def send_packet(self, number, payload):
        self.send(PACKET, struct.pack(">Q", number) + payload)

    def poll(self):
        try:
            while True:
                self.receive(self.socket.recv(2000))
        except BlockingIOError:
            pass
        if micros() - self.reported_at >= 100_000:
            self.reported_at = micros()
            receipt = self.newest, self.arrived_at, self.frames, self.bytes
            fields = micros(), *receipt, 0, 0, 0, 1000, True, False, 0, 500_000
            self.send(REPORT, struct.pack(REPORT_FIELDS, *fields))

    def receive(self, datagram):
        assert datagram == sign(self.relay_key, datagram[:-16]) and datagram[2:18] == self.session
        kind, body = datagram[1], datagram[28:-16]
        self.newest, self.arrived_at = int.from_bytes(datagram[20:28], "big"), micros()
        self.frames += 1
        self.bytes += len(datagram)
        if kind == PACKET:
            self.items.append((int.from_bytes(body[:8], "big"), body[8:]))
        elif kind == GAP:
            self.items.append(struct.unpack(">QQ", body))
        elif kind == PARITY:
            self.parities.append(body)
        else:
            self.is_paired, self.paired_with, wait = struct.unpack_from(REPORT_FIELDS, body)[-3:]
            assert wait == 60_000_000, "the relay's wait is wrong"
            self.ack = body[struct.calcsize(REPORT_FIELDS) :]


def parity(first, payloads):
    size, total, longest = 0, 0, max(map(len, payloads))
    for payload in payloads:
        size ^= len(payload)
        total ^= int.from_bytes(payload, "little")
    return struct.pack(">QBH", first, len(payloads), size) + total.to_bytes(longest, "little")


def poll_until(callers, is_done, failure):
    def poll():
        for caller in callers:
            caller.poll()
        time.sleep(0.001)

    run_until(lambda: all(is_done(caller) for caller in callers), failure, poll)


def join(pairs):
    callers = [Caller(pair, is_partner) for pair in pairs for is_partner in (False, True)]
    poll_until(callers, lambda caller: caller.is_paired, "a caller wasn't paired")
    return callers


def everyone_talks_at_once():
    callers = join(range(PAIR_COUNT))
    groups = [[rng.randbytes(size) for size in (MAX_PAYLOAD, 0, 77, 500)] for _ in callers]
    for at, caller in enumerate(callers):
        caller.send(PARITY, parity(0, groups[at]))
        for number in (3, 2, 1, 0):
            if number != at % 4:
                caller.send_packet(number, groups[at][number])
        for each in callers:
            each.poll()
    poll_until(callers, lambda caller: caller.parities, "a group didn't arrive")
    for at, caller in enumerate(callers):
        assert caller.paired_with.to_bytes(8, "big") == callers[at ^ 1].session[:8]
        assert caller.items == list(enumerate(groups[at ^ 1]))
        assert caller.parities == [parity(0, groups[at ^ 1])]


def the_relay_says_what_it_has():
    device, _ = join([3])
    for number in 0, 2, 3, 10:
        device.send_packet(number, b"")
    expected = struct.pack(ACK_FIELDS, 1, 2, 9) + struct.pack(">HQ", 0b11000000_10000000, 11)
    poll_until([device], lambda _: device.ack[:-8] == expected, "the acknowledgment is wrong")


def a_caller_who_asks_is_sent_each_packet_by_two_paths():
    device, partner = Caller(4, False, options=TWICE), Caller(4, True)
    paths = [device.on_path(path) for path in range(MAX_PATHS)]
    callers = [*paths, partner]
    poll_until(callers, lambda caller: caller.is_paired, "a caller wasn't paired")
    settled_at = micros() + 500_000
    poll_until(callers, lambda caller: caller.arrived_at > settled_at, "a path fell silent")
    packets = [(number, rng.randbytes(MAX_PAYLOAD)) for number in range(200)]
    for packet in packets:
        partner.send_packet(*packet)
        poll_until(callers, lambda _: sum(packet in p.items for p in paths) == 2, "not sent twice")
    assert sorted(item for path in paths for item in path.items) == sorted(packets * 2)


def a_full_buffer_gives_up_early():
    device, partner = callers = join([0])
    for number in range(1, MAX_HELD + 2):
        assert partner.items == []
        device.send_packet(number, bytes(MAX_PAYLOAD))
        if number % 16 == 0:
            time.sleep(0.002)
            partner.poll()
    poll_until(callers, lambda _: len(partner.items) >= 2, "the gap and a packet didn't come")
    assert partner.items[:2] == [(0, 0), (1, bytes(MAX_PAYLOAD))]


def a_stranger_who_copies_frames_gets_no_data():
    stranger = connected_socket()
    device, partner = callers = [Caller(2, False, stranger), Caller(2, True)]
    poll_until(callers, lambda caller: caller.is_paired, "a stranger kept a caller out")
    for number in range(200):
        partner.send_packet(number, b"private")
        poll_until(callers, lambda _: len(device.items) > number, "a packet was diverted")
        time.sleep(0.005)
    assert device.items == [(number, b"private") for number in range(200)]
    try:
        while True:
            assert stranger.recv(2000, socket.MSG_DONTWAIT)[1] == REPORT, "a stranger got data"
    except BlockingIOError:
        pass


def junk_gets_no_reply():
    device, partner = join([1])
    stranger = connected_socket()
    for _ in range(50_000):
        header = bytes([VERSION, rng.randrange(8)]) + device.session + bytes(2)
        stranger.send(header[: rng.choice((0, 2, 20, 20))] + rng.randbytes(rng.randrange(1500)))
    stranger.send(bytes(65_507))
    time.sleep(0.5)
    device.is_paired = partner.is_paired = False
    poll_until([device, partner], lambda caller: caller.is_paired, "the flood ended the call")
    device.send_packet(0, b"still here")
    poll_until([device, partner], lambda _: partner.items, "nothing arrived after the flood")
    assert partner.items == [(0, b"still here")]
    try:
        assert not stranger.recv(2000, socket.MSG_DONTWAIT), "a stranger got a reply"
    except BlockingIOError:
        pass


def relay_time_while_idle():
    before = relay.processor_time()
    time.sleep(2)
    return relay.processor_time() - before


def packets_kept_for_vanished_devices_take_no_time():
    partners = join(range(PAIR_COUNT))[1::2]
    with_none_kept = relay_time_while_idle()
    for partner in partners:
        for number in range(MAX_HELD):
            partner.send_packet(number, b"")
            if number % 128 == 0:
                time.sleep(0.0005)
    with_all_kept = relay_time_while_idle()
    assert with_all_kept <= 2 * with_none_kept + 0.1, f"{with_all_kept} s, against {with_none_kept} s"


pairs = ",".join(f"{name(pair)}:{secret(pair)}" for pair in range(PAIR_COUNT))
relay = serve("--max-wait 1m --resend-for 1m", pairs)
run_until(lambda: relay.output().startswith("listening"), "the relay didn't start")
everyone_talks_at_once()
the_relay_says_what_it_has()
a_caller_who_asks_is_sent_each_packet_by_two_paths()
a_full_buffer_gives_up_early()
a_stranger_who_copies_frames_gets_no_data()
junk_gets_no_reply()
if os.path.exists("/proc/self/stat"):
    packets_kept_for_vanished_devices_take_no_time()
relay.stop_cleanly()
