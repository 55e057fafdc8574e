#!/usr/bin/env python3
"""Runs the built server at its limits, with a client that's written from PROTOCOL.md alone.

There are 1,000 controllers, routes of 32 relays and an image of 16 MiB. Each scenario has a server
and data of its own, and runs even if an earlier one fails.
"""
import hashlib, hmac, itertools, json, os, socket, struct, subprocess, sys, time, traceback

PROGRAM, ADDRESS = os.environ["PROGRAM"], "127.0.0.1:" + os.environ["PORT"]
KEY = os.environ["GROVE_KEY"] = "a key for the largest grove"
WAIT, UP_TO_DATE, DOWNLOAD, RESTART = 0, 2, 3, 4
TRUNK = list(range(1, 33))  # Every other controller is behind all of these.
ALLOWANCE, SHARED_ALLOWANCE = 40, 200

image = os.urandom(16 << 20)
digest = hashlib.sha256(image).digest()
with open("image.bin", "wb") as file:
    file.write(image)

# A sharer's flash, when it asks for the whole image in 128 runs that overlap.
RUNS = b"".join(struct.pack(">HH", first, 65535) for first in reversed(range(128)))
WANTS_EVERYTHING = b"\x01" + digest + struct.pack(">HB", 0, 128) + RUNS
EMPTY, WHOLE = b"\x00", b"\x02" + digest

sequences = itertools.count(1)


def write_config(trunk_allowance, other_allowance, keep=False, oldest_relayed=2, version=2):
    trunk = {"id": 1, "allowance": trunk_allowance}
    with open("grove.json", "w") as file:
        json.dump({
            "release": {
                "image": "image.bin",
                "sha256": digest.hex(),
                "version": version,
                "oldest_relayed": oldest_relayed,
            },
            "office_allowance": other_allowance,
            "allowance": other_allowance,
            "controllers": [trunk] + [{"id": i, "keep": keep} for i in range(2, 1001)],
        }, file)


def seal(body):
    return hmac.digest(KEY.encode(), body, "sha256")


def counted(layout, items):
    return bytes([len(items)]) + b"".join(struct.pack(layout, *item) for item in items)


def status():
    return subprocess.check_output([PROGRAM, "status", "--server", ADDRESS], text=True)


class Server:
    """The built program on a folder of data, and the radio that calls it."""

    def __init__(self, data):
        self.data, self.process, self.radio = data, None, None

    def start(self):
        options = ["--listen", ADDRESS, "--config", "grove.json", "--data", self.data]
        self.process = subprocess.Popen([PROGRAM, "serve", *options], stdout=subprocess.PIPE)
        assert self.process.stdout.readline().startswith(b"listening")

        # It's a new socket, since blocks from the last start may still be waiting in the old one.
        self.radio = socket.socket(socket.AF_INET, socket.SOCK_DGRAM)
        self.radio.connect(("127.0.0.1", int(os.environ["PORT"])))
        self.radio.settimeout(20)
        self.radio.setsockopt(socket.SOL_SOCKET, socket.SO_RCVBUF, 4 << 20)  # A round is one burst.

    def stop(self):
        self.process.terminate()
        assert self.process.wait(10) == 0

    def kill(self):
        if self.process:
            self.process.kill()
            self.process.wait()

    def receive(self):
        datagram = self.radio.recv(2000)
        assert datagram[-32:] == seal(datagram[:-32])
        return datagram[:-32]

    def check_in(self, controller, version=1, flash=WHOLE, kind=1, blocks=None):
        """Returns the advice's number and its fields. Any blocks that come first go in `blocks`."""
        sender = struct.pack(">HII", controller, 1, next(sequences))
        firmware = struct.pack(">IIH", version, 1, 30)
        route = counted(">H", [(hop,) for hop in TRUNK[:controller - 1]])
        waterings = counted(">II", [(3600 * hour, 600) for hour in range(1, 9)])
        body = bytes([kind]) + sender + firmware + route + waterings + flash
        self.radio.send(body + seal(body))
        answer = self.receive()
        while blocks is not None and answer[0] != 2:
            blocks.append((time.monotonic(), answer))
            answer = self.receive()
        assert answer[:11] == b"\x02" + sender
        return answer[11], answer[12:]


def status_across_start(server):
    """Carries the datagrams of a status, and starts the server again halfway through."""
    with socket.socket(socket.AF_INET, socket.SOCK_DGRAM) as between, open("report", "w+") as out:
        between.bind(("127.0.0.1", 0))
        between.settimeout(0.1)
        command = [PROGRAM, "status", "--server", "127.0.0.1:%d" % between.getsockname()[1]]
        client, count = subprocess.Popen(command, stdout=out), 0
        while client.poll() is None:
            try:
                request, sender = between.recvfrom(2000)
            except socket.timeout:
                continue
            count += 1
            if count == 60:
                server.stop()
                server.start()
            server.radio.send(request)
            between.sendto(server.radio.recv(2000), sender)
        assert client.returncode == 0
        out.seek(0)
        return out.read()


def named_by(datagram):
    """Checks a block of either kind, and returns its number and the ids that it names."""
    count, at = {3: (1, 1), 7: (datagram[1], 2)}[datagram[0]]
    *ids, version, number, size = struct.unpack_from(f">{count}HIHH", datagram, at)
    assert ids == sorted(set(ids)) and (count > 1) == (datagram[0] == 7)
    assert (version, size) == (2, 512)
    assert datagram[at + 2 * count + 8:] == image[number * 512:][:512]
    return number, ids


def rounds_in(blocks):
    rounds, last_at = [], 0
    for at, datagram in blocks:
        if at - last_at > 0.5:
            rounds.append([])
        rounds[-1].append(named_by(datagram))
        last_at = at
    return rounds


def old_firmware_is_updated_through_a_kill(server):
    write_config(ALLOWANCE, 100_000)
    server.start()
    for controller in range(1, 1000):
        assert server.check_in(controller) == (WAIT, b"")

    # The last 128 blocks take four rounds to get through controller 1.
    wanted = range(32768 - 128, 32768)
    partial = b"\x01" + digest + struct.pack(">H", wanted[0]) + counted(">H", [(n,) for n in wanted])
    asked_at = time.monotonic()
    offer = struct.pack(">III", 2, 2, len(image)) + digest
    assert server.check_in(1000, flash=partial) == (DOWNLOAD, offer)
    for count, number in enumerate(wanted):
        header = b"\x03" + struct.pack(">HIHH", 1000, 2, number, 512)
        assert server.receive() == header + image[number * 512:][:512]
        assert time.monotonic() - asked_at >= count // ALLOWANCE

    server.kill()
    server.start()
    report = status()
    assert "Branch 1: held up by" in report and report.count("restarts after") == len(TRUNK)
    assert "  1000 on version 1 has 32640 of 32768 blocks\n" in report

    # The pause after the start lasts until the last of them has called in.
    assert report.splitlines()[1].endswith("Z, after a start of the server")
    for controller in range(1000, 0, -1):
        assert server.check_in(controller) == (WAIT, b"")

    for controller in range(1000, 0, -1):
        if controller > 1:
            assert server.check_in(min(controller - 1, TRUNK[-1])) == (WAIT, b"")
        assert server.check_in(controller) == (RESTART, digest + struct.pack(">H", 5))
        assert server.check_in(controller, version=2, flash=EMPTY) == (UP_TO_DATE, b"")

    assert status().startswith("Version 2: 1000 of 1000 controllers updated\n\nBranch 1: updated\n")


def a_status_spans_a_start(server):
    write_config(ALLOWANCE, 100_000)
    server.start()
    for controller in range(1, 1001):
        assert server.check_in(controller, version=2, flash=EMPTY) == (UP_TO_DATE, b"")

    assert status_across_start(server).startswith("Version 2: 1000 of 1000 controllers updated\n")
    write_config(ALLOWANCE, 100_000, version=3)
    report = status_across_start(server)
    assert report.startswith("Version 3: 0 of 1000 controllers updated\n")
    assert "is up to date" not in report
    server.stop()


def sharers_all_ask_for_the_whole_image(server):
    write_config(SHARED_ALLOWANCE, SHARED_ALLOWANCE)
    server.start()
    blocks = []

    def ask_promptly(controller):
        asked_at = time.monotonic()
        advice, _ = server.check_in(controller, flash=WANTS_EVERYTHING, kind=6, blocks=blocks)
        assert advice == DOWNLOAD
        assert time.monotonic() - asked_at < 1

    for controller in range(1, 1001):
        ask_promptly(controller)

    # One keeps calling through five more rounds. The last may be cut short, and isn't counted.
    until = time.monotonic() + 30
    enough = len(blocks) + 5 * SHARED_ALLOWANCE
    while len(blocks) <= enough:
        assert time.monotonic() < until
        ask_promptly(1000)
        time.sleep(0.01)

    rounds = rounds_in(blocks)[:-1]
    assert len(rounds) >= 5 and all(len(copies) == SHARED_ALLOWANCE for copies in rounds)
    assert max(len(ids) for _, ids in rounds[-1]) == 255

    # Nobody is sent a block twice, except the one that kept asking afresh.
    everything_sent = [copy for copies in rounds for copy in copies]
    sent = [(number, each) for number, ids in everything_sent for each in ids if each != 1000]
    assert len(sent) == len(set(sent))
    assert "unshared" not in status()


def all_but_one_are_kept_back(server):
    # They're marked in the middle of a download.
    write_config(SHARED_ALLOWANCE, SHARED_ALLOWANCE)
    server.start()
    for controller in range(1, 1001):
        assert server.check_in(controller, flash=WANTS_EVERYTHING, kind=6, blocks=[])[0] == DOWNLOAD

    # Controller 1 goes ahead without the other 999, but only if the release can relay for them.
    for oldest_relayed, advice in [(2, WAIT), (1, RESTART)]:
        server.stop()
        write_config(100_000, 100_000, keep=True, oldest_relayed=oldest_relayed)
        server.start()
        for controller in range(2, 1001):
            assert server.check_in(controller, flash=WANTS_EVERYTHING, kind=6) == (WAIT, b"")

        time.sleep(1.5)  # A round goes by, and a block in it would come before this answer.
        assert server.check_in(1)[0] == advice
        assert status().count(" on version 1 is kept back\n") == 999

    assert server.check_in(1, version=2, flash=EMPTY) == (UP_TO_DATE, b"")
    assert status().startswith(
        "Version 2: 1 of 1000 controllers updated\n\nBranch 1: updated, except for those kept back\n"
    )


def passes(scenario):
    server = Server(data=scenario.__name__)
    try:
        scenario(server)
        return True
    except Exception:
        traceback.print_exc()
        return False
    finally:
        server.kill()


SCENARIOS = [
    old_firmware_is_updated_through_a_kill,
    a_status_spans_a_start,
    sharers_all_ask_for_the_whole_image,
    all_but_one_are_kept_back,
]

failed = [scenario.__name__ for scenario in SCENARIOS if not passes(scenario)]
if failed:
    sys.exit("These failed: " + ", ".join(failed))
