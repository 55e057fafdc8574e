#!/usr/bin/env python3
"""Times the built server before and after a real outage, with 1,000 controllers whose routes cross.

It takes 11 minutes, so the gate doesn't run it. Usage: slow/outage.py tmp/main
"""
import hashlib, hmac, json, os, random, socket, struct, subprocess, sys, tempfile, time

PROGRAM = os.path.abspath(sys.argv[1])
KEY = os.environ["GROVE_KEY"] = "a key for the grove's outage"
WAIT, DOWNLOAD, RESTART = 0, 3, 4
IDS = range(1, 1001)
IMAGE = b"x" * 5120
EMPTY, WHOLE = b"\x00", b"\x02" + hashlib.sha256(IMAGE).digest()


def route(id):
    return [31 * r + 1 + (id * r + id // 31) % 31 for r in range(min((id - 1) // 31, 31))]


def timed(work):
    began = time.monotonic()
    return work(), time.monotonic() - began


class Grove:
    """A server with data of its own."""

    def __init__(self):
        with socket.socket(socket.AF_INET, socket.SOCK_DGRAM) as probe:
            probe.bind(("127.0.0.1", 0))
            port = probe.getsockname()[1]
        self.address, self.sequence = f"127.0.0.1:{port}", 0
        options = ["--listen", self.address, "--config", "grove.json", "--data", f"data{port}"]
        self.server = subprocess.Popen(
            [PROGRAM, "serve", *options], stdout=subprocess.PIPE, stderr=subprocess.DEVNULL
        )
        assert self.server.stdout.readline().startswith(b"listening")
        self.radio = socket.socket(socket.AF_INET, socket.SOCK_DGRAM)
        self.radio.connect(("127.0.0.1", port))
        self.radio.settimeout(60)

    def check_in(self, id, flash):
        self.sequence += 1
        hops = route(id)
        fields = (1, id, 1, self.sequence, 1, 1, 30, len(hops), *hops, 0)
        body = struct.pack(f">BHIIIIHB{len(hops)}HB", *fields) + flash
        self.radio.send(body + hmac.digest(KEY.encode(), body, "sha256"))
        answer, took = timed(lambda: self.radio.recv(2000))
        assert took < 1, f"controller {id} waited {took:.1f} seconds"
        return answer[11]

    def status(self):
        command = [PROGRAM, "status", "--server", self.address]
        return timed(lambda: subprocess.check_output(command, text=True))

    def come_back(self):
        """All call with the whole image. Returns their time, and that of a status halfway."""
        order = random.Random(6).sample(IDS, len(IDS))
        first, first_took = timed(lambda: [self.check_in(id, WHOLE) for id in order[:500]])
        _, status_took = self.status()
        rest, rest_took = timed(lambda: [self.check_in(id, WHOLE) for id in order[500:]])
        assert set(first + rest) == {WAIT, RESTART}
        return first_took + rest_took, status_took


def expect_as_fast(what, after, before):
    print(f"{what}: {after:.2f} seconds, against {before:.2f} with no outage")
    assert after <= 2 * before


with tempfile.TemporaryDirectory() as folder:
    os.chdir(folder)
    with open("image.bin", "wb") as file:
        file.write(IMAGE)
    with open("grove.json", "w") as file:
        json.dump({
            "release": {"image": "image.bin", "version": 2, "oldest_relayed": 1},
            "office_allowance": 100,
            "allowance": 100,
            "controllers": [{"id": id} for id in IDS],
        }, file)

    groves = []

    def new_grove():
        groves.append(Grove())
        assert all(groves[-1].check_in(id, EMPTY) == DOWNLOAD for id in IDS)
        return groves[-1]

    try:
        quiet, returning = new_grove(), new_grove()
        time.sleep(605)

        # This one has had no outage. It's timed beside the others, when the machine is as busy.
        steady = new_grove()
        _, usual_status = steady.status()
        report, took = quiet.status()
        assert report.count("on version 1 has been silent since") == 1000
        expect_as_fast("status with all silent", took, usual_status)
        assert quiet.check_in(1, EMPTY) == DOWNLOAD

        usual_calls, _ = steady.come_back()
        calls, status = returning.come_back()
        expect_as_fast("1,000 check-ins", calls, usual_calls)
        expect_as_fast("status with half back", status, usual_status)
    finally:
        for grove in groves:
            grove.server.kill()
