#!/usr/bin/env python3
"""Runs the built server at its limits, with a client that's written from PROTOCOL.md alone.

There are 1,000 controllers, routes of 32 relays and an image of 16 MiB. They're updated once on old
firmware, and then start a download as sharers. Last, all but one of them are kept back.
"""
import hashlib, hmac, json, os, shutil, socket, struct, subprocess, time

PROGRAM, ADDRESS = os.environ["PROGRAM"], "127.0.0.1:" + os.environ["PORT"]
KEY = os.environ["GROVE_KEY"] = "a key for the largest grove"
WAIT, UP_TO_DATE, DOWNLOAD, RESTART = 0, 2, 3, 4
TRUNK = list(range(1, 33))  # Every other controller is behind all of these.
ALLOWANCE, SHARED_ALLOWANCE = 40, 200

image = os.urandom(16 << 20)
digest = hashlib.sha256(image).digest()
with open("image.bin", "wb") as file:
    file.write(image)


def connect():
    link = socket.socket(socket.AF_INET, socket.SOCK_DGRAM)
    link.connect(("127.0.0.1", int(os.environ["PORT"])))
    link.settimeout(20)
    link.setsockopt(socket.SOL_SOCKET, socket.SO_RCVBUF, 4 << 20)  # A round comes in one burst.
    return link


radio = connect()
sequence = 0


def write_config(trunk_allowance, other_allowance, keep=False, oldest_relayed=2, version=2):
    trunk = {"id": 1, "allowance": trunk_allowance}
    with open("grove.json", "w") as file:
        json.dump({
            "release": {
                "image": "image.bin",
                "sha256": digest.hex(),
                "version": version,
                "oldest_relayed": oldest_relayed,
            },
            "office_allowance": other_allowance,
            "allowance": other_allowance,
            "controllers": [trunk] + [{"id": i, "keep": keep} for i in range(2, 1001)],
        }, file)


def start_server():
    command = [PROGRAM, "serve", "--listen", ADDRESS, "--config", "grove.json", "--data", "data"]
    server = subprocess.Popen(command, stdout=subprocess.PIPE)
    assert server.stdout.readline().startswith(b"listening")
    return server


def seal(body):
    return hmac.digest(KEY.encode(), body, "sha256")


def receive():
    datagram = radio.recv(2000)
    assert datagram[-32:] == seal(datagram[:-32])
    return datagram[:-32]


def counted(layout, items):
    return bytes([len(items)]) + b"".join(struct.pack(layout, *item) for item in items)


def check_in(controller, version=1, flash=b"\x02" + digest, kind=1, blocks=None):
    """Returns the advice's number and its fields. Any blocks that come first go in `blocks`."""
    global sequence
    sequence += 1
    sender = struct.pack(">HII", controller, 1, sequence)
    route = counted(">H", [(hop,) for hop in TRUNK[:controller - 1]])
    waterings = counted(">II", [(3600 * hour, 600) for hour in range(1, 9)])
    body = bytes([kind]) + sender + struct.pack(">IIH", version, 1, 30) + route + waterings + flash
    radio.send(body + seal(body))
    answer = receive()
    while blocks is not None and answer[0] != 2:
        blocks.append((time.monotonic(), answer))
        answer = receive()
    assert answer[:11] == b"\x02" + sender
    return answer[11], answer[12:]


def status():
    return subprocess.check_output([PROGRAM, "status", "--server", ADDRESS], text=True)


def status_across_start():
    """Carries the datagrams of a status, and starts the server again halfway through."""
    global server
    with socket.socket(socket.AF_INET, socket.SOCK_DGRAM) as between, open("report", "w+") as out:
        between.bind(("127.0.0.1", 0))
        between.settimeout(0.1)
        command = [PROGRAM, "status", "--server", "127.0.0.1:%d" % between.getsockname()[1]]
        client, count = subprocess.Popen(command, stdout=out), 0
        while client.poll() is None:
            try:
                request, sender = between.recvfrom(2000)
            except socket.timeout:
                continue
            count += 1
            if count == 60:
                server.terminate()
                assert server.wait(10) == 0
                server = start_server()
            radio.send(request)
            between.sendto(radio.recv(2000), sender)
        assert client.returncode == 0
        out.seek(0)
        return out.read()


def named_by(datagram):
    """Checks a block of either kind, and returns its number and the ids that it names."""
    count, at = {3: (1, 1), 7: (datagram[1], 2)}[datagram[0]]
    *ids, version, number, size = struct.unpack_from(f">{count}HIHH", datagram, at)
    assert ids == sorted(set(ids)) and (count > 1) == (datagram[0] == 7)
    assert (version, size) == (2, 512)
    assert datagram[at + 2 * count + 8:] == image[number * 512:][:512]
    return number, ids


def rounds_in(blocks):
    rounds, last_at = [], 0
    for at, datagram in blocks:
        if at - last_at > 0.5:
            rounds.append([])
        rounds[-1].append(named_by(datagram))
        last_at = at
    return rounds


write_config(ALLOWANCE, 100_000)
server = start_server()
try:
    for controller in range(1, 1000):
        assert check_in(controller) == (WAIT, b"")

    # The last 128 blocks take four rounds to get through controller 1.
    wanted = range(32768 - 128, 32768)
    partial = b"\x01" + digest + struct.pack(">H", wanted[0]) + counted(">H", [(n,) for n in wanted])
    asked_at = time.monotonic()
    assert check_in(1000, flash=partial) == (DOWNLOAD, struct.pack(">III", 2, 2, len(image)) + digest)
    for count, number in enumerate(wanted):
        header = b"\x03" + struct.pack(">HIHH", 1000, 2, number, 512)
        assert receive() == header + image[number * 512:][:512]
        assert time.monotonic() - asked_at >= count // ALLOWANCE

    server.kill()
    server.wait()
    server = start_server()
    report = status()
    assert "Branch 1: held up by" in report and report.count("restarts after") == len(TRUNK)
    assert "  1000 on version 1 has 32640 of 32768 blocks\n" in report

    # The pause after the start lasts until the last of them has called in.
    assert report.splitlines()[1].endswith("Z, after a start of the server")
    for controller in range(1000, 0, -1):
        assert check_in(controller) == (WAIT, b"")

    for controller in range(1000, 0, -1):
        if controller > 1:
            assert check_in(min(controller - 1, TRUNK[-1])) == (WAIT, b"")
        assert check_in(controller) == (RESTART, digest + struct.pack(">H", 5))
        assert check_in(controller, version=2, flash=b"\x00") == (UP_TO_DATE, b"")

    assert status().startswith("Version 2: 1000 of 1000 controllers updated\n\nBranch 1: updated\n")
    assert status_across_start().startswith("Version 2: 1000 of 1000 controllers updated\n")
    write_config(ALLOWANCE, 100_000, version=3)
    report = status_across_start()
    assert report.startswith("Version 3: 0 of 1000 controllers updated\n")
    assert "is up to date" not in report
    server.terminate()
    assert server.wait(10) == 0

    # Everyone asks for the whole image, in 128 runs that overlap.
    shutil.rmtree("data")
    write_config(SHARED_ALLOWANCE, SHARED_ALLOWANCE)
    server = start_server()
    runs = counted(">HH", [(first, 65535) for first in reversed(range(128))])
    everything = b"\x01" + digest + struct.pack(">H", 0) + runs
    blocks = []

    def ask_promptly(controller):
        asked_at = time.monotonic()
        assert check_in(controller, flash=everything, kind=6, blocks=blocks)[0] == DOWNLOAD
        assert time.monotonic() - asked_at < 1

    for controller in range(1, 1001):
        ask_promptly(controller)

    # One keeps calling through five more rounds. The last may be cut short, and isn't counted.
    until = time.monotonic() + 30
    enough = len(blocks) + 5 * SHARED_ALLOWANCE
    while len(blocks) <= enough:
        assert time.monotonic() < until
        ask_promptly(1000)
        time.sleep(0.01)

    rounds = rounds_in(blocks)[:-1]
    assert len(rounds) >= 5 and all(len(copies) == SHARED_ALLOWANCE for copies in rounds)
    assert max(len(ids) for _, ids in rounds[-1]) == 255

    # Nobody is sent a block twice, except the one that kept asking afresh.
    everything_sent = [copy for copies in rounds for copy in copies]
    sent = [(number, each) for number, ids in everything_sent for each in ids if each != 1000]
    assert len(sent) == len(set(sent))
    assert "unshared" not in status()

    # Controller 1 goes ahead without the other 999, but only if the release can relay for them.
    for oldest_relayed, advice in [(2, WAIT), (1, RESTART)]:
        server.terminate()
        assert server.wait(10) == 0
        radio = connect()  # Blocks from the last server may still be waiting in the old socket.
        write_config(100_000, 100_000, keep=True, oldest_relayed=oldest_relayed)
        server = start_server()
        for controller in range(2, 1001):
            assert check_in(controller, flash=everything, kind=6) == (WAIT, b"")

        time.sleep(1.5)  # A round goes by, and a block in it would come before this answer.
        assert check_in(1)[0] == advice
        assert status().count(" on version 1 is kept back\n") == 999

    assert check_in(1, version=2, flash=b"\x00") == (UP_TO_DATE, b"")
    assert status().startswith(
        "Version 2: 1 of 1000 controllers updated\n\nBranch 1: updated, except for those kept back\n"
    )
finally:
    server.kill()
