#!/usr/bin/env python3
"""Sends large messages at the same time, in 512 MB. Each has to get 250, and come back unchanged.

The test runner sets PROGRAM and PORT, and starts this in an empty folder. slow/largest_crowd.sh
passes `largest`, for a case that takes minutes and 8 GiB of disk.
"""
import contextlib
import json
import os
import poplib
import random
import smtplib
import subprocess
import sys
import tempfile
from concurrent.futures import ThreadPoolExecutor

SMTP_PORT = int(os.environ["PORT"])
POP3_PORT = SMTP_PORT + 1
LARGEST = 32 << 20
CROWD = 256  # In 512 MB, the server takes this many SMTP connections.

# The store can't compress these lines. Each takes 1 KiB, and none begins with a dot.
NOISE = random.Random(1).randbytes(LARGEST).translate(bytes.maketrans(b"\r\n.", b"rnd"))
LINES = b"".join(NOISE[at:at + 1022] + b"\r\n" for at in range(0, LARGEST, 1024))


@contextlib.contextmanager
def server():
    with open("config.json", "w") as file:
        json.dump({"domain": "corp.test", "mailboxes": {"bob": {"quota_bytes": 16 << 30}}}, file)
    with open("passwords", "w") as file:
        file.write("bob 0 the-password-of-bob\n")
    with tempfile.TemporaryDirectory(dir=".") as folder:
        process = subprocess.Popen(
            [os.environ["PROGRAM"], "--config", "config.json", "--passwords", "passwords",
             "--smtp", f"127.0.0.1:{SMTP_PORT}", "--pop3", f"127.0.0.1:{POP3_PORT}",
             "--data", folder],
            stdout=subprocess.PIPE,
            env={**os.environ, "STET_MEMORY": "512M", "BACKUP_SENT": "none"},
        )
        try:
            for _ in ["SMTP", "POP3"]:
                assert process.stdout.readline(), "the server didn't start"
            yield
        finally:
            process.kill()
            process.wait()


def post(number, size):
    """Sends a message that begins with its number. Two clients share each address."""
    address = (f"127.0.0.{1 + number // 2}", 0)
    with smtplib.SMTP("127.0.0.1", SMTP_PORT, "tool", 300, address) as client:
        client.helo()
        client.mail("ci")
        client.rcpt("bob")
        assert client.docmd("DATA")[0] == 354
        for part in [b"%08d" % number, memoryview(LINES)[8:size], b".\r\n"]:
            client.send(part)
        return client.getreply()[0]


def bobs_sizes():
    """Checks each of Bob's messages, and returns their sizes in the order of their numbers."""
    client = poplib.POP3("127.0.0.1", POP3_PORT, timeout=120)
    client.user("bob")
    client.pass_("the-password-of-bob")
    found = []
    for index, size in [map(int, line.split()) for line in client.list()[1]]:
        # `retr` reads a line at a time, which would double this script's time.
        client.sock.sendall(b"RETR %d\r\n" % index)
        assert client.file.readline() == b"+OK\r\n"
        trace = client.file.readline() + client.file.readline()
        message = client.file.read(size - len(trace))
        assert LINES.startswith(memoryview(message)[8:], 8) and client.file.readline() == b".\r\n"
        found.append((int(message[:8]), len(message)))
    client.quit()
    return sorted(found)


def send_at_once(sizes):
    with server():
        with ThreadPoolExecutor(len(sizes)) as pool:
            codes = list(pool.map(post, range(len(sizes)), sizes))
        assert codes == [250] * len(sizes), codes
        assert bobs_sizes() == list(enumerate(sizes))


def sizes_of_every_order(count):
    """Returns sizes from 1 KiB up, of which about one in twenty is the largest."""
    rng = random.Random(2)
    return [min(int(2 ** rng.uniform(0, 15.8)) << 10, LARGEST) for _ in range(count)]


if sys.argv[1:] == ["largest"]:
    send_at_once([LARGEST] * CROWD)
else:
    send_at_once(sizes_of_every_order(CROWD))
    for _ in range(10):
        send_at_once([LARGEST] * 4)
    send_at_once([LARGEST] * 12)
