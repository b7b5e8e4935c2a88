#!/usr/bin/env python3
"""Sends large messages at the same time, in 512 MB. Each has to get 250, and come back unchanged.

slow/largest_crowd.sh passes `largest`, for a case that takes minutes and 8 GiB of disk.
"""
import random
import sys

from harness import LARGEST, at_once, begin_message, noise, server, sign_in

CROWD = 256  # In 512 MB, the server takes this many SMTP connections.
LINES = noise(line_start=b"x")  # With no dots to double, every client can send these same bytes.


def post_numbered(number, size):
    """Sends a message that begins with its number. Two clients share each address."""
    with begin_message("ci", "bob", address=f"127.0.0.{1 + number // 2}", timeout=300) as client:
        for part in [b"%08d" % number, memoryview(LINES)[8:size], b".\r\n"]:
            client.send(part)
        return client.getreply()[0]


def bobs_sizes():
    """Checks each of Bob's messages, and returns their sizes in the order of their numbers."""
    client = sign_in("bob")
    found = []
    for index, size in [map(int, line.split()) for line in client.list()[1]]:
        # `retr` reads a line at a time, which would double this script's time.
        client.sock.sendall(b"RETR %d\r\n" % index)
        assert client.file.readline() == b"+OK\r\n"
        trace = client.file.readline() + client.file.readline()
        message = client.file.read(size - len(trace))
        assert LINES.startswith(memoryview(message)[8:], 8) and client.file.readline() == b".\r\n"
        found.append((int(message[:8]), len(message)))
    client.quit()
    return sorted(found)


def send_at_once(sizes):
    with server({"bob": 16 << 30}):
        codes = at_once(post_numbered, range(len(sizes)), sizes)
        assert codes == [250] * len(sizes), codes
        assert bobs_sizes() == list(enumerate(sizes))


def sizes_of_every_order(count):
    """Returns sizes from 1 KiB up, of which about one in twenty is the largest."""
    rng = random.Random(2)
    return [min(int(2 ** rng.uniform(0, 15.8)) << 10, LARGEST) for _ in range(count)]


if sys.argv[1:] == ["largest"]:
    send_at_once([LARGEST] * CROWD)
else:
    send_at_once(sizes_of_every_order(CROWD))
    for _ in range(10):
        send_at_once([LARGEST] * 4)
    send_at_once([LARGEST] * 12)
