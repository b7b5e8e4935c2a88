#!/usr/bin/env python3
"""Opens a mailbox that has more messages than a session sees.

The test runner sets PROGRAM and PORT, and starts this in an empty folder. By hand, set MESSAGES to
1500000, which is more than would fit in the server's memory.
"""
import json
import os
import poplib
import socket
import subprocess
from concurrent.futures import ThreadPoolExecutor

SMTP_PORT = int(os.environ["PORT"])
POP3_PORT = SMTP_PORT + 1
MESSAGES = int(os.environ.get("MESSAGES", 250_002))
LISTED = 250_000
SIZE = 88
TOOLS = 100


def start():
    with open("config.json", "w") as file:
        json.dump({"domain": "corp.test", "mailboxes": {"ann": {"quota_bytes": 1 << 30}}}, file)
    with open("passwords", "w") as file:
        file.write("ann 0 the-password-of-ann\n")
    return subprocess.Popen(
        [os.environ["PROGRAM"], "--config", "config.json", "--passwords", "passwords",
         "--smtp", f"127.0.0.1:{SMTP_PORT}", "--pop3", f"127.0.0.1:{POP3_PORT}"],
        stdout=subprocess.PIPE,
        env={**os.environ, "STET_MEMORY": "512M", "BACKUP_SENT": "none"},
    )


def post(count):
    with socket.create_connection(("127.0.0.1", SMTP_PORT), timeout=120) as client:
        replies = client.makefile("rb")
        replies.readline()
        client.sendall(b"HELO tool\r\n")
        replies.readline()
        for _ in range(count):
            client.sendall(b"MAIL FROM:<>\r\nRCPT TO:<ann>\r\nDATA\r\nHi\r\n.\r\n")
            assert [replies.readline()[:3] for _ in range(4)] == [b"250", b"250", b"354", b"250"]


def sign_in(held):
    """Returns a session and its ids, after checking that it sees as many as it should."""
    client = poplib.POP3("127.0.0.1", POP3_PORT, timeout=120)
    client.user("ann")
    client.pass_("the-password-of-ann")
    count = min(held, LISTED)
    assert client.stat() == (count, count * SIZE), client.stat()
    assert client.list()[1] == [b"%d %d" % (number, SIZE) for number in range(1, count + 1)]
    ids = [line.split()[1] for line in client.uidl()[1]]
    assert len(ids) == count
    try:
        client.retr(count + 1)
    except poplib.error_proto as refusal:
        assert refusal.args == (b"-ERR No such message",)
        return client, ids
    raise AssertionError("a message past the listing was sent")


def delete_oldest(client, count):
    for first in range(1, count + 1, 1000):
        numbers = range(first, min(first + 1000, count + 1))
        client.sock.sendall(b"".join(b"DELE %d\r\n" % number for number in numbers))
        assert all(client.file.readline() == b"+OK\r\n" for _ in numbers)
    client.quit()


def main():
    server = start()
    try:
        for _ in ["SMTP", "POP3"]:
            assert server.stdout.readline(), "the server didn't start"
        with ThreadPoolExecutor(TOOLS) as pool:
            list(pool.map(post, [len(range(tool, MESSAGES, TOOLS)) for tool in range(TOOLS)]))

        client, first_ids = sign_in(MESSAGES)
        delete_oldest(client, 3)

        # Enough sessions collect all the rest, oldest first.
        deleted = first_ids[:3]
        while len(deleted) < MESSAGES:
            client, ids = sign_in(MESSAGES - len(deleted))
            assert client.retr(len(ids))[1][2:] == [b"Hi"]
            delete_oldest(client, len(ids))
            deleted += ids
        assert deleted[:LISTED] == first_ids and deleted == sorted(set(deleted))
        sign_in(0)
    finally:
        server.kill()
        server.wait()


main()
