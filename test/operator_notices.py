#!/usr/bin/env python3
"""Tells the operator of very many messages, and of very many who miss the largest, in 512 MB.

The test runner sets PROGRAM and PORT, and starts this in an empty folder.
"""
import contextlib
import json
import os
import poplib
import random
import smtplib
import subprocess
import time
from concurrent.futures import ThreadPoolExecutor

SMTP_PORT = int(os.environ["PORT"])
POP3_PORT = SMTP_PORT + 1
LARGEST = 32 << 20
STAFF = [f"user{i}" for i in range(2000)]
TOOLS = 100


@contextlib.contextmanager
def server(folder, quotas):
    mailboxes = {name: {"quota_bytes": quota} for name, quota in {"olga": 1 << 30, **quotas}.items()}
    with open("config.json", "w") as file:
        json.dump({"domain": "corp.test", "mailboxes": mailboxes, "aliases": {"all": list(quotas)},
                   "waiting": {"seconds": 2, "max_bytes": 1 << 30}, "operator": "olga"}, file)
    with open("passwords", "w") as file:
        file.write("olga 0 the-password-of-olga\n")
    process = subprocess.Popen(
        [os.environ["PROGRAM"], "--config", "config.json", "--passwords", "passwords",
         "--smtp", f"127.0.0.1:{SMTP_PORT}", "--pop3", f"127.0.0.1:{POP3_PORT}", "--data", folder],
        stdout=subprocess.PIPE,
        env={**os.environ, "STET_MEMORY": "512M", "BACKUP_SENT": "none"},
    )
    try:
        for _ in ["SMTP", "POP3"]:
            assert process.stdout.readline(), "the server didn't start"
        yield
    finally:
        process.kill()
        process.wait()


def post(sender, message, count=1):
    """Sends to everyone but the operator, and returns the text of each reply."""
    replies = []
    with smtplib.SMTP("127.0.0.1", SMTP_PORT, "tool", timeout=120) as client:
        client.helo()
        for _ in range(count):
            client.mail(sender)
            client.rcpt("all")
            replies.append(client.data(message)[1].decode())
    return replies


def sign_in_once_time_is_up():
    time.sleep(2 + 5)
    client = poplib.POP3("127.0.0.1", POP3_PORT, timeout=120)
    client.user("olga")
    client.pass_("the-password-of-olga")
    return client


def many_messages_are_lost():
    with server("many", {"cat": 0, "dan": 1000}):
        post("", b"x" * 900 + b"\r\n")
        with ThreadPoolExecutor(TOOLS) as pool:
            replies = sum(pool.map(lambda _: post("ci", b"Hi\r\n", 100), range(TOOLS)), [])
        assert set(replies) == {"2.0.0 Accepted, but 2 of the mailboxes had no room; waiting for 1"}
        assert sign_in_once_time_is_up().stat()[0] == 2 * len(replies)


def everyone_misses_the_largest():
    # The store can't compress this.
    noise = random.Random(1).randbytes(LARGEST).replace(b"\r", b"r").replace(b"\n", b"n")
    largest = b"".join(noise[at:at + 1022] + b"\r\n" for at in range(0, LARGEST, 1024))
    too_small, full = STAFF[:1000], STAFF[1000:]
    with server("large", {**dict.fromkeys(too_small, 20_000_000), **dict.fromkeys(full, 40_000_000)}):
        post("", b"x" * 10_000_000 + b"\r\n")
        assert post("ci", largest) == [
            "2.0.0 Accepted, but 2000 of the mailboxes had no room; waiting for 1000"
        ]
        client = sign_in_once_time_is_up()
        assert client.stat()[0] == 2
        for number, names in [(1, too_small), (2, full)]:
            listed = [line.decode() for line in client.retr(number)[1][9:]]
            assert listed == [f"  {name}@corp.test" for name in sorted(names)]


many_messages_are_lost()
everyone_misses_the_largest()
