#!/usr/bin/env python3
"""Lets very many messages wait for one mailbox, and the largest wait for very many, in 512 MB.

The test runner sets PROGRAM and PORT, and starts this in an empty folder.
"""
import contextlib
import json
import os
import poplib
import random
import re
import smtplib
import socket
import subprocess
import time
from concurrent.futures import ThreadPoolExecutor

SMTP_PORT = int(os.environ["PORT"])
POP3_PORT = SMTP_PORT + 1
MESSAGES = int(os.environ.get("MESSAGES", 100_000))
TRACE_SIZE = 84
LARGEST = 32 << 20
STAFF = [f"user{i}" for i in range(2000)]
TOOLS = 100


@contextlib.contextmanager
def server(folder, quotas, seconds=3600):
    mailboxes = {name: {"quota_bytes": quota} for name, quota in quotas.items()}
    waiting = {"seconds": seconds, "max_bytes": 1 << 30}
    with open("config.json", "w") as file:
        json.dump({"domain": "corp.test", "mailboxes": mailboxes, "aliases": {"all": list(quotas)},
                   "waiting": waiting}, file)
    with open("passwords", "w") as file:
        file.writelines(f"{name} 0 the-password-of-{name}\n" for name in quotas)
    with open("log", "w") as log:
        process = subprocess.Popen(
            [os.environ["PROGRAM"], "--config", "config.json", "--passwords", "passwords",
             "--smtp", f"127.0.0.1:{SMTP_PORT}", "--pop3", f"127.0.0.1:{POP3_PORT}",
             "--data", folder],
            stdout=subprocess.PIPE,
            stderr=log,
            env={**os.environ, "STET_MEMORY": "512M", "BACKUP_SENT": "none"},
        )
    try:
        for _ in ["SMTP", "POP3"]:
            assert process.stdout.readline(), "the server didn't start"
        yield
    finally:
        process.kill()
        process.wait()


def post(recipient, message, sender=""):
    """Returns the text of the reply."""
    with smtplib.SMTP("127.0.0.1", SMTP_PORT, "tool", timeout=120) as client:
        client.helo()
        client.mail(sender)
        client.rcpt(recipient)
        return client.data(message)[1]


def fill(recipient, size):
    assert post(recipient, b"x" * (size - TRACE_SIZE - 2) + b"\r\n") == b"2.0.0 Accepted"


def send_dan_many(sender, total):
    def send(count):
        with socket.create_connection(("127.0.0.1", SMTP_PORT), timeout=120) as client:
            replies = client.makefile("rb")
            replies.readline()
            client.sendall(b"HELO tool\r\n")
            replies.readline()
            for _ in range(count):
                client.sendall(b"MAIL FROM:<%s>\r\nRCPT TO:<dan>\r\nDATA\r\nHi\r\n.\r\n" % sender)
                assert [replies.readline() for _ in range(4)][3].endswith(b"; waiting for 1\r\n")

    with ThreadPoolExecutor(TOOLS) as pool:
        list(pool.map(send, [len(range(tool, total, TOOLS)) for tool in range(TOOLS)]))


def sign_in(mailbox):
    client = poplib.POP3("127.0.0.1", POP3_PORT, timeout=120)
    client.user(mailbox)
    client.pass_(f"the-password-of-{mailbox}")
    return client


def stat(mailbox):
    client = sign_in(mailbox)
    totals = client.stat()
    client.quit()
    return totals


def delete_first(mailbox):
    client = sign_in(mailbox)
    client.dele(1)
    client.quit()


def folder_size(folder):
    # The store sets space aside in a file named room, which holds no data.
    return sum(
        os.path.getsize(os.path.join(parent, name))
        for parent, _, names in os.walk(folder) for name in names
        if "room" not in os.path.join(parent, name)
    )


def many_messages_arrive():
    with server("many", {"dan": 100 * MESSAGES}):
        fill("dan", 100 * MESSAGES)
        send_dan_many(b"", MESSAGES)
        delete_first("dan")
        assert stat("dan") == (MESSAGES, 88 * MESSAGES)


def many_messages_run_out():
    count = MESSAGES // 5
    with server("late", {"ann": 1 << 30, "dan": 1000}, seconds=2):
        fill("dan", 1000)
        send_dan_many(b"ann", count)
        time.sleep(2 + 5)
        assert stat("ann")[0] == 2 * count
        delete_first("dan")
        assert stat("dan") == (0, 0)


def the_largest_waits_for_everyone():
    # The store can't compress this.
    noise = random.Random(1).randbytes(LARGEST).replace(b"\r", b"r").replace(b"\n", b"n")
    lines = [noise[at:at + 1022] for at in range(0, LARGEST, 1024)]
    with server("large", dict.fromkeys(STAFF, 40_000_000)):
        fill("all", 10_000_000)
        assert post("all", b"\r\n".join(lines) + b"\r\n").endswith(b"; waiting for 2000")
        assert folder_size("large") < 5 * LARGEST
        delete_first(STAFF[-1])
        assert sign_in(STAFF[-1]).retr(1)[1][2:] == lines

    with server("large", dict.fromkeys(STAFF, 50_000_000)):
        assert stat(STAFF[0]) == stat(STAFF[-2]) == (2, 10_000_000 + TRACE_SIZE + LARGEST)
        assert stat(STAFF[-1]) == (1, TRACE_SIZE + LARGEST)


def everyone_who_is_missed_is_logged():
    with server("logged", dict.fromkeys(STAFF, 1000), seconds=1):
        fill("all", 1000)
        assert post("all", b"Hi\r\n").endswith(b"; waiting for 2000")
        time.sleep(1 + 5)
    with open("log") as log:
        assert sorted(re.findall(r"user\d+", log.read())) == sorted(STAFF)


def the_subject_comes_last_in_the_most_headers():
    subject = "Subject: Café".encode()
    message = b"A:\r\n" * (LARGEST // 4 - 4) + subject + b"\r\n"
    with server("headers", {"ann": 1 << 30, "dan": 40_000_000}, seconds=1):
        fill("dan", 10_000_000)
        assert post("dan", message, sender="ann").endswith(b"; waiting for 1")
        time.sleep(1 + 5)
        client = sign_in("ann")
        for number in [1, 2]:
            notice = client.retr(number)[1]
            assert notice[notice.index(b"Its headers began:") + 3:][:2] == [subject, b"A:"]


many_messages_arrive()
many_messages_run_out()
the_largest_waits_for_everyone()
everyone_who_is_missed_is_logged()
the_subject_comes_last_in_the_most_headers()
