#!/usr/bin/env python3
"""Runs the built server against Python's own SMTP and POP3 clients, at real sizes.

The test runner sets PROGRAM and PORT, and starts this in an empty folder.
"""
import json
import os
import poplib
import random
import smtplib
import subprocess
from concurrent.futures import ThreadPoolExecutor

SMTP_PORT = int(os.environ["PORT"])
POP3_PORT = SMTP_PORT + 1
LARGEST = 32 << 20
STAFF = [f"user{i}" for i in range(2000)]


def write_settings():
    mailboxes = {name: {"quota_bytes": 1 << 30} for name in ["ann", "bob", "heavy", *STAFF]}
    mailboxes["full"] = {"quota_bytes": 0}
    aliases = {"all": ["staff", "full", "user0"], "staff": [*STAFF, "all"]}
    with open("config.json", "w") as file:
        json.dump({"domain": "corp.test", "mailboxes": mailboxes, "aliases": aliases}, file)
    with open("passwords", "w") as file:
        file.writelines(f"{name} 0 the-password-of-{name}\n" for name in mailboxes)


def start():
    server = subprocess.Popen(
        [os.environ["PROGRAM"], "--config", "config.json", "--passwords", "passwords",
         "--smtp", f"127.0.0.1:{SMTP_PORT}", "--pop3", f"127.0.0.1:{POP3_PORT}"],
        stdout=subprocess.PIPE,
        env={**os.environ, "STET_MEMORY": "512M", "BACKUP_SENT": "none"},
    )
    for _ in ["SMTP", "POP3"]:
        assert server.stdout.readline(), "the server didn't start"
    return server


def post(sender, recipient, *messages):
    with smtplib.SMTP("127.0.0.1", SMTP_PORT, "tool", timeout=120) as client:
        for message in messages:
            client.sendmail(sender, [recipient], message)


def post_with_bare_lfs(recipient, message):
    """Returns the reply's code. After a bare LF, a dot is doubled only where it has to be."""
    text = message.removesuffix(b"\r\n").replace(b"\r\n", b"\n").replace(b"\n..", b"\n...")
    if text.startswith(b"."):
        text = b"." + text
    with smtplib.SMTP("127.0.0.1", SMTP_PORT, "tool", timeout=120) as client:
        client.helo()
        client.mail("")
        client.rcpt(recipient)
        assert client.docmd("DATA")[0] == 354
        client.send(text + b"\r\n.\r\n")
        return client.getreply()[0]


def sign_in(mailbox):
    client = poplib.POP3("127.0.0.1", POP3_PORT, timeout=120)
    client.user(mailbox)
    client.pass_(f"the-password-of-{mailbox}")
    return client


def collect(mailbox):
    """Returns a mailbox's messages, less the server's two lines, and deletes them."""
    client = sign_in(mailbox)
    messages = []
    for line in client.list()[1]:
        number, size = map(int, line.split())
        _, lines, received = client.retr(number)
        assert received == size
        messages.append(b"\r\n".join(lines[2:]) + b"\r\n")
        client.dele(number)
    client.quit()
    return messages


def random_message(size):
    """The store can't compress this. Each line begins with a dot, and takes 1 KiB."""
    noise = random.Random(size).randbytes(size).replace(b"\r", b"r").replace(b"\n", b"n")
    return b"".join(b"." + noise[at:at + 1021] + b"\r\n" for at in range(0, size, 1024))


def folder_size(folder):
    # The store sets space aside in a file named room, which holds no data.
    return sum(
        os.path.getsize(os.path.join(parent, name))
        for parent, _, names in os.walk(folder) for name in names
        if "room" not in os.path.join(parent, name)
    )


def main():
    write_settings()
    largest = random_message(LARGEST)
    server = start()
    try:
        # The largest message goes to 2,000 people, and is stored once.
        post("ann@corp.test", "all@corp.test", largest)
        assert folder_size("data") < 5 * LARGEST

        # Ten such messages at once would use up the memory, if they didn't take turns.
        with ThreadPoolExecutor(10) as pool:
            list(pool.map(lambda _: post("", "heavy", largest), range(10)))
        client = sign_in("heavy")
        for number in range(1, 11):
            client.dele(number)
        client.quit()
        assert collect("heavy") == []

        # With bare LFs, the largest message keeps its dots, and they count toward the limit.
        assert post_with_bare_lfs("heavy", b"x" + largest) == 552
        assert post_with_bare_lfs("heavy", largest) == 250
        assert collect("heavy") == [largest]

        # Twenty tools send to one mailbox at once.
        batches = [[b"%d of %d\r\n" % (i, tool) for i in range(60)] for tool in range(20)]
        with ThreadPoolExecutor(20) as pool:
            list(pool.map(lambda batch: post("", "bob", *batch), batches))

        # Neither a session that's cut off nor a killed server loses anything.
        client = sign_in("user0")
        client.dele(1)
        server.kill()
        server.wait()
        server = start()

        assert collect("user0") == [largest] and collect("user0") == []
        assert collect("user1999") == [largest]
        assert sorted(collect("bob")) == sorted(sum(batches, [])) and collect("bob") == []
        [notice] = collect("ann")
        assert b"\r\n  full@corp.test\r\n" in notice

        server.terminate()
        assert server.wait(30) == 0
    finally:
        server.kill()
        server.wait()


main()
