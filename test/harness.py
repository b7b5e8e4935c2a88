"""Starts the built server and talks to it, for the scripts in test/ and slow/.

The test runner sets PROGRAM and PORT, and starts each script in an empty folder. This file has no
#! line, so it isn't run as one.
"""
import collections
import contextlib
import json
import os
import poplib
import random
import smtplib
import socket
import subprocess
import tempfile
from concurrent.futures import ThreadPoolExecutor

SMTP_PORT = int(os.environ["PORT"])
POP3_PORT = SMTP_PORT + 1
LARGEST = 32 << 20
PLENTY = 1 << 30
TRACE_SIZE = 84  # what the server adds to a message from <>
STAFF = [f"user{i}" for i in range(2000)]
ACCEPTED = "250 2.0.0 Accepted"


def launch(data, smtp_port=SMTP_PORT, memory="512M", log=None):
    """Runs the program on the settings that `server` last wrote, with POP3 on the next port."""
    return subprocess.Popen(
        [os.environ["PROGRAM"], "--config", "config.json", "--passwords", "passwords",
         "--smtp", f"127.0.0.1:{smtp_port}", "--pop3", f"127.0.0.1:{smtp_port + 1}",
         "--data", data],
        stdout=subprocess.PIPE,
        stderr=log,
        env={**os.environ, "STET_MEMORY": memory, "BACKUP_SENT": "none"},
    )


@contextlib.contextmanager
def server(quotas, data=None, memory="512M", log=None, **settings):
    """Gives the server's process once it's listening, and kills it afterward.

    `settings` go in the config as they are. With no `data` folder, the mail is removed afterward.
    """
    mailboxes = {name: {"quota_bytes": quota} for name, quota in quotas.items()}
    with open("config.json", "w") as file:
        json.dump({"domain": "corp.test", "mailboxes": mailboxes, **settings}, file)
    with open("passwords", "w") as file:
        file.writelines(f"{name} 0 the-password-of-{name}\n" for name in quotas)
    with tempfile.TemporaryDirectory(dir=".") as scratch:
        process = launch(data or scratch, memory=memory, log=log)
        try:
            for _ in ["SMTP", "POP3"]:
                assert process.stdout.readline(), "the server didn't start"
            yield process
        finally:
            process.kill()
            process.wait()


def noise(line_start=b"."):
    """Returns the largest message, in lines of 1 KiB that the store can't compress."""
    text = random.Random(1).randbytes(LARGEST).translate(bytes.maketrans(b"\r\n", b"rn"))
    return b"".join(line_start + text[at:at + 1021] + b"\r\n" for at in range(0, LARGEST, 1024))


def folder_size(folder):
    # The store sets space aside in a file named room, which holds no data.
    return sum(
        os.path.getsize(os.path.join(parent, name))
        for parent, _, names in os.walk(folder) for name in names
        if "room" not in os.path.join(parent, name)
    )


def at_once(work, *arguments):
    """Like `map`, with a thread for each call."""
    with ThreadPoolExecutor(len(arguments[0])) as pool:
        return list(pool.map(work, *arguments))


def post(sender, recipient, *messages):
    """Sends messages on one connection as smtplib's `sendmail` does, and returns their 250s."""
    replies = []
    with smtplib.SMTP("127.0.0.1", SMTP_PORT, "tool", timeout=120) as client:
        client.ehlo()
        for message in messages:
            assert client.mail(sender, [f"size={len(message)}"])[0] == 250
            assert client.rcpt(recipient)[0] == 250
            code, text = client.data(message)
            assert code == 250, (code, text)
            replies.append(f"{code} {text.decode()}")
    return replies


def begin_message(sender, recipient, address="127.0.0.1", timeout=120):
    """Returns a client that has got 354, for a script that sends a message's bytes itself."""
    client = smtplib.SMTP("127.0.0.1", SMTP_PORT, "tool", timeout, (address, 0))
    client.helo()
    client.mail(sender)
    client.rcpt(recipient)
    assert client.docmd("DATA")[0] == 354
    return client


def flood(sender, recipient, total, tools=100):
    """Has several tools send `total` messages of `Hi`, and returns how many got each reply.

    It sends all of a message's commands at once, which is much faster than smtplib.
    """
    wire = f"MAIL FROM:<{sender}>\r\nRCPT TO:<{recipient}>\r\nDATA\r\nHi\r\n.\r\n".encode()

    def send(count):
        counts = collections.Counter()
        with socket.create_connection(("127.0.0.1", SMTP_PORT), timeout=120) as client:
            replies = client.makefile("rb")
            replies.readline()
            client.sendall(b"HELO tool\r\n")
            replies.readline()
            for _ in range(count):
                client.sendall(wire)
                assert [replies.readline()[:3] for _ in range(3)] == [b"250", b"250", b"354"]
                counts[replies.readline().decode().removesuffix("\r\n")] += 1
        return counts

    shares = [len(range(tool, total, tools)) for tool in range(tools)]
    return sum(at_once(send, shares), collections.Counter())


def sign_in(mailbox):
    client = poplib.POP3("127.0.0.1", POP3_PORT, timeout=120)
    client.user(mailbox)
    client.pass_(f"the-password-of-{mailbox}")
    return client


def delete_oldest(client, count):
    """Deletes a session's first `count` messages, and quits."""
    for first in range(1, count + 1, 1000):
        numbers = range(first, min(first + 1000, count + 1))
        client.sock.sendall(b"".join(b"DELE %d\r\n" % number for number in numbers))
        assert all(client.file.readline() == b"+OK\r\n" for _ in numbers)
    client.quit()
