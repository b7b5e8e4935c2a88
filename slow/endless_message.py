#!/usr/bin/env python3
"""Sends a message that never ends, faster than the server reads it. This takes ten minutes.

Run it as `slow/endless_message.py tmp/main PORT`.
"""
import json
import os
import smtplib
import subprocess
import sys
import tempfile
import time

PROGRAM, PORT = os.path.abspath(sys.argv[1]), int(sys.argv[2])
LIMIT_SECONDS = 600


def seconds_until_cut_off():
    client = smtplib.SMTP("127.0.0.1", PORT, "tool", timeout=60)
    client.helo()
    client.mail("")
    client.rcpt("ann")
    began = time.monotonic()
    assert client.docmd("DATA")[0] == 354
    text = b"y\n" * (1 << 20)
    try:
        while time.monotonic() - began < LIMIT_SECONDS + 30:
            client.send(text)
    except smtplib.SMTPServerDisconnected:
        return time.monotonic() - began
    sys.exit("the sender was never cut off")


def main():
    with open("config.json", "w") as file:
        json.dump({"domain": "corp.test", "mailboxes": {"ann": {"quota_bytes": 1 << 30}}}, file)
    with open("passwords", "w") as file:
        file.write("ann 0 the-password-of-ann\n")
    server = subprocess.Popen(
        [PROGRAM, "--config", "config.json", "--passwords", "passwords",
         "--smtp", f"127.0.0.1:{PORT}", "--pop3", f"127.0.0.1:{PORT + 1}"],
        stdout=subprocess.PIPE,
        env={**os.environ, "STET_MEMORY": "512M", "BACKUP_SENT": "none"},
    )
    try:
        for _ in ["SMTP", "POP3"]:
            assert server.stdout.readline(), "the server didn't start"
        assert seconds_until_cut_off() >= LIMIT_SECONDS
        assert server.poll() is None
    finally:
        server.kill()
        server.wait()


with tempfile.TemporaryDirectory() as folder:
    os.chdir(folder)
    main()
