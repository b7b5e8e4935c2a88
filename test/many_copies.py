#!/usr/bin/env python3
"""Stores more copies than fit in the server's memory, all well within their quotas.

The memory is an eighth of what README.md asks for, to keep this quick. The test runner sets PROGRAM
and PORT, and starts this in an empty folder.
"""
import json
import os
import poplib
import smtplib
import subprocess
from concurrent.futures import ThreadPoolExecutor

SMTP_PORT = int(os.environ["PORT"])
POP3_PORT = SMTP_PORT + 1
COPIES = 400_000
TOOLS = 10


def start(staff):
    mailboxes = {name: {"quota_bytes": 100_000_000} for name in staff}
    with open("config.json", "w") as file:
        json.dump({"domain": "corp.test", "mailboxes": mailboxes, "aliases": {"all": staff}}, file)
    with open("passwords", "w") as file:
        file.write("user0 0 the-password-of-user0\n")
    return subprocess.Popen(
        [os.environ["PROGRAM"], "--config", "config.json", "--passwords", "passwords",
         "--smtp", f"127.0.0.1:{SMTP_PORT}", "--pop3", f"127.0.0.1:{POP3_PORT}",
         "--data", f"data-{len(staff)}"],
        stdout=subprocess.PIPE,
        env={**os.environ, "STET_MEMORY": "64M", "BACKUP_SENT": "none"},
    )


def post(count):
    """Returns how many messages were accepted before one was refused."""
    with smtplib.SMTP("127.0.0.1", SMTP_PORT, "tool", timeout=120) as client:
        for sent in range(count):
            try:
                client.sendmail("", ["all"], b"Hi\r\n")
            except smtplib.SMTPException:
                return sent
    return count


def fill_and_empty(people):
    messages = COPIES // people
    server = start([f"user{i}" for i in range(people)])
    try:
        for _ in ["SMTP", "POP3"]:
            assert server.stdout.readline(), "the server didn't start"
        with ThreadPoolExecutor(TOOLS) as pool:
            accepted = sum(pool.map(post, [messages // TOOLS] * TOOLS))

        client = poplib.POP3("127.0.0.1", POP3_PORT, timeout=120)
        client.user("user0")
        client.pass_("the-password-of-user0")
        assert client.stat()[0] == accepted == messages, f"{accepted} of {messages} were accepted"
        for number in range(1, messages + 1):
            client.dele(number)
        client.quit()
    finally:
        server.kill()
        server.wait()


# A few long mailboxes, and many short ones.
for people in [25, 2000]:
    fill_and_empty(people)
