#!/usr/bin/env python3
"""Sends a message that never ends, faster than the server reads it. This takes ten minutes.

Run it as `slow/endless_message.py tmp/main PORT`.
"""
import os
import pathlib
import smtplib
import sys
import tempfile
import time

# For the scripts in test/, the test runner does this.
os.environ.update(PROGRAM=os.path.abspath(sys.argv[1]), PORT=sys.argv[2])
sys.path.insert(0, str(pathlib.Path(__file__).resolve().parent.parent / "test"))

from harness import PLENTY, begin_message, server

LIMIT_SECONDS = 600


def seconds_until_cut_off():
    began = time.monotonic()
    client = begin_message("", "ann", timeout=60)
    text = b"y\n" * (1 << 20)
    try:
        while time.monotonic() - began < LIMIT_SECONDS + 30:
            client.send(text)
    except smtplib.SMTPServerDisconnected:
        return time.monotonic() - began
    sys.exit("the sender was never cut off")


with tempfile.TemporaryDirectory() as folder:
    os.chdir(folder)
    with server({"ann": PLENTY}) as process:
        assert seconds_until_cut_off() >= LIMIT_SECONDS
        assert process.poll() is None
