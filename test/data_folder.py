#!/usr/bin/env python3
"""Checks that neither a second server nor this machine's other users can get at the mail."""
import os
import pathlib

from harness import ACCEPTED, PLENTY, SMTP_PORT, launch, post, server, sign_in

os.umask(0)  # so that it's the server that keeps its files private
with server({"ann": PLENTY, "bob": PLENTY}, "data"):
    assert post("ci@corp.test", "bob", b"one\r\n") == [ACCEPTED]

    second = launch("data", smtp_port=SMTP_PORT + 2)
    try:
        assert second.wait(60) == 3
    finally:
        second.kill()

    assert post("ci@corp.test", "bob", b"two\r\n") == [ACCEPTED]
    client = sign_in("bob")
    assert client.stat()[0] == 2
    assert [client.retr(number)[1][2:] for number in [1, 2]] == [[b"one"], [b"two"]]

folder = pathlib.Path("data")
contents = list(folder.rglob("*"))
assert contents
for path in [folder, *contents]:
    assert path.stat().st_mode & 0o077 == 0, path
